import time

type MinutesSince1970 = Int where time.min_millis / 60_000 <= it <= time.max_millis / 60_000

// A minute on the plant's clock, written as "2027-01-04 06:00".
pub data ClockTime { minute: MinutesSince1970 }

pub ClockTime is Shown {
  fn text(self) -> Text {
    moment = Moment.from_ms(@minute * 60_000)
    clock = time.time_of_day(moment)
    "{time.date(moment)} {clock.hour.zero_pad(2)}:{clock.minute.zero_pad(2)}"
  }
}

pub ClockTime is FromText {
  misfit = "must be a date and a time, such as 2027-01-04 06:00"

  fn read(text: Str) -> ClockTime? {
    (date_text, some(clock_text)) = text.replace("T", " ").cut(' ') else return none
    date = try time.Date.parse(date_text)
    clock = try time.TimeOfDay.parse(clock_text)
    if clock.second != 0 or clock.ms != 0 { return none }
    ClockTime { minute: date.day_number() * 1440 + clock.hour * 60 + clock.minute }
  }
}
