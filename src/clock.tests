import json
import ./bonus { calculate }
import ./records { Week }
import ./samples { printed_sections, two_shift_plant, two_shift_week }

test "a time reads back as it's written" (written: ClockTime) {
  expect ClockTime.read("{written}") == written
}

test "a T and zero seconds are accepted, as spreadsheets write them" {
  expect ClockTime.read(each("1970-01-02 06:30", "1970-01-02T06:30:00"))
    == ClockTime { minute: 1830 }
}

test "anything but a whole minute of a real day is refused" {
  text = each("", "2027-01-04", "2027-02-30 06:00", "2027-01-04 25:00", "2027-01-04 06:00:30")
  expect ClockTime.read(text) is none
}

test "a week with a leap day is paid and printed like any other" {
  dates: List<Text> = ["2028-02-28", "2028-02-29", "2028-03-01", "2028-03-02", "2028-03-03"]
  var moved = json.encode(two_shift_week())
  for day, date in dates { moved = moved.replace("2027-01-0{4 + day}", date) }
  statement = calculate(two_shift_plant(), json.decode_strict<Week>(moved))
  expect statement.workers.all(worker => worker.total == 880) and statement.total == 21_120

  lines = printed_sections(statement).filter(section => section[0] == "Shifts")[0]
  expect lines[1] == "Day 10,560.00 A1, B1"
  expect lines[2..7] == dates.map(date => "Report {date} 06:00 for 480 min: 480 Sedan")
}
