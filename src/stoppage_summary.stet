// How a stoppage is listed and saved in a statement.
part of stoppages

pub data StoppageMinutes is Json { stoppage: StoppageSummary, minutes: Size }

// A stoppage as it's listed under each team that it stopped. It leaves out `stopped`, which would
// make a statement grow by the square of the number of teams.
pub data StoppageSummary is Json {
  from: ClockTime,
  to: ClockTime,
  caused_by: Text,
  note: Text = "",
} where from.minute < to.minute, "must end after it begins"

pub fn summary_of(stoppage: Stoppage) -> StoppageSummary {
  // The claims on a team's lists use this too, so they wouldn't notice a slip here.
  claim result.from == stoppage.from and result.to == stoppage.to
  claim result.caused_by == stoppage.caused_by and result.note == stoppage.note

  StoppageSummary {
    from: stoppage.from,
    to: stoppage.to,
    caused_by: stoppage.caused_by,
    note: stoppage.note,
  }
}

// It's read as a whole stoppage, since statements that earlier versions saved have `stopped` here.
pub StoppageSummary is StandIn {
  fn stand_in(self) -> Stoppage {
    Stoppage { from: @from, to: @to, caused_by: @caused_by, note: @note }
  }

  fn from_stand_in(take stoppage: Stoppage) -> StoppageSummary? { summary_of(stoppage) }
}
