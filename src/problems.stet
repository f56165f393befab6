// The reasons for refusing a week, and the words for each.

// Where a mistake is, such as attendance[3]. Positions count from 0.
pub type Entry = attendance(Size) | stoppage(Size) | defect(Size) | shift_report(Size)

Entry is Shown {
  fn text(self) -> Text {
    match self {
      :attendance(at) => "attendance[{at}]"
      :stoppage(at) => "stoppages[{at}]"
      :defect(at) => "defects[{at}]"
      :shift_report(at) => "shift_reports[{at}]"
    }
  }
}

pub type Problem =
  | repeated_name(name: Text)
  | repeated_station(station: Text)
  | unknown_worker(entry: Entry, id: Text)
  | unknown_team(entry: Entry, name: Text)
  | unknown_cause(entry: Entry, name: Text)
  | outside_week(entry: Entry)
  | overlap(worker: Text, first: Entry, second: Entry)
  | no_standard(station: Text, model: Text)
  | too_many_repairs(team: Text, repairing: Int, limit: Int)
  | earned_without_running(team: Text)
  | unknown_shift(entry: Entry, name: Text)
  | reports_overlap(shift: Text, first: Entry, second: Entry)
  | vehicles_differ(model: Text, in_reports: i128, in_week: Int)
  | outside_shift(entry: Entry, shift: Text)
  | standards_differ(station: Text)
  | built_while_stopped(report: Entry, stoppage: Entry)

pub Problem is Shown {
  fn text(self) -> Text {
    match self {
      :repeated_name(name) => "the plant has two teams or outside causes named \"{name}\""
      :repeated_station(station) => "the plant has two stations named \"{station}\""
      :unknown_worker(entry, id) => "{entry}: \"{id}\" isn't among the week's workers"
      :unknown_team(entry, name) => "{entry}: \"{name}\" isn't a team"
      :unknown_cause(entry, name) => "{entry}: \"{name}\" is neither a team nor an outside cause"
      :outside_week(entry) => "{entry}: isn't within the seven days from the week's start"
      :overlap(worker, first, second) =>
        "{first} and {second} count the same minutes for worker \"{worker}\""
      :no_standard(station, model) =>
        "station \"{station}\" has no standard minutes for model \"{model}\""
      :too_many_repairs(team, repairing, limit) =>
        "team \"{team}\" has {repairing} minutes of repairs for others, but attended only "
          + "{limit} outside stoppages; a repair made while the team was stopped is entered "
          + "without repaired_by"
      :earned_without_running(team) =>
        "team \"{team}\" earned minutes from the vehicles built, but stoppages and repairs leave "
          + "it no minutes running"
      :unknown_shift(entry, name) => "{entry}: \"{name}\" isn't any team's shift"
      :reports_overlap(shift, first, second) =>
        "{first} and {second} cover the same minutes of shift \"{shift}\""
      :vehicles_differ(model, in_reports, in_week) =>
        "the shift reports add up to {in_reports} of model \"{model}\", but vehicles has {in_week}"
      :outside_shift(entry, shift) =>
        "{entry}: has a minute that no report of shift \"{shift}\" covers"
      :standards_differ(station) =>
        "station \"{station}\" doesn't have the same standard minutes in each team that lists it"
      :built_while_stopped(report, stoppage) =>
        "{report} has vehicles, but lies wholly within {stoppage}, which stopped the whole line"
    }
  }
}
