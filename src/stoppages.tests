import ./samples { line_stoppage, sample_week, stint }

fn minutes_excused(team: Str, take stoppages: List<Stoppage>) -> List<Size> {
  excuse_stoppages(Week { ..sample_week(), stoppages }, team).map(excused => excused.minutes)
}

test "a stoppage is excused for each worker in each team but the one that caused it" {
  expect minutes_excused("Trim", [line_stoppage("Chassis", 60, 90)]) == [60]
  expect minutes_excused("Chassis", [line_stoppage("Chassis", 60, 90)]) == []
  expect minutes_excused("Chassis", [line_stoppage("Supplier", 60, 90)]) == [30]
}

test "a stoppage of some teams doesn't excuse the rest" {
  stoppage = Stoppage { ..line_stoppage("Supplier", 60, 90), stopped: ["Chassis"] }
  expect minutes_excused("Chassis", [stoppage]) == [30]
  expect minutes_excused("Trim", [stoppage]) == []
}

test "a minute that two stoppages share is excused once" {
  stoppages: List<Stoppage> = [line_stoppage("Trim", 80, 100), line_stoppage("Supplier", 60, 90)]
  expect minutes_excused("Chassis", stoppages) == [20, 20]
}

test "a stoppage from elsewhere is excused even during the team's own" {
  stoppages: List<Stoppage> = [line_stoppage("Chassis", 0, 100), line_stoppage("Trim", 60, 90)]
  expect minutes_excused("Chassis", stoppages) == [30]
}

test "only the minutes that a worker spent in the team are excused" {
  week = Week {
    ..sample_week(),
    attendance: [stint("1", "Trim", 0, 100), stint("1", "Chassis", 100, 130)],
    stoppages: [line_stoppage("Supplier", 90, 10_080)],
  }

  expect excuse_stoppages(week, "Trim")[0].minutes == 10
  expect excuse_stoppages(week, "Chassis")[0].minutes == 30
}
