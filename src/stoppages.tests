import ./samples { line_stoppage, sample_plant, sample_week, stint }

fn minutes_excused(team: Str, take stoppages: List<Stoppage>) -> List<Size> {
  downtime_of(sample_plant(), Week { ..sample_week(), stoppages }, team).excused
    .map(each => each.minutes)
}

test "a stoppage is excused for each worker in each team but the one that caused it" {
  expect minutes_excused("Trim", [line_stoppage("Chassis", 60, 90)]) == [60]
  expect minutes_excused("Chassis", [line_stoppage("Chassis", 60, 90)]) == []
  expect minutes_excused("Chassis", [line_stoppage("Supplier", 60, 90)]) == [30]
}

test "a stoppage of some teams doesn't excuse the rest" {
  stoppage = Stoppage { ..line_stoppage("Supplier", 60, 90), stopped: Frozen.of(["Chassis"]) }
  expect minutes_excused("Chassis", [stoppage]) == [30]
  expect minutes_excused("Trim", [stoppage]) == []
}

test "a minute that two stoppages share is excused once" {
  stoppages: List<Stoppage> = [line_stoppage("Trim", 80, 100), line_stoppage("Supplier", 60, 90)]
  expect minutes_excused("Chassis", stoppages) == [20, 20]
}

test "during a team's own stoppage, an outside cause is excused, and another team isn't" {
  own = line_stoppage("Chassis", 0, 100)
  expect minutes_excused("Chassis", [own, line_stoppage("Supplier", 60, 90)]) == [30]
  expect minutes_excused("Chassis", [own, line_stoppage("Trim", 60, 90)]) == [0]
}

test "only the minutes that a worker spent in the team are excused" {
  week = Week {
    ..sample_week(),
    attendance: [stint("1", "Trim", 0, 100), stint("1", "Chassis", 100, 130)],
    stoppages: [line_stoppage("Supplier", 90, 10_080)],
  }

  expect downtime_of(sample_plant(), week, "Trim").excused[0].minutes == 10
  expect downtime_of(sample_plant(), week, "Chassis").excused[0].minutes == 30
}

fn minutes_idle(team: Str, take stoppages: List<Stoppage>) -> List<Size> {
  downtime_of(sample_plant(), Week { ..sample_week(), stoppages }, team).own
    .map(each => each.minutes)
}

test "a team is idle for the minutes attended in its own stoppage, if that stopped it" {
  stoppage = line_stoppage("Trim", 450, 600)
  expect minutes_idle("Trim", [stoppage]) == [60]
  expect minutes_idle("Trim", [Stoppage { ..stoppage, stopped: Frozen.of(["Trim"]) }]) == [60]
  expect minutes_idle("Trim", [Stoppage { ..stoppage, stopped: Frozen.of(["Chassis"]) }]) == []
  expect minutes_idle("Chassis", [stoppage]) == []
}

test "a minute is idle once, and not at all if it's excused" {
  stoppages: List<Stoppage> = [
    line_stoppage("Chassis", 20, 60),
    line_stoppage("Chassis", 0, 100),
    line_stoppage("Supplier", 50, 90),
  ]

  expect minutes_idle("Chassis", stoppages) == [30, 30]
}
