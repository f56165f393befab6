import ./samples { sample_plant, sample_week }

fn week_of(vehicles: [(Text, Count)]) -> Week {
  Week { ..sample_week(), vehicles: Map.of_pairs(vehicles) }
}

fn trim_earns(vehicles: [(Text, Count)]) -> EarnedMinutes {
  total_earned(work_by_model(sample_plant().teams[0], week_of(vehicles)))
}

test "each model earns its standard minutes at each of the team's stations" {
  expect work_by_model(sample_plant().teams[0], week_of([("SUV", 40)]))
    == [ModelWork { model: "SUV", vehicles: 40, minutes_each: 12, minutes: 480 }]
}

test "as many vehicles earn more in a heavier mix" {
  expect trim_earns([("Sedan", 60), ("SUV", 40)]) == 960
  expect trim_earns([("Sedan", 40), ("SUV", 60)]) == 1040
}

test "a model needs a standard only if some were built" {
  expect trim_earns([("Pickup", 0)]) == 0
  expect trim_earns([("Pickup", 1)]) fails Problem.no_standard("Doors", "Pickup")
}

test "standards that each fit, but not together, are refused" {
  var team = copy sample_plant().teams[0]
  for edit station in team.stations { station.standard_minutes["Sedan"] = 5_000_000_000_000_000 }
  expect work_by_model(team, week_of([("Sedan", 1)])) fails TooLarge {}
}

test "a count that's too large is refused" {
  expect trim_earns([("Sedan", Int.max_value())]) fails TooLarge {}
  expect trim_earns([
    ("Sedan", 700_000_000_000_000),
    ("SUV", 700_000_000_000_000),
  ]) fails TooLarge {}
}
