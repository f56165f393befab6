import ./bonus { calculate }
import ./samples {
  bonuses, efficiency_and_bonus, sample_plant, sample_week, two_shift_plant, two_shift_week,
}

fn week_of(vehicles: [(Text, Count)]) -> Week {
  Week { ..sample_week(), vehicles: Map.of_pairs(vehicles) }
}

fn trim_earns(vehicles: [(Text, Count)]) -> EarnedMinutes {
  total_earned(work_by_model(sample_plant().teams[0], week_of(vehicles)))
}

test "each model earns its standard minutes at each of the team's stations" {
  expect work_by_model(sample_plant().teams[0], week_of([("SUV", 40)]))
    == [ModelWork { model: "SUV", vehicles: 40, minutes_each: 12, minutes: 480 }]
}

test "as many vehicles earn more in a heavier mix" {
  expect trim_earns([("Sedan", 60), ("SUV", 40)]) == 960
  expect trim_earns([("Sedan", 40), ("SUV", 60)]) == 1040
}

test "a model needs a standard only if some were built" {
  expect trim_earns([("Pickup", 0)]) == 0
  expect trim_earns([("Pickup", 1)]) fails Problem.no_standard("Doors", "Pickup")
}

test "a team with no stations earns no minutes" {
  var plant = two_shift_plant()
  plant.teams[0].stations = []
  statement = calculate(plant, two_shift_week())
  a1 = statement.teams[0]
  expect a1.assessment.tally.earned_minutes == 0
  expect efficiency_and_bonus(a1.assessment) == "0.00%, 0.00"
  expect a1.shares.map(share => share.amount) == [0, 0, 0, 0, 0, 0]
  expect bonuses(statement) == [0, 5280, 5280, 5280] and statement.total == 15_840
}

test "standards that each fit, but not together, are refused" {
  var team = copy sample_plant().teams[0]
  for edit station in team.stations { station.standard_minutes["Sedan"] = 5_000_000_000_000_000 }
  expect work_by_model(team, week_of([("Sedan", 1)])) fails TooLarge {}
}

test "a count that's too large is refused" {
  expect trim_earns([("Sedan", Int.max_value())]) fails TooLarge {}
  expect trim_earns([
    ("Sedan", 700_000_000_000_000),
    ("SUV", 700_000_000_000_000),
  ]) fails TooLarge {}
}
