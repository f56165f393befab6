import ./records { Defect }
import ./samples { line_stoppage, sample_plant, sample_week, stint }
import ./scheme { CurvePoint, QualityTier }

test "a worker who moved is paid from both teams, and one who was absent from neither" {
  var week = sample_week()
  week.workers["0"] = "Diego"
  week.attendance[1] = stint("2", "Trim", 0, 360)
  week.attendance.push(stint("2", "Chassis", 360, 480))
  week.vehicles["Sedan"] = 80
  statement = calculate(sample_plant(), week)

  // Trim earns 1,120 minutes in 840, for the top rate. Chassis earns 540 in 600, for 10 pesos.
  expect statement.teams.map(team => team.assessment.pay.bonus) == [462, 110]
  expect statement.total == 572
  expect statement.workers.map(worker => "{worker.name} {worker.total}")
    == ["Diego 0.00", "Ana 264.00", "Beto 220.00", "Carmen 88.00"]
  expect statement.workers[2].parts == [
    TeamPart { team: "Trim", minutes: 360, amount: 198 },
    TeamPart { team: "Chassis", minutes: 120, amount: 22 },
  ]
}

test "ids are ordered as text, and two workers may have the same name" {
  week = Week {
    ..sample_week(),
    workers: Map.of_pairs([("9", "Ana"), ("10", "Ana")]),
    attendance: [stint("9", "Trim", 0, 480), stint("10", "Chassis", 0, 480)],
  }

  expect calculate(sample_plant(), week).workers.map(worker => "{worker.id} {worker.total}")
    == ["10 176.00", "9 264.00"]
}

test "a week with nothing in it pays nothing" {
  statement = calculate(sample_plant(), Week { ..sample_week(), vehicles: Map(), attendance: [] })
  expect statement.total == 0 and statement.teams.all(team => team.shares.is_empty())
}

test "bonuses that each fit, but not together, are refused" {
  var plant = sample_plant()
  plant.scheme.curve = [CurvePoint { efficiency: 0, pesos_per_hour: 4_000_000_000_000_000 }]
  expect calculate(plant, sample_week()) fails TooLarge {}
}

test "the largest real figures are paid, even with one minute left to run" {
  var plant = sample_plant(), week = sample_week()
  plant.scheme.curve = [CurvePoint { efficiency: 0, pesos_per_hour: 1_000_000 }]
  plant.scheme.quality = [QualityTier { from_defects: 0, multiplier: 1000 }]
  week.vehicles = Map.of_pairs([("Sedan", 125_000_000)])
  week.stoppages.push(line_stoppage("Supplier", 1, 480))
  week.defects.push(Defect { caused_by: "Trim", rework_minutes: 1_000_000_000 })
  expect calculate(plant, week).teams.map(team => team.assessment.pay.bonus)
    == [16_000_000_000, 8_000_000_000]
}

test "a team's bonus that doesn't fit is refused" {
  var plant = sample_plant()
  plant.scheme.curve = [CurvePoint { efficiency: 0, pesos_per_hour: 40_000_000_000_000_000 }]
  expect calculate(plant, sample_week()) fails TooLarge {}
}
