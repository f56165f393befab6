// The smallest and the largest weeks that are paid.
import ./records { Defect }
import ./samples { line_stoppage, sample_plant, sample_week }
import ./scheme { CurvePoint, QualityTier }

test "a week with nothing in it pays nothing" {
  statement = calculate(sample_plant(), Week { ..sample_week(), vehicles: Map(), attendance: [] })
  expect statement.total == 0 and statement.teams.all(team => team.shares.is_empty())
}

test "bonuses that each fit, but not together, are refused" {
  var plant = sample_plant()
  plant.scheme.curve = [CurvePoint { efficiency: 0, pesos_per_hour: 4_000_000_000_000_000 }]
  expect calculate(plant, sample_week()) fails TooLarge {}
}

test "the largest real figures are paid, even with one minute left to run" {
  var plant = sample_plant(), week = sample_week()
  plant.scheme.curve = [CurvePoint { efficiency: 0, pesos_per_hour: 1_000_000 }]
  plant.scheme.quality = [QualityTier { from_defects: 0, multiplier: 1000 }]
  week.vehicles = Map.of_pairs([("Sedan", 125_000_000)])
  week.stoppages.push(line_stoppage("Supplier", 1, 480))
  week.defects.push(Defect { caused_by: "Trim", rework_minutes: 1_000_000_000 })
  expect calculate(plant, week).teams.map(team => team.assessment.pay.bonus)
    == [16_000_000_000, 8_000_000_000]
}

test "a team's bonus that doesn't fit is refused" {
  var plant = sample_plant()
  plant.scheme.curve = [CurvePoint { efficiency: 0, pesos_per_hour: 40_000_000_000_000_000 }]
  expect calculate(plant, sample_week()) fails TooLarge {}
}
