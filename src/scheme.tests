import ./samples { sample_scheme }

test "the curve pays nothing below its first point, and no more after its last" {
  expect sample_scheme().rate_at(-20) == 0
  expect sample_scheme().rate_at(84.99) == 0
  expect sample_scheme().rate_at(85) == 5
  expect sample_scheme().rate_at(115) == 30
  expect sample_scheme().rate_at(900) == 30
}

test "between two points the rate follows a straight line, to the nearest centavo" {
  expect sample_scheme().rate_at(92.5) == 12.5
  expect sample_scheme().rate_at(101) == 20.67
  expect sample_scheme().rate_at(102) == 21.33
}

test "a rate that's half a centavo from two others rounds up" {
  scheme = Scheme {
    ..sample_scheme(),
    curve: [
      CurvePoint { efficiency: 90, pesos_per_hour: 10 },
      CurvePoint { efficiency: 100, pesos_per_hour: 10.01 },
    ],
  }

  expect scheme.rate_at(94.99) == 10
  expect scheme.rate_at(95) == 10.01
}

test "a quality tier lasts until the next one begins" {
  expect sample_scheme().multiplier_for(0) == 1.1
  expect sample_scheme().multiplier_for(each(1, 2)) == 1
  expect sample_scheme().multiplier_for(each(3, 1000)) == 0.5
}

test "a curve that's empty, unsorted, falling or negative is refused" {
  curve = each(
    `[]`,
    `[{"efficiency":100,"pesos_per_hour":5},{"efficiency":90,"pesos_per_hour":6}]`,
    `[{"efficiency":90,"pesos_per_hour":5},{"efficiency":90,"pesos_per_hour":6}]`,
    `[{"efficiency":90,"pesos_per_hour":5},{"efficiency":100,"pesos_per_hour":4}]`,
    `[{"efficiency":90,"pesos_per_hour":-5}]`,
  )
  expect json.decode<Curve>(curve) fails json.Error { .. }
}

test "quality tiers that leave a gap or reward defects are refused" {
  tiers = each(
    `[]`,
    `[{"from_defects":1,"multiplier":1}]`,
    `[{"from_defects":0,"multiplier":1},{"from_defects":0,"multiplier":0.5}]`,
    `[{"from_defects":0,"multiplier":1},{"from_defects":2,"multiplier":1.5}]`,
    `[{"from_defects":0,"multiplier":-1}]`,
  )
  expect json.decode<QualityTiers>(tiers) fails json.Error { .. }
}
