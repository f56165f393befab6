// Better results never pay less.
part of scheme

// With equal efficiencies, this also shows that `is_rate_at` allows just one rate.
pub proof fn more_efficiency_never_pays_less(
  curve: Curve,
  lower: Percent,
  low_rate: Pesos,
  higher: Percent,
  high_rate: Pesos,
) {
  require lower <= higher
  require is_rate_at(low_rate, curve, lower), is_rate_at(high_rate, curve, higher)
  claim low_rate <= high_rate

  points_are_in_order(curve)
  prove every i in 1..curve.size {
    if curve[i - 1].efficiency <= lower
        and higher < curve[i].efficiency
        and is_on_line(low_rate, curve[i - 1], curve[i], lower)
        and is_on_line(high_rate, curve[i - 1], curve[i], higher) {
      low_rate <= high_rate
    }
  } by {
    line_never_falls(curve[i - 1], curve[i], lower, low_rate, higher, high_rate)
  }
}

proof fn points_are_in_order(curve: Curve) {
  claim every later in 0..curve.size {
    every earlier in 0..later {
      curve[earlier].efficiency < curve[later].efficiency
        and curve[earlier].pesos_per_hour <= curve[later].pesos_per_hour
    }
  }
}

proof fn line_never_falls(
  low: CurvePoint,
  high: CurvePoint,
  lower: Percent,
  low_rate: Pesos,
  higher: Percent,
  high_rate: Pesos,
) {
  require low.efficiency < high.efficiency, low.pesos_per_hour <= high.pesos_per_hour
  require lower <= higher
  require is_on_line(low_rate, low, high, lower), is_on_line(high_rate, low, high, higher)
  claim low_rate <= high_rate
}

pub proof fn no_rate_is_above_the_top(curve: Curve, efficiency: Percent, rate: Pesos, top: Pesos) {
  require is_rate_at(rate, curve, efficiency), is_top_rate(top, curve)
  claim rate <= top
}

// With equal counts, this also shows that `is_multiplier_for` allows just one multiplier.
pub proof fn more_defects_never_pay_more(
  tiers: QualityTiers,
  fewer: Size,
  for_fewer: Factor,
  more: Size,
  for_more: Factor,
) {
  require fewer <= more
  require is_multiplier_for(for_fewer, tiers, fewer), is_multiplier_for(for_more, tiers, more)
  claim for_fewer >= for_more
}
