// Better results never pay less.
part of scheme

// With equal efficiencies, this also shows that `is_rate_at` allows just one rate.
pub proof fn more_efficiency_never_pays_less(
  curve: Curve,
  lower: Percent,
  low_rate: Pesos,
  higher: Percent,
  high_rate: Pesos,
) {
  require lower <= higher
  require is_rate_at(low_rate, curve, lower), is_rate_at(high_rate, curve, higher)
  claim low_rate <= high_rate

  points_are_in_order(curve)
}

proof fn points_are_in_order(curve: Curve) {
  claim every later in 0..curve.size {
    every earlier in 0..later {
      curve[earlier].efficiency < curve[later].efficiency
        and curve[earlier].pesos_per_hour <= curve[later].pesos_per_hour
    }
  }
}

pub proof fn no_rate_is_above_the_top(curve: Curve, efficiency: Percent, rate: Pesos, top: Pesos) {
  require is_rate_at(rate, curve, efficiency), is_top_rate(top, curve)
  claim rate <= top
}

// With equal counts, this also shows that `is_multiplier_for` allows just one multiplier.
pub proof fn more_defects_never_pay_more(
  tiers: QualityTiers,
  fewer: Size,
  for_fewer: Factor,
  more: Size,
  for_more: Factor,
) {
  require fewer <= more
  require is_multiplier_for(for_fewer, tiers, fewer), is_multiplier_for(for_more, tiers, more)
  claim for_fewer >= for_more
}
