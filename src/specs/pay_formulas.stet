// Says what a team's minutes should pay.
part of pay

// The formulas in README.md, with no limit on a figure's size.
pub spec fn follows_scheme(pay: Pay, scheme: Scheme, tally: Tally) -> Bool {
  is_measured = tally.attended_minutes > 0 and tally.available_minutes > 0
  rate_is_right = match pay.efficiency {
    none => not is_measured and is_top_rate(pay.pesos_per_hour, scheme.curve)
    some(efficiency) => is_measured
      and efficiency.pace.units == pace_units(tally)
      and efficiency.rework.units == rounded(tally.rework_minutes * 10_000, tally.attended_minutes)
      and efficiency.net.units == efficiency.pace.units - efficiency.rework.units
      and is_rate_at(pay.pesos_per_hour, scheme.curve, efficiency.net)
  }

  rate_is_right
    and pay.before_quality.units == rounded(pay.pesos_per_hour.units * tally.attended_minutes, 60)
    and is_multiplier_for(pay.multiplier, scheme.quality, tally.defects)
    and pay.bonus.units == rounded(pay.before_quality.units * pay.multiplier.units, 1000)
}

spec fn pace_units(tally: Tally) -> Int {
  rounded(
    tally.earned_minutes.units * 10 * (tally.attended_minutes - own_lost_minutes(tally)),
    tally.running_minutes * tally.attended_minutes,
  )
}

// Every promise counts a team's own idle minutes and its own repairs together.
pub spec fn own_lost_minutes(tally: Tally) -> Int {
  tally.own_idle_minutes + tally.own_repair_minutes
}

spec fn rounded(numerator: Int, denominator: Int) -> Int {
  if denominator <= 0 { 0 } else { (2 * numerator + denominator) / (2 * denominator) }
}

spec fn has_real_minutes(tally: Tally) -> Bool {
  tally.earned_minutes.units <= 1000 * most_real_minutes
    and tally.attended_minutes <= most_real_minutes
    and tally.rework_minutes <= most_real_minutes
}
