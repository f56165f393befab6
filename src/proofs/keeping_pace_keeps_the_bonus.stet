// Shows that a team's bonus is no lower in a week in which it does no worse.
part of pay

// Says that a team ran at least as fast in the first week, with no more lost minutes of its own, or
// else that it did nothing in the second.
spec fn keeps_running_pace(better: Tally, worse: Tally) -> Bool {
  worse.running_minutes <= 0
    or worse.earned_minutes == 0
    or (better.running_minutes > 0
      and own_lost_minutes(better) <= own_lost_minutes(worse)
      and better.earned_minutes.units * worse.running_minutes
        >= worse.earned_minutes.units * better.running_minutes)
}

// Says that a team earned at least as much for each minute available in the first week. That's a
// fair comparison unless the second had both excused minutes and lost minutes of its own.
spec fn keeps_available_pace(better: Tally, worse: Tally) -> Bool {
  (own_lost_minutes(worse) == 0 or worse.available_minutes == worse.attended_minutes)
    and better.running_minutes > 0
    and better.earned_minutes.units * worse.available_minutes
      >= worse.earned_minutes.units * better.available_minutes
}

// Says that a team attended for as long in both weeks, and that in the first it kept its pace, with
// no more rework and no more defects.
pub spec fn is_no_worse(better: Tally, worse: Tally) -> Bool {
  keeps_pace = better.available_minutes == 0
    or (worse.available_minutes > 0
      and (keeps_running_pace(better, worse) or keeps_available_pace(better, worse)))

  keeps_pace
    and better.attended_minutes == worse.attended_minutes
    and better.rework_minutes <= worse.rework_minutes
    and better.defects <= worse.defects
}

// However many minutes are excused, and however many vehicles are lost with them, a team that keeps
// its pace and its quality keeps its bonus.
pub proof fn keeping_pace_keeps_the_bonus(
  scheme: Scheme,
  better: Tally,
  higher: Pay,
  worse: Tally,
  lower: Pay,
) {
  require follows_scheme(higher, scheme, better), follows_scheme(lower, scheme, worse)
  require is_no_worse(better, worse)
  claim higher.bonus >= lower.bonus

  if higher.efficiency is some(high) and lower.efficiency is some(low) {
    if keeps_running_pace(better, worse) {
      running_pace_orders_paces(better, worse)
    } else {
      available_pace_orders_paces(better, worse)
    }

    rounding_keeps_order(
      better.rework_minutes * 10_000,
      better.attended_minutes,
      worse.rework_minutes * 10_000,
      worse.attended_minutes,
    )
    schemes.more_efficiency_never_pays_less(
      scheme.curve, low.net, lower.pesos_per_hour, high.net, higher.pesos_per_hour,
    )
  } else if lower.efficiency is some(low) {
    // A wholly excused week pays the top rate, which no measured week can beat.
    schemes.no_rate_is_above_the_top(
      scheme.curve, low.net, lower.pesos_per_hour, higher.pesos_per_hour,
    )
  }

  // The rate is no lower, and it's paid for the same hours.
  prove higher.before_quality >= lower.before_quality >= 0

  // Nor is the multiplier any lower.
  schemes.more_defects_never_pay_more(
    scheme.quality, better.defects, higher.multiplier, worse.defects, lower.multiplier,
  )
}

proof fn running_pace_orders_paces(better: Tally, worse: Tally) {
  require keeps_running_pace(better, worse), better.attended_minutes == worse.attended_minutes
  require better.attended_minutes > 0
  claim pace_units(better) >= pace_units(worse)

  attended = better.attended_minutes
  if worse.running_minutes > 0 and worse.earned_minutes > 0 {
    rounding_keeps_order(
      worse.earned_minutes.units * 10 * (attended - own_lost_minutes(worse)),
      worse.running_minutes * attended,
      better.earned_minutes.units * 10 * (attended - own_lost_minutes(better)),
      better.running_minutes * attended,
    )
  }
}

proof fn available_pace_orders_paces(better: Tally, worse: Tally) {
  require keeps_available_pace(better, worse), worse.running_minutes > 0, worse.attended_minutes > 0
  claim pace_units(better) >= pace_units(worse)

  compare_with_available_pace(worse)
  rounding_keeps_order(
    worse.earned_minutes.units * 10,
    worse.available_minutes,
    better.earned_minutes.units * 10,
    better.available_minutes,
  )
  compare_with_available_pace(better)
}

// The pace is at least earned / available, and only differs with both lost and excused minutes.
proof fn compare_with_available_pace(tally: Tally) {
  require tally.running_minutes > 0, tally.attended_minutes > 0
  claim pace_units(tally) >= rounded(tally.earned_minutes.units * 10, tally.available_minutes)
  claim if own_lost_minutes(tally) == 0 or tally.available_minutes == tally.attended_minutes {
    pace_units(tally) <= rounded(tally.earned_minutes.units * 10, tally.available_minutes)
  }

  earned = tally.earned_minutes.units * 10
  numerator = earned * (tally.attended_minutes - own_lost_minutes(tally))
  denominator = tally.running_minutes * tally.attended_minutes
  excused = tally.attended_minutes - tally.available_minutes

  // This is the gap between the two fractions, over their common denominator.
  prove numerator * tally.available_minutes - earned * denominator
    == earned * own_lost_minutes(tally) * excused
  rounding_keeps_order(earned, tally.available_minutes, numerator, denominator)
  if own_lost_minutes(tally) == 0 or excused == 0 {
    rounding_keeps_order(numerator, denominator, earned, tally.available_minutes)
  }
}

proof fn rounding_keeps_order(low: Int, low_per: Int, high: Int, high_per: Int) {
  require low >= 0, high >= 0, low_per > 0, high_per > 0, low * high_per <= high * low_per
  claim rounded(low, low_per) <= rounded(high, high_per)
}
