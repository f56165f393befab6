// Turns a team's minutes into its bonus. Each figure is rounded before the next step uses it, so a
// supervisor can redo the statement with a calculator.
import json { Json }
import ./scheme as schemes {
  HourlyRate, Multiplier, Percent, Pesos, Scheme, is_multiplier_for, is_rate_at, is_top_rate,
}

pub type StandardMinutes = Decimal(3)
pub type EarnedMinutes = StandardMinutes where it >= 0, "can't be negative"

// A team's week in numbers. Two workers for one hour make 120 minutes.
pub data Tally is Json {
  earned_minutes: EarnedMinutes,
  attended_minutes: Size,
  available_minutes: Size,       // those attended, less those excused
  own_idle_minutes: Size,        // those in the team's own stoppages, and in none from outside
  own_repair_minutes: Size = 0,  // the rework on its own defects that it did itself
  running_minutes: Int,          // can be negative, since own repairs have no limit
  rework_minutes: Size,
  defects: Size,
}
  where own_idle_minutes <= attended_minutes
    and available_minutes <= attended_minutes
    and running_minutes == available_minutes - own_idle_minutes - own_repair_minutes

// A tally as it's written. The first version had neither own idle nor running minutes, and counted
// every available minute as running.
pub data WrittenTally {
  earned_minutes: EarnedMinutes,
  attended_minutes: Size,
  available_minutes: Size,
  own_idle_minutes: Size? = none,
  own_repair_minutes: Size = 0,
  running_minutes: Int? = none,
  rework_minutes: Size,
  defects: Size,
}
  where (own_idle_minutes is none) == (running_minutes is none),
    "needs both own_idle_minutes and running_minutes, or neither"

pub WrittenTally is Json { null_is_none = false }

pub Tally is StandIn {
  rejection = "has minutes that don't add up"

  fn stand_in(self) -> WrittenTally {
    WrittenTally {
      earned_minutes: @earned_minutes,
      attended_minutes: @attended_minutes,
      available_minutes: @available_minutes,
      own_idle_minutes: @own_idle_minutes,
      own_repair_minutes: @own_repair_minutes,
      running_minutes: @running_minutes,
      rework_minutes: @rework_minutes,
      defects: @defects,
    }
  }

  fn from_stand_in(take written: WrittenTally) -> Tally? {
    own_idle = written.own_idle_minutes else 0
    running = written.running_minutes else written.available_minutes
    if max(own_idle, written.available_minutes) > written.attended_minutes { return none }
    if running != written.available_minutes - own_idle - written.own_repair_minutes { return none }
    Tally {
      earned_minutes: written.earned_minutes,
      attended_minutes: written.attended_minutes,
      available_minutes: written.available_minutes,
      own_idle_minutes: own_idle,
      own_repair_minutes: written.own_repair_minutes,
      running_minutes: running,
      rework_minutes: written.rework_minutes,
      defects: written.defects,
    }
  }
}

// The pace less the rework is the net efficiency, which is looked up on the curve.
pub data Efficiency is Json { pace: Percent, rework: Percent, net: Percent }

pub data Pay is Json {
  efficiency: Efficiency?,  // none if no minutes were available
  pesos_per_hour: HourlyRate,
  before_quality: Pesos,
  multiplier: Multiplier,
  bonus: Pesos,
}

// A figure doesn't fit in the 18 digits that its type has.
pub data TooLarge {}

// Up to this many minutes, none is too large. That's a 48-hour week for over 300,000 workers.
pub const most_real_minutes = 1_000_000_000

pub fn pay_for(scheme: Scheme, tally: Tally) -> Pay {
  claim if succeeds { result.bonus >= 0 }
  claim if succeeds and tally.attended_minutes == 0 { result.bonus == 0 }
  claim if succeeds { follows_scheme(result, scheme, tally) }

  // The bound on the bonus is only there to show that the grand total fits too.
  claim if schemes.has_real_size(scheme) and has_real_minutes(tally) {
    succeeds and result.bonus.units <= 2_000_000_000 * tally.attended_minutes
  }

  efficiency = efficiency_of(tally)

  // With every minute excused there's nothing to measure, and any lower rate could be a loss.
  pesos_per_hour = if efficiency is some(measured) {
    scheme.rate_at(measured.net)
  } else {
    scheme.top_rate()
  }

  // Excused minutes are paid too, or another team's stoppage would shrink the bonus.
  before_quality = Pesos.units(scale(pesos_per_hour.units, tally.attended_minutes, 60))
  multiplier = scheme.multiplier_for(tally.defects)
  bonus = Pesos.units(scale(before_quality.units, multiplier.units, 1000))

  // A caller's release doesn't find this bound without the steps.
  prove if schemes.has_real_size(scheme) {
    bonus.units <= 2_000_000_000 * tally.attended_minutes
  } by {
    prove pesos_per_hour <= 1_000_000 and multiplier <= 1000

    // A million pesos an hour is under two million centavos a minute.
    prove before_quality.units <= 2_000_000 * tally.attended_minutes

    // The multiplier counts in thousandths.
    prove before_quality.units * multiplier.units <= before_quality.units * 1_000_000
  }

  Pay { efficiency, pesos_per_hour, before_quality, multiplier, bonus }
}

spec fn has_real_minutes(tally: Tally) -> Bool {
  tally.earned_minutes.units <= 1000 * most_real_minutes
    and tally.attended_minutes <= most_real_minutes
    and tally.rework_minutes <= most_real_minutes
}

fn efficiency_of(tally: Tally) -> Efficiency? {
  if tally.attended_minutes == 0 or tally.available_minutes == 0 { return none }

  pace = pace_of(tally)

  // Against the minutes available, the same rework would weigh more after an excused stoppage.
  rework = Percent.units(scale(tally.rework_minutes, 10_000, tally.attended_minutes))
  Efficiency { pace, rework, net: pace - rework }
}

// The pace while running, cut by the part of its attendance that the team lost to its own stoppages
// and repairs. Against the minutes available, those would weigh more after an excused stoppage.
fn pace_of(tally: Tally) -> Percent {
  require tally.attended_minutes > 0
  claim if succeeds { result.units >= 0 and result.units == pace_units(tally) }
  claim if has_real_minutes(tally) { succeeds }

  // `assess` refuses the week if such a team earned anything.
  if tally.running_minutes <= 0 { return 0 }

  // Earned minutes count in thousandths, and a Percent in ten-thousandths of the whole.
  not_lost = tally.attended_minutes - tally.own_idle_minutes - tally.own_repair_minutes
  numerator = i128(tally.earned_minutes.units) * 10 * not_lost
  denominator = i128(tally.running_minutes) * tally.attended_minutes
  pace = numerator.div_round(denominator, :half_up) else never
  Percent.units(Int.of(pace) else fail TooLarge {})
}

// Returns amount * times / per, to the nearest whole number, with a half rounded up.
fn scale(amount: Int, times: Int, per: Int) -> Int {
  require amount >= 0, times >= 0, per >= 1
  claim if succeeds {
    result >= 0 and result == (2 * amount * times + per) / (2 * per)
  }

  claim if amount * times <= Int.max_value() * per { succeeds }

  amount.mul_div(times, per, :half_up) else fail TooLarge {}
}

spec fn rounded(numerator: Int, denominator: Int) -> Int {
  if denominator <= 0 { 0 } else { (2 * numerator + denominator) / (2 * denominator) }
}

// Every promise counts a team's own idle minutes and its own repairs together.
pub spec fn own_lost_minutes(tally: Tally) -> Int {
  tally.own_idle_minutes + tally.own_repair_minutes
}

spec fn pace_units(tally: Tally) -> Int {
  rounded(
    tally.earned_minutes.units * 10 * (tally.attended_minutes - own_lost_minutes(tally)),
    tally.running_minutes * tally.attended_minutes,
  )
}

// The formulas in README.md, with no limit on a figure's size.
pub spec fn follows_scheme(pay: Pay, scheme: Scheme, tally: Tally) -> Bool {
  is_measured = tally.attended_minutes > 0 and tally.available_minutes > 0
  rate_is_right = match pay.efficiency {
    none => not is_measured and is_top_rate(pay.pesos_per_hour, scheme.curve)
    some(efficiency) => is_measured
      and efficiency.pace.units == pace_units(tally)
      and efficiency.rework.units == rounded(tally.rework_minutes * 10_000, tally.attended_minutes)
      and efficiency.net.units == efficiency.pace.units - efficiency.rework.units
      and is_rate_at(pay.pesos_per_hour, scheme.curve, efficiency.net)
  }

  rate_is_right
    and pay.before_quality.units == rounded(pay.pesos_per_hour.units * tally.attended_minutes, 60)
    and is_multiplier_for(pay.multiplier, scheme.quality, tally.defects)
    and pay.bonus.units == rounded(pay.before_quality.units * pay.multiplier.units, 1000)
}

// Says that a team ran at least as fast in the first week, with no more lost minutes of its own, or
// else that it did nothing in the second.
spec fn keeps_running_pace(better: Tally, worse: Tally) -> Bool {
  worse.running_minutes <= 0
    or worse.earned_minutes == 0
    or (better.running_minutes > 0
      and own_lost_minutes(better) <= own_lost_minutes(worse)
      and better.earned_minutes.units * worse.running_minutes
        >= worse.earned_minutes.units * better.running_minutes)
}

// Says that a team earned at least as much for each minute available in the first week. That's a
// fair comparison unless the second had both excused minutes and lost minutes of its own.
spec fn keeps_available_pace(better: Tally, worse: Tally) -> Bool {
  (own_lost_minutes(worse) == 0 or worse.available_minutes == worse.attended_minutes)
    and better.running_minutes > 0
    and better.earned_minutes.units * worse.available_minutes
      >= worse.earned_minutes.units * better.available_minutes
}

// Says that a team attended for as long in both weeks, and that in the first it kept its pace, with
// no more rework and no more defects.
pub spec fn is_no_worse(better: Tally, worse: Tally) -> Bool {
  keeps_pace = better.available_minutes == 0
    or (worse.available_minutes > 0
      and (keeps_running_pace(better, worse) or keeps_available_pace(better, worse)))

  keeps_pace
    and better.attended_minutes == worse.attended_minutes
    and better.rework_minutes <= worse.rework_minutes
    and better.defects <= worse.defects
}

// However many minutes are excused, and however many vehicles are lost with them, a team that keeps
// its pace and its quality keeps its bonus.
pub proof fn keeping_pace_keeps_the_bonus(
  scheme: Scheme,
  better: Tally,
  higher: Pay,
  worse: Tally,
  lower: Pay,
) {
  require follows_scheme(higher, scheme, better), follows_scheme(lower, scheme, worse)
  require is_no_worse(better, worse)
  claim higher.bonus >= lower.bonus

  if higher.efficiency is some(high) and lower.efficiency is some(low) {
    if keeps_running_pace(better, worse) {
      running_pace_orders_paces(better, worse)
    } else {
      available_pace_orders_paces(better, worse)
    }

    rounding_keeps_order(
      better.rework_minutes * 10_000,
      better.attended_minutes,
      worse.rework_minutes * 10_000,
      worse.attended_minutes,
    )
    schemes.more_efficiency_never_pays_less(
      scheme.curve, low.net, lower.pesos_per_hour, high.net, higher.pesos_per_hour,
    )
  } else if lower.efficiency is some(low) {
    // A wholly excused week pays the top rate, which no measured week can beat.
    schemes.no_rate_is_above_the_top(
      scheme.curve, low.net, lower.pesos_per_hour, higher.pesos_per_hour,
    )
  }

  // The rate is no lower, and it's paid for the same hours.
  prove higher.before_quality >= lower.before_quality >= 0

  // Nor is the multiplier any lower.
  schemes.more_defects_never_pay_more(
    scheme.quality, better.defects, higher.multiplier, worse.defects, lower.multiplier,
  )
}

proof fn running_pace_orders_paces(better: Tally, worse: Tally) {
  require keeps_running_pace(better, worse), better.attended_minutes == worse.attended_minutes
  require better.attended_minutes > 0
  claim pace_units(better) >= pace_units(worse)

  attended = better.attended_minutes
  if worse.running_minutes > 0 and worse.earned_minutes > 0 {
    rounding_keeps_order(
      worse.earned_minutes.units * 10 * (attended - own_lost_minutes(worse)),
      worse.running_minutes * attended,
      better.earned_minutes.units * 10 * (attended - own_lost_minutes(better)),
      better.running_minutes * attended,
    )
  }
}

proof fn available_pace_orders_paces(better: Tally, worse: Tally) {
  require keeps_available_pace(better, worse), worse.running_minutes > 0, worse.attended_minutes > 0
  claim pace_units(better) >= pace_units(worse)

  compare_with_available_pace(worse)
  rounding_keeps_order(
    worse.earned_minutes.units * 10,
    worse.available_minutes,
    better.earned_minutes.units * 10,
    better.available_minutes,
  )
  compare_with_available_pace(better)
}

// The pace is at least earned / available, and only differs with both lost and excused minutes.
proof fn compare_with_available_pace(tally: Tally) {
  require tally.running_minutes > 0, tally.attended_minutes > 0
  claim pace_units(tally) >= rounded(tally.earned_minutes.units * 10, tally.available_minutes)
  claim if own_lost_minutes(tally) == 0 or tally.available_minutes == tally.attended_minutes {
    pace_units(tally) <= rounded(tally.earned_minutes.units * 10, tally.available_minutes)
  }

  earned = tally.earned_minutes.units * 10
  numerator = earned * (tally.attended_minutes - own_lost_minutes(tally))
  denominator = tally.running_minutes * tally.attended_minutes
  excused = tally.attended_minutes - tally.available_minutes

  // This is the gap between the two fractions, over their common denominator.
  prove numerator * tally.available_minutes - earned * denominator
    == earned * own_lost_minutes(tally) * excused
  rounding_keeps_order(earned, tally.available_minutes, numerator, denominator)
  if own_lost_minutes(tally) == 0 or excused == 0 {
    rounding_keeps_order(numerator, denominator, earned, tally.available_minutes)
  }
}

proof fn rounding_keeps_order(low: Int, low_per: Int, high: Int, high_per: Int) {
  require low >= 0, high >= 0, low_per > 0, high_per > 0, low * high_per <= high * low_per
  claim rounded(low, low_per) <= rounded(high, high_per)
}
