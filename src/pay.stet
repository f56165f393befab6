// Turns a team's minutes into its bonus. Each figure is rounded before the next step uses it, so a
// supervisor can redo the statement with a calculator.
import json { Json }
import ./scheme as schemes {
  HourlyRate, Multiplier, Percent, Pesos, Scheme, is_multiplier_for, is_rate_at, is_top_rate,
}

part written_tally, specs/pay_formulas, proofs/keeping_pace_keeps_the_bonus

pub type StandardMinutes = Decimal(3)
pub type EarnedMinutes = StandardMinutes where it >= 0, "can't be negative"

// A team's week in numbers. Two workers for one hour make 120 minutes.
pub data Tally is Json {
  earned_minutes: EarnedMinutes,
  attended_minutes: Size,
  available_minutes: Size,       // those attended, less those excused
  own_idle_minutes: Size,        // those in the team's own stoppages, and in none from outside
  own_repair_minutes: Size = 0,  // the rework on its own defects that it did itself
  running_minutes: Int,          // can be negative, since own repairs have no limit
  rework_minutes: Size,
  defects: Size,
}
  where own_idle_minutes <= attended_minutes
    and available_minutes <= attended_minutes
    and running_minutes == available_minutes - own_idle_minutes - own_repair_minutes

// The pace less the rework is the net efficiency, which is looked up on the curve.
pub data Efficiency is Json { pace: Percent, rework: Percent, net: Percent }

pub data Pay is Json {
  efficiency: Efficiency?,  // none if no minutes were available
  pesos_per_hour: HourlyRate,
  before_quality: Pesos,
  multiplier: Multiplier,
  bonus: Pesos,
}

// A figure doesn't fit in the 18 digits that its type has.
pub data TooLarge {}

// Up to this many minutes, none is too large. That's a 48-hour week for over 300,000 workers.
pub const most_real_minutes = 1_000_000_000

// No real bonus comes to more than this for each minute attended. It's a million pesos an hour,
// rounded up to two million centavos a minute, times a multiplier of 1,000. Over
// `most_real_minutes`, that still fits in an Int, and so the grand total does.
pub const most_real_centavos_a_minute = 2_000_000_000

pub fn pay_for(scheme: Scheme, tally: Tally) -> Pay {
  claim if succeeds { result.bonus >= 0 }
  claim if succeeds and tally.attended_minutes == 0 { result.bonus == 0 }
  claim if succeeds { follows_scheme(result, scheme, tally) }

  // The bound on the bonus is only there to show that the grand total fits too.
  claim if schemes.has_real_size(scheme) and has_real_minutes(tally) {
    succeeds and result.bonus.units <= most_real_centavos_a_minute * tally.attended_minutes
  }

  efficiency = efficiency_of(tally)

  // With every minute excused there's nothing to measure, and any lower rate could be a loss.
  pesos_per_hour = if efficiency is some(measured) {
    scheme.rate_at(measured.net)
  } else {
    scheme.top_rate()
  }

  // Excused minutes are paid too, or another team's stoppage would shrink the bonus.
  before_quality = Pesos.units(scale(pesos_per_hour.units, tally.attended_minutes, 60))
  multiplier = scheme.multiplier_for(tally.defects)
  bonus = Pesos.units(scale(before_quality.units, multiplier.units, 1000))

  // A caller's release doesn't find this bound without the steps.
  prove if schemes.has_real_size(scheme) {
    bonus.units <= most_real_centavos_a_minute * tally.attended_minutes
  } by {
    prove pesos_per_hour <= 1_000_000 and multiplier <= 1000

    // A million pesos an hour is under two million centavos a minute.
    prove before_quality.units <= 2_000_000 * tally.attended_minutes

    // The multiplier counts in thousandths.
    prove before_quality.units * multiplier.units <= before_quality.units * 1_000_000
  }

  Pay { efficiency, pesos_per_hour, before_quality, multiplier, bonus }
}

fn efficiency_of(tally: Tally) -> Efficiency? {
  if tally.attended_minutes == 0 or tally.available_minutes == 0 { return none }

  pace = pace_of(tally)

  // Against the minutes available, the same rework would weigh more after an excused stoppage.
  rework = Percent.units(scale(tally.rework_minutes, 10_000, tally.attended_minutes))
  Efficiency { pace, rework, net: pace - rework }
}

// The pace while running, cut by the part of its attendance that the team lost to its own stoppages
// and repairs. Against the minutes available, those would weigh more after an excused stoppage.
fn pace_of(tally: Tally) -> Percent {
  require tally.attended_minutes > 0
  claim if succeeds { result.units >= 0 and result.units == pace_units(tally) }
  claim if has_real_minutes(tally) { succeeds }

  // `assess` refuses the week if such a team earned anything.
  if tally.running_minutes <= 0 { return 0 }

  // Earned minutes count in thousandths, and a Percent in ten-thousandths of the whole.
  not_lost = tally.attended_minutes - tally.own_idle_minutes - tally.own_repair_minutes
  numerator = i128(tally.earned_minutes.units) * 10 * not_lost
  denominator = i128(tally.running_minutes) * tally.attended_minutes
  pace = numerator.div_round(denominator, :half_up) else never
  Percent.units(Int.of(pace) else fail TooLarge {})
}

// Returns amount * times / per, to the nearest whole number, with a half rounded up.
fn scale(amount: Int, times: Int, per: Int) -> Int {
  require amount >= 0, times >= 0, per >= 1
  claim if succeeds {
    result >= 0 and result == (2 * amount * times + per) / (2 * per)
  }

  claim if amount * times <= Int.max_value() * per { succeeds }

  amount.mul_div(times, per, :half_up) else fail TooLarge {}
}
