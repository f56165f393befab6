// The plant's bonus curve and quality multipliers.
import json { Json }

part proofs/better_never_pays_less

pub type Pesos = Decimal(2)
pub type Percent = Decimal(2)
pub type Factor = Decimal(3)

pub type HourlyRate = Pesos where it >= 0, "can't be negative"
pub type Threshold = Percent where it >= 0, "can't be negative"
pub type Multiplier = Factor where it >= 0, "can't be negative"

pub data CurvePoint is Json { efficiency: Threshold, pesos_per_hour: HourlyRate }

// A curve that dipped could make an excused stoppage cost a team money, by raising its efficiency.
pub type Curve = List<CurvePoint>
  where is_rising(it), "needs points in order of efficiency, with rates that never fall"

fn is_rising(points: [CurvePoint]) -> Bool {
  points.size > 0 and every i in 1..points.size {
    points[i - 1].efficiency < points[i].efficiency
      and points[i - 1].pesos_per_hour <= points[i].pesos_per_hour
  }
}

// A tier applies from this many defects in the week, until the next tier begins.
pub data QualityTier is Json { from_defects: Size, multiplier: Multiplier }

pub type QualityTiers = List<QualityTier>
  where is_falling(it), "needs tiers in order from 0 defects, with multipliers that never rise"

fn is_falling(tiers: [QualityTier]) -> Bool {
  tiers.size > 0 and tiers[0].from_defects == 0 and every i in 1..tiers.size {
    tiers[i - 1].from_defects < tiers[i].from_defects
      and tiers[i - 1].multiplier >= tiers[i].multiplier
  }
}

pub data Scheme is Json { curve: Curve, quality: QualityTiers }

// Limits far beyond any real plant's, under which no figure is too large. No code tests them.
pub spec fn has_real_size(scheme: Scheme) -> Bool {
  (every point in scheme.curve { point.pesos_per_hour <= 1_000_000 })
    and every tier in scheme.quality { tier.multiplier <= 1000 }
}

// Says that a rate is the highest of any point.
pub spec fn is_top_rate(rate: Pesos, curve: Curve) -> Bool {
  (any point in curve { point.pesos_per_hour == rate })
    and every point in curve { point.pesos_per_hour <= rate }
}

// The rate is nothing below the first point, follows a straight line between two points, and stays
// level after the last.
pub spec fn is_rate_at(rate: Pesos, curve: Curve, efficiency: Percent) -> Bool {
  last = curve[curve.size - 1]
  if efficiency < curve[0].efficiency { return rate == 0 }
  if efficiency >= last.efficiency { return rate == last.pesos_per_hour }
  any i in 1..curve.size {
    curve[i - 1].efficiency <= efficiency < curve[i].efficiency
      and is_on_line(rate, curve[i - 1], curve[i], efficiency)
  }
}

// Says that a rate is the centavo nearest to the line through two points, or the higher of two that
// are as near. Both heights are multiplied by the width, to keep them whole.
spec fn is_on_line(rate: Pesos, low: CurvePoint, high: CurvePoint, efficiency: Percent) -> Bool {
  opaque

  claim if result
      and low.efficiency <= efficiency < high.efficiency
      and low.pesos_per_hour <= high.pesos_per_hour {
    low.pesos_per_hour <= rate <= high.pesos_per_hour
  }

  width = high.efficiency.units - low.efficiency.units
  line = low.pesos_per_hour.units * (high.efficiency.units - efficiency.units)
    + high.pesos_per_hour.units * (efficiency.units - low.efficiency.units)
  -width < 2 * (rate.units * width - line) <= width
}

// Says that a multiplier is that of a tier which has begun, while the next one hasn't.
pub spec fn is_multiplier_for(multiplier: Factor, tiers: QualityTiers, defects: Int) -> Bool {
  any i in 0..tiers.size {
    tiers[i].multiplier == multiplier
      and tiers[i].from_defects <= defects
      and (i + 1 == tiers.size or defects < tiers[i + 1].from_defects)
  }
}

pub fn Scheme.top_rate(self) -> HourlyRate {
  claim is_top_rate(result, @curve)

  @curve[@curve.size - 1].pesos_per_hour
}

pub fn Scheme.rate_at(self, efficiency: Percent) -> HourlyRate {
  claim is_rate_at(result, @curve, efficiency)
  claim result <= @top_rate()
  claim if efficiency < @curve[0].efficiency { result == 0 }
  claim every point in @curve {
    if point.efficiency == efficiency { result == point.pesos_per_hour }
  }

  at = @curve.find_last_where(point => point.efficiency <= efficiency) else return 0
  next = @curve.get(at + 1) else return @top_rate()
  rate_between(@curve[at], next, efficiency)
}

fn rate_between(low: CurvePoint, high: CurvePoint, efficiency: Percent) -> HourlyRate {
  require low.efficiency <= efficiency < high.efficiency
  require low.pesos_per_hour <= high.pesos_per_hour
  claim low.pesos_per_hour <= result <= high.pesos_per_hour
  claim is_on_line(result, low, high, efficiency)

  rise: Pesos = high.pesos_per_hour - low.pesos_per_hour
  covered = efficiency.units - low.efficiency.units
  width = high.efficiency.units - low.efficiency.units
  low.pesos_per_hour + Pesos.units(rise.units.mul_div(covered, width, :half_up) else never)
}

pub fn Scheme.multiplier_for(self, defects: Size) -> Multiplier {
  claim is_multiplier_for(result, @quality, defects)

  tier = @quality.last_where(tier => tier.from_defects <= defects)
    else panic("the first tier begins at 0 defects")
  tier.multiplier
}
