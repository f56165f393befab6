// The plant's bonus curve and quality multipliers.
import json { Json }

pub type Pesos = Decimal(2)
pub type Percent = Decimal(2)
pub type Factor = Decimal(3)

pub type HourlyRate = Pesos where it >= 0, "can't be negative"
pub type Threshold = Percent where it >= 0, "can't be negative"
pub type Multiplier = Factor where it >= 0, "can't be negative"

pub data CurvePoint is Json { efficiency: Threshold, pesos_per_hour: HourlyRate }

// A curve that dipped could make an excused stoppage cost a team money, by raising its efficiency.
pub type Curve = List<CurvePoint>
  where is_rising(it), "needs points in order of efficiency, with rates that never fall"

fn is_rising(points: [CurvePoint]) -> Bool {
  points.size > 0 and every i in 1..points.size {
    points[i - 1].efficiency < points[i].efficiency
      and points[i - 1].pesos_per_hour <= points[i].pesos_per_hour
  }
}

// A tier applies from this many defects in the week, until the next tier begins.
pub data QualityTier is Json { from_defects: Size, multiplier: Multiplier }

pub type QualityTiers = List<QualityTier>
  where is_falling(it), "needs tiers in order from 0 defects, with multipliers that never rise"

fn is_falling(tiers: [QualityTier]) -> Bool {
  tiers.size > 0 and tiers[0].from_defects == 0 and every i in 1..tiers.size {
    tiers[i - 1].from_defects < tiers[i].from_defects
      and tiers[i - 1].multiplier >= tiers[i].multiplier
  }
}

pub data Scheme is Json { curve: Curve, quality: QualityTiers }

pub fn Scheme.top_rate(self) -> HourlyRate { @curve[@curve.size - 1].pesos_per_hour }

// The rate is nothing below the first point, follows a straight line between two points, and stays
// level after the last.
pub fn Scheme.rate_at(self, efficiency: Percent) -> HourlyRate {
  claim result <= @top_rate()
  claim if efficiency < @curve[0].efficiency { result == 0 }
  claim every point in @curve {
    if point.efficiency == efficiency { result == point.pesos_per_hour }
  }

  at = @curve.find_last_where(point => point.efficiency <= efficiency) else return 0
  next = @curve.get(at + 1) else return @top_rate()
  rate_between(@curve[at], next, efficiency)
}

fn rate_between(low: CurvePoint, high: CurvePoint, efficiency: Percent) -> HourlyRate {
  require low.efficiency <= efficiency < high.efficiency
  require low.pesos_per_hour <= high.pesos_per_hour
  claim low.pesos_per_hour <= result <= high.pesos_per_hour

  rise: Pesos = high.pesos_per_hour - low.pesos_per_hour
  covered = efficiency.units - low.efficiency.units
  width = high.efficiency.units - low.efficiency.units
  low.pesos_per_hour + Pesos.units(rise.units.mul_div(covered, width, :half_up) else never)
}

pub fn Scheme.multiplier_for(self, defects: Size) -> Multiplier {
  tier = @quality.last_where(tier => tier.from_defects <= defects)
    else panic("the first tier begins at 0 defects")
  tier.multiplier
}

pub proof fn more_efficiency_never_pays_less(scheme: Scheme, lower: Percent, higher: Percent) {
  require lower <= higher
  claim scheme.rate_at(lower) <= scheme.rate_at(higher)
}

pub proof fn more_defects_never_pay_more(scheme: Scheme, fewer: Size, more: Size) {
  require fewer <= more
  claim scheme.multiplier_for(fewer) >= scheme.multiplier_for(more)
}
