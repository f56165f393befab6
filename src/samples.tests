// Sample data that several modules' tests share.
import ./scheme { CurvePoint, QualityTier, Scheme }

pub fn sample_scheme() -> Scheme {
  Scheme {
    curve: [
      CurvePoint { efficiency: 85, pesos_per_hour: 5 },
      CurvePoint { efficiency: 100, pesos_per_hour: 20 },
      CurvePoint { efficiency: 115, pesos_per_hour: 30 },
    ],
    quality: [
      QualityTier { from_defects: 0, multiplier: 1.1 },
      QualityTier { from_defects: 1, multiplier: 1 },
      QualityTier { from_defects: 3, multiplier: 0.5 },
    ],
  }
}
