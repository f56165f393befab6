// Sample data that several modules' tests share.
import ./clock { ClockTime }
import ./records { Plant, Station, Stint, Stoppage, Team, Week }
import ./scheme { CurvePoint, QualityTier, Scheme }

pub fn sample_scheme() -> Scheme {
  Scheme {
    curve: [
      CurvePoint { efficiency: 85, pesos_per_hour: 5 },
      CurvePoint { efficiency: 100, pesos_per_hour: 20 },
      CurvePoint { efficiency: 115, pesos_per_hour: 30 },
    ],
    quality: [
      QualityTier { from_defects: 0, multiplier: 1.1 },
      QualityTier { from_defects: 1, multiplier: 1 },
      QualityTier { from_defects: 3, multiplier: 0.5 },
    ],
  }
}

pub fn sample_plant() -> Plant {
  doors = Station { name: "Doors", standard_minutes: Map.of_pairs([("Sedan", 4), ("SUV", 6)]) }
  seats = Station { name: "Seats", standard_minutes: Map.of_pairs([("Sedan", 4), ("SUV", 6)]) }
  axles = Station { name: "Axles", standard_minutes: Map.of_pairs([("Sedan", 3), ("SUV", 7.5)]) }
  Plant {
    scheme: sample_scheme(),
    teams: [
      Team { name: "Trim", stations: [doors, seats] },
      Team { name: "Chassis", stations: [axles] },
    ],
    outside_causes: ["Supplier"],
  }
}

// The time this many minutes into the sample week.
pub fn minute(offset: Int) -> ClockTime {
  starts = ClockTime.read("2027-01-04 06:00") else panic("that's a time")
  ClockTime { minute: starts.minute + offset }
}

pub fn stint(worker: Str, team: Str, from: Int, to: Int) -> Stint {
  Stint { worker, team, from: minute(from), to: minute(to) }
}

pub fn line_stoppage(caused_by: Str, from: Int, to: Int) -> Stoppage {
  Stoppage { caused_by, from: minute(from), to: minute(to) }
}

// One shift of 480 minutes, in which both teams work at exactly the standard pace.
pub fn sample_week() -> Week {
  Week {
    starts: minute(0),
    vehicles: Map.of_pairs([("Sedan", 60), ("SUV", 40)]),
    workers: Map.of_pairs([("1", "Ana"), ("2", "Beto"), ("3", "Carmen")]),
    attendance: [
      stint("1", "Trim", 0, 480),
      stint("2", "Trim", 0, 480),
      stint("3", "Chassis", 0, 480),
    ],
  }
}
