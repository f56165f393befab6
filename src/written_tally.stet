// How a tally is saved, and read back from any version.
part of pay

// A tally as it's written. The first version had neither own idle nor running minutes, and counted
// every available minute as running.
pub data WrittenTally {
  earned_minutes: EarnedMinutes,
  attended_minutes: Size,
  available_minutes: Size,
  own_idle_minutes: Size? = none,
  own_repair_minutes: Size = 0,
  running_minutes: Int? = none,
  rework_minutes: Size,
  defects: Size,
}
  where (own_idle_minutes is none) == (running_minutes is none),
    "needs both own_idle_minutes and running_minutes, or neither"

pub WrittenTally is Json { null_is_none = false }

pub Tally is StandIn {
  rejection = "has minutes that don't add up"

  fn stand_in(self) -> WrittenTally {
    WrittenTally {
      earned_minutes: @earned_minutes,
      attended_minutes: @attended_minutes,
      available_minutes: @available_minutes,
      own_idle_minutes: @own_idle_minutes,
      own_repair_minutes: @own_repair_minutes,
      running_minutes: @running_minutes,
      rework_minutes: @rework_minutes,
      defects: @defects,
    }
  }

  fn from_stand_in(take written: WrittenTally) -> Tally? {
    own_idle = written.own_idle_minutes else 0
    running = written.running_minutes else written.available_minutes
    if max(own_idle, written.available_minutes) > written.attended_minutes { return none }
    if running != written.available_minutes - own_idle - written.own_repair_minutes { return none }
    Tally {
      earned_minutes: written.earned_minutes,
      attended_minutes: written.attended_minutes,
      available_minutes: written.available_minutes,
      own_idle_minutes: own_idle,
      own_repair_minutes: written.own_repair_minutes,
      running_minutes: running,
      rework_minutes: written.rework_minutes,
      defects: written.defects,
    }
  }
}
