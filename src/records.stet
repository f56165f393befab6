// What the plant and its supervisors supply.
import json { Json }
import ./clock { ClockTime }
import ./pay { EarnedMinutes }
import ./scheme { Scheme }

pub const minutes_in_week = 7 * 24 * 60

pub type Count = Int where it >= 0, "can't be negative"
pub type GraceMinutes = Int where 0 <= it <= 60

// What stays the same from week to week.
pub data Plant is Json {
  scheme: Scheme,
  teams: List<Team>,
  // What a stoppage or a defect can be assigned to, apart from a team. They're listed so that a
  // misspelled team isn't taken for one, and let off.
  outside_causes: List<Text> = [],
  grace_minutes: GraceMinutes = 0,  // how late a worker may clock in after a shift starts
}

// The plant's shifts are those that its teams name.
pub data Team is Json { name: Text, shift: Text? = none, stations: List<Station> }

// The standard minutes are the work that one vehicle of each model needs at this station.
pub data Station is Json { name: Text, standard_minutes: Map<Text, EarnedMinutes> }

// The records for the seven days from `starts`.
pub data Week is Json {
  starts: ClockTime,
  vehicles: Map<Text, Count>,  // those completed, by model
  workers: Map<Text, Text>,    // each worker's name, by id
  attendance: List<Stint>,
  stoppages: List<Stoppage> = [],
  defects: List<Defect> = [],
  shift_reports: List<ShiftReport> = [],  // in any order
}

// What one shift completed in a span of time. The minute `to` isn't part of it.
pub data ShiftReport is Json {
  shift: Text,
  from: ClockTime,
  to: ClockTime,
  vehicles: Map<Text, Count> = Map(),
  overtime: Bool = false,  // if so, it's ignored in finding the shift's starts
} where from.minute < to.minute, "must end after it begins"

// A report as it's written, with `overtime` only where it's true. `omits_defaults` would also leave
// out an empty `vehicles`.
pub data WrittenReport {
  shift: Text,
  from: ClockTime,
  to: ClockTime,
  vehicles: Map<Text, Count> = Map(),
  overtime: Bool? = none,
} where from.minute < to.minute, "must end after it begins"

pub WrittenReport is Json { null_is_none = false }

pub ShiftReport is StandIn {
  fn stand_in(self) -> WrittenReport {
    overtime = if @overtime { some(true) } else { none }
    WrittenReport { shift: @shift, from: @from, to: @to, vehicles: @vehicles, overtime }
  }

  fn from_stand_in(take written: WrittenReport) -> ShiftReport? {
    WrittenReport { shift, from, to, vehicles, overtime } = take written
    ShiftReport { shift, from, to, vehicles, overtime: overtime else false }
  }
}

// A worker's unbroken time in one team. The minute `to` isn't part of it.
pub data Stint is Json { worker: Text, team: Text, from: ClockTime, to: ClockTime }
  where from.minute < to.minute, "must end after it begins"

pub fn Stint.minutes(self) -> Size { @to.minute - @from.minute }

pub type StoppedTeams = List<Text>
  where it.size > 0, "must name a team, or be left out for the whole line"

// A statement shares `stopped` with the week, since the list may name hundreds of teams.
pub data Stoppage is Json {
  from: ClockTime,
  to: ClockTime,
  caused_by: Text,                        // a team or an outside cause
  stopped: Frozen<StoppedTeams>? = none,  // none for the whole line
  note: Text = "",
} where from.minute < to.minute, "must end after it begins"

pub data Defect is Json {
  caused_by: Text,  // a team or an outside cause
  rework_minutes: Count,
  repaired_by: Text? = none,  // the team that left its own work to repair it, if any did
  note: Text = "",
}
