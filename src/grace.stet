// Credits workers who clock in soon after their shift starts with the minutes that they missed.
import ./clock { ClockTime }
import ./records { GraceMinutes, Plant, ShiftReport, Stint, Week }

// A stint that begins within the grace counts from its shift's start, and any other as entered.
data Arrival { stint: Stint, counts_from: ClockTime }

// Returns the credited minutes as further attendance. None of them is attended or credited already.
pub fn credits_of(plant: Plant, week: Week) -> List<Stint> {
  if plant.grace_minutes == 0 { return [] }

  arrivals = arrivals_of(plant, week)
  by_worker = arrivals.group_by(arrival => arrival.stint.worker)
  var credits = List<Stint>()
  for arrival in arrivals {
    credits += credits_for(arrival, by_worker[arrival.stint.worker])
  }

  credits
}

fn arrivals_of(plant: Plant, week: Week) -> List<Arrival> {
  shifts = Map.of(plant.teams, team => (team.name, team.shift))
  starts = shift_starts(week.shift_reports)
  week.attendance.map(stint => {
    shift = shifts[stint.team] else return Arrival { stint, counts_from: stint.from }
    start = recent_start(starts, shift, stint.from, plant.grace_minutes)
    Arrival { stint, counts_from: start else stint.from }
  })
}

// Returns each shift's name with each time that it starts.
fn shift_starts(reports: [ShiftReport]) -> Set<(Text, Int)> {
  begins = Set.of(reports.map(report => (report.shift, Int(report.from.minute))))
  ends = Set.of(reports.map(report => (report.shift, Int(report.to.minute))))
  begins.difference(ends)
}

// Returns the shift's latest start as of this time, or none if that was more than the grace ago.
fn recent_start(
  starts: Set<(Text, Int)>,
  shift: Str,
  time: ClockTime,
  grace: GraceMinutes,
) -> ClockTime? {
  for minute in reverse time.minute - grace..time.minute + 1 {
    if starts.has((shift, minute)) { return ClockTime { minute } }
  }

  none
}

// Returns the spans between an arrival's start and its clocking in, less any minute that one of the
// worker's earlier arrivals counts. `own` has all of that worker's arrivals.
fn credits_for(arrival: Arrival, own: [Arrival]) -> List<Stint> {
  (start, clocked_in) = (arrival.counts_from.minute, arrival.stint.from.minute)
  earlier = own.filter(each => each.stint.from.minute < clocked_in and each.stint.to.minute > start)
  var credits = List<Stint>()
  for minute in start..clocked_in {
    if earlier.any(each => each.counts_from.minute <= minute < each.stint.to.minute) { continue }
    (from, to) = (ClockTime { minute }, ClockTime { minute: minute + 1 })
    if edit credits.last() is some(last) and last.to == from {
      last.to = to
    } else {
      credits.push(Stint { ..arrival.stint, from, to })
    }
  }

  credits
}
