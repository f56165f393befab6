// Finds how many of a team's minutes were lost to stoppages caused elsewhere.
import json { Json }
import ./records { Stoppage, Week, minutes_in_week }

// A minute that several stoppages share belongs to the first of them in the records.
pub data ExcusedStoppage is Json { stoppage: Stoppage, minutes: Size }

pub fn is_excused(stoppage: Stoppage, team: Str) -> Bool {
  claim if stoppage.caused_by == team { not result }
  claim if stoppage.caused_by != team {
    result == match stoppage.stopped {
      none => true
      some(teams) => teams.has(team)
    }
  }

  stoppage.caused_by != team and (stoppage.stopped is not some(teams) or teams.has(team))
}

// Here and below, a minute is counted from the week's start.
pub spec fn workers_present(week: Week, team: Str, minute: Int) -> Int {
  week.attendance.count(
    stint => stint.team == team
      and stint.from.minute <= week.starts.minute + minute < stint.to.minute
  )
}

pub spec fn is_stopped(stoppages: [Stoppage], team: Str, clock_minute: Int) -> Bool {
  any stoppage in stoppages {
    is_excused(stoppage, team) and stoppage.from.minute <= clock_minute < stoppage.to.minute
  }
}

pub spec fn stopped_minutes(week: Week, team: Str) -> Int {
  range_list(0, minutes_in_week)
    .sum(minute => if is_stopped(week.stoppages, team, week.starts.minute + minute) {
      workers_present(week, team, minute)
    } else {
      0
    })
}

// The minutes attended in the team's own stoppages that stopped it, apart from any that are excused.
pub spec fn own_idle_minutes(week: Week, team: Str) -> Int {
  range_list(0, minutes_in_week).sum(minute => {
    clock_minute = week.starts.minute + minute
    is_idle = is_self_stopped(week.stoppages, team, clock_minute)
      and not is_stopped(week.stoppages, team, clock_minute)
    if is_idle { workers_present(week, team, minute) } else { 0 }
  })
}

spec fn is_self_stopped(stoppages: [Stoppage], team: Str, clock_minute: Int) -> Bool {
  any stoppage in stoppages {
    stoppage.caused_by == team
      and (stoppage.stopped is not some(teams) or teams.has(team))
      and stoppage.from.minute <= clock_minute < stoppage.to.minute
  }
}

// The week has to have passed `check_records`.
pub fn excuse_stoppages(week: Week, team: Str) -> List<ExcusedStoppage> {
  claim result.sum(excused => excused.minutes) == stopped_minutes(week, team)

  var not_yet_excused = headcounts(week, team), excused = List<ExcusedStoppage>()
  spec present = not_yet_excused
  for at, stoppage in week.stoppages {
    invariant not_yet_excused.size == minutes_in_week
    invariant excused.sum(each => each.minutes) + not_yet_excused.sum() == present.sum()
    invariant every minute in 0..minutes_in_week {
      not_yet_excused[minute]
        == if is_stopped(week.stoppages[..at], team, week.starts.minute + minute) {
          0
        } else {
          present[minute]
        }
    }

    if not is_excused(stoppage, team) { continue }
    from = stoppage.from.minute - week.starts.minute
    to = stoppage.to.minute - week.starts.minute
    excused.push(ExcusedStoppage {
      stoppage,
      minutes: take_minutes(edit not_yet_excused, from, to),
    })
  }

  excused
}

// Returns how many workers the team had in each minute of the week.
fn headcounts(week: Week, team: Str) -> List<Size> {
  claim result.size == minutes_in_week
  claim every minute in 0..minutes_in_week { result[minute] == workers_present(week, team, minute) }

  var counts = List<Size>.filled(minutes_in_week, 0)
  for stint in week.attendance {
    if stint.team != team { continue }
    for minute in stint.from.minute - week.starts.minute..stint.to.minute - week.starts.minute {
      counts[minute] += 1
    }
  }

  counts
}

// Clears a span of minutes, and returns the total that it held.
fn take_minutes(edit counts: List<Size>, from: Int, to: Int) -> Size {
  require 0 <= from <= to <= counts.size
  claim counts.size == old counts.size and counts.sum() + result == (old counts).sum()
  claim every minute in 0..counts.size {
    counts[minute] == if from <= minute < to { 0 } else { (old counts)[minute] }
  }

  var total: Size = 0
  for minute in from..to { total += replace(edit counts[minute], 0) }
  total
}
