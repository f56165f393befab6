// Finds how many of a team's minutes were lost to other people's stoppages, and to its own.
import json { Json }
import ./checks { is_countable }
import ./clock { ClockTime }
import ./grace { attends, has_same_minutes }
import ./records { Plant, Stint, Stoppage, Week, minutes_in_week }
import ./shares { minutes_attended, minutes_worked }

part stoppage_summary, specs/stoppage_minutes
part proofs/downtime_never_shrinks
part proofs/headcounts_add_up

// The stoppages that stopped a team. An excused minute belongs to the first of other people's that
// covers it, and an own idle minute to the first of the team's own.
pub data Downtime { from_elsewhere: List<StoppageMinutes>, own: List<StoppageMinutes> }

// Whether a stoppage stopped a team, and if so, whose it was. One from elsewhere may excuse
// nothing, as when it's another team's and lies within the team's own.
type Effect = from_elsewhere | own | not_stopped

internal fn downtime_of(plant: Plant, week: Week, team: Str) -> Downtime {
  proved require is_countable(week)
  claim never panics
  claim lists_downtime(result.from_elsewhere, result.own, plant, week, team)
  claim result.from_elsewhere.sum(each => each.minutes) + result.own.sum(each => each.minutes)
    <= minutes_attended(week.attendance, team)

  proof attendance_is_bounded(week, team)
  var counts = headcounts(week, team)
  var idle_counts = split_off_marked(edit counts, own_idle_marks(plant, week, team))
  spec rest = counts
  spec idle = idle_counts
  from_elsewhere = itemize_stoppages(edit counts, plant, week, team, :from_elsewhere)
  own = itemize_stoppages(edit idle_counts, plant, week, team, :own)

  // What the stoppages took from each list of counts is its total.
  prove counts.sum() == range_list(0, minutes_in_week).sum(minute => counts[minute])
  prove rest.sum() == range_list(0, minutes_in_week).sum(minute => rest[minute])
  prove rest.sum() - counts.sum() == excused_stoppage_minutes(plant, week, team)
  prove idle_counts.sum() == 0
  prove idle.sum() == own_idle_minutes(plant, week, team)
  Downtime { from_elsewhere, own }
}

// Returns how many workers the team had in each minute of the week.
fn headcounts(week: Week, team: Str) -> List<Size> {
  proved require is_countable(week)
  claim never panics
  claim result.size == minutes_in_week
  claim result.sum() == minutes_attended(week.attendance, team)
  claim every minute in 0..minutes_in_week { result[minute] == workers_present(week, team, minute) }

  var counts = List<Size>.filled(minutes_in_week, 0)
  for stint in week.attendance {
    if stint.team != team { continue }
    for minute in stint.from.minute - week.starts.minute..stint.to.minute - week.starts.minute {
      counts[minute] += 1
    }
  }

  proof headcounts_add_up(week, team)
  counts
}

// Returns whether each minute of the week is an own idle one for the team.
fn own_idle_marks(plant: Plant, week: Week, team: Str) -> List<Bool> {
  proved require is_countable(week)
  claim never panics
  claim result.size == minutes_in_week
  claim every minute in 0..minutes_in_week {
    result[minute] == is_own_idle(plant, week.stoppages, team, week.starts.minute + minute)
  }

  starts = week.starts.minute
  var is_idle = List.filled(minutes_in_week, false)
  for stoppage in week.stoppages {
    if has_effect(stoppage, team, :own) {
      is_idle[stoppage.from.minute - starts..stoppage.to.minute - starts].fill(true)
    }
  }

  outside_causes = Set.of(plant.outside_causes)
  for stoppage in week.stoppages {
    if outside_causes.has(stoppage.caused_by) and has_effect(stoppage, team, :from_elsewhere) {
      is_idle[stoppage.from.minute - starts..stoppage.to.minute - starts].fill(false)
    }
  }

  is_idle
}

// Moves the counts of the marked minutes to a list of their own.
fn split_off_marked(edit counts: List<Size>, marks: [Bool]) -> List<Size> {
  require counts.size == marks.size
  claim never panics
  claim counts.size == marks.size and result.size == marks.size
  claim counts.sum() + result.sum() == (old counts).sum()
  claim every minute, is_marked in marks {
    result[minute] == (if is_marked { (old counts)[minute] } else { 0 })
      and counts[minute] == if is_marked { 0 } else { (old counts)[minute] }
  }

  var marked = List<Size>.filled(counts.size, 0)
  for minute, is_marked in marks {
    if is_marked { marked[minute] = replace(edit counts[minute], 0) }
  }

  marked
}

// Lists each stoppage that has this effect, with the minutes that `counts` has in it. Those are
// then cleared, so that no later stoppage shows them again.
fn itemize_stoppages(
  edit counts: List<Size>,
  plant: Plant,
  week: Week,
  team: Str,
  effect: Effect,
) -> List<StoppageMinutes> {
  proved require counts_the_rest(counts, [], plant, week, team, effect)
  require counts.size == minutes_in_week
  proved require is_countable(week), counts.sum() <= Size.largest()
  claim never panics
  claim counts.size == minutes_in_week
  claim result.map(each => each.stoppage) == with_effect(week.stoppages, team, effect)
  claim result.sum(each => each.minutes) + counts.sum() == (old counts).sum()
  claim shows_new_minutes(result, plant, week, team, effect)
  claim counts_the_rest(counts, result, plant, week, team, effect)
  claim every minute in 0..minutes_in_week {
    counts[minute]
      == if is_stopped(week.stoppages, team, effect, week.starts.minute + minute) {
        0
      } else {
        (old counts)[minute]
      }
  }

  var listed = List<StoppageMinutes>()
  for stoppage in week.stoppages {
    // Each stoppage takes just what the earlier ones left.
    invariant shows_new_minutes(listed, plant, week, team, effect)
    invariant counts_the_rest(counts, listed, plant, week, team, effect)

    if not has_effect(stoppage, team, effect) { continue }
    from = stoppage.from.minute - week.starts.minute
    to = stoppage.to.minute - week.starts.minute
    minutes = clear_span(edit counts, from, to)
    prove minutes == new_minutes(plant, week, team, effect, summary_of(stoppage), listed)
    listed.push(StoppageMinutes { stoppage: summary_of(stoppage), minutes })
  }

  listed
}

// Clears a span of minutes, and returns the total that it held.
fn clear_span(edit counts: List<Size>, from: Int, to: Int) -> Size {
  require 0 <= from <= to <= counts.size
  proved require counts.sum() <= Size.largest()
  claim never panics
  claim counts.size == old counts.size and counts.sum() + result == (old counts).sum()
  claim result == range_list(0, counts.size)
    .sum(minute => if from <= minute < to { (old counts)[minute] } else { 0 })
  claim every minute in 0..counts.size {
    counts[minute] == if from <= minute < to { 0 } else { (old counts)[minute] }
  }

  var total: Size = 0
  for minute in from..to {
    invariant counts.sum() + total == (old counts).sum()

    total += replace(edit counts[minute], 0)
  }

  total
}

fn effect_on(team: Str, stoppage: Stoppage) -> Effect {
  claim if stoppage.caused_by == team { result != :from_elsewhere } else { result != :own }
  claim (result != :not_stopped) == match stoppage.stopped {
    none => true
    some(teams) => teams.has(team)
  }

  if stoppage.stopped is some(teams) and not teams.has(team) { return :not_stopped }
  if stoppage.caused_by == team { :own } else { :from_elsewhere }
}

// It tests the cause first, since `stopped` may name hundreds of teams.
fn has_effect(stoppage: Stoppage, team: Str, effect: Effect) -> Bool {
  (effect != :own or stoppage.caused_by == team) and effect_on(team, stoppage) == effect
}
