// Says, minute by minute, which of a team's time in stoppages is excused and which is own idle.
part of stoppages

// Here and below, a minute is counted from the week's start.
pub spec fn workers_present(week: Week, team: Str, minute: Int) -> Int {
  week.attendance.count(
    stint => stint.team == team
      and stint.from.minute <= week.starts.minute + minute < stint.to.minute
  )
}

spec fn is_stopped(stoppages: [Stoppage], team: Str, effect: Effect, clock_minute: Int) -> Bool {
  any stoppage in stoppages {
    effect_on(team, stoppage) == effect
      and stoppage.from.minute <= clock_minute < stoppage.to.minute
  }
}

// Says that the team's own stoppage stopped it in this minute, and that no outside cause did.
spec fn is_own_idle(plant: Plant, stoppages: [Stoppage], team: Str, clock_minute: Int) -> Bool {
  is_stopped(stoppages, team, :own, clock_minute) and not any stoppage in stoppages {
    plant.outside_causes.has(stoppage.caused_by)
      and effect_on(team, stoppage) == :from_elsewhere
      and stoppage.from.minute <= clock_minute < stoppage.to.minute
  }
}

// The minutes attended in other people's stoppages that stopped the team, except own idle ones.
pub spec fn excused_stoppage_minutes(plant: Plant, week: Week, team: Str) -> Int {
  range_list(0, minutes_in_week).sum(minute => {
    clock_minute = week.starts.minute + minute
    is_excused = is_stopped(week.stoppages, team, :from_elsewhere, clock_minute)
      and not is_own_idle(plant, week.stoppages, team, clock_minute)
    if is_excused { workers_present(week, team, minute) } else { 0 }
  })
}

pub spec fn own_idle_minutes(plant: Plant, week: Week, team: Str) -> Int {
  range_list(0, minutes_in_week).sum(minute => {
    is_idle = is_own_idle(plant, week.stoppages, team, week.starts.minute + minute)
    if is_idle { workers_present(week, team, minute) } else { 0 }
  })
}

spec fn covers(stoppage: StoppageSummary, clock_minute: Int) -> Bool {
  stoppage.from.minute <= clock_minute < stoppage.to.minute
}

spec fn any_covers(listed: [StoppageMinutes], clock_minute: Int) -> Bool {
  any each in listed { covers(each.stoppage, clock_minute) }
}

// The workers that one of a team's lists can show in a minute. Its own stoppages show just the own
// idle minutes, and other people's just the rest.
spec fn workers_to_list(plant: Plant, week: Week, team: Str, effect: Effect, minute: Int) -> Int {
  is_idle = is_own_idle(plant, week.stoppages, team, week.starts.minute + minute)
  if is_idle == (effect == :own) { workers_present(week, team, minute) } else { 0 }
}

// A list's minutes that are in a stoppage, and in none of the earlier ones.
spec fn new_minutes(
  plant: Plant,
  week: Week,
  team: Str,
  effect: Effect,
  stoppage: StoppageSummary,
  earlier: [StoppageMinutes],
) -> Int {
  opaque

  range_list(0, minutes_in_week).sum(minute => {
    clock_minute = week.starts.minute + minute
    is_new = covers(stoppage, clock_minute) and not any_covers(earlier, clock_minute)
    if is_new { workers_to_list(plant, week, team, effect, minute) } else { 0 }
  })
}

// Says that each stoppage is shown with the list's minutes in it, less those shown above it.
spec fn shows_new_minutes(
  listed: [StoppageMinutes],
  plant: Plant,
  week: Week,
  team: Str,
  effect: Effect,
) -> Bool {
  opaque

  every at, each in listed {
    each.minutes == new_minutes(plant, week, team, effect, each.stoppage, listed[..at])
  }
}

// Says that the counts are those that a list can show, in the minutes that it doesn't cover yet.
spec fn counts_the_rest(
  counts: [Size],
  listed: [StoppageMinutes],
  plant: Plant,
  week: Week,
  team: Str,
  effect: Effect,
) -> Bool {
  opaque

  counts.size == minutes_in_week and every minute in 0..minutes_in_week {
    counts[minute]
      == if any_covers(listed, week.starts.minute + minute) {
        0
      } else {
        workers_to_list(plant, week, team, effect, minute)
      }
  }
}

// Says that each stoppage that stopped a team is in the right list, with the right minutes.
pub spec fn lists_downtime(
  from_elsewhere: [StoppageMinutes],
  own: [StoppageMinutes],
  plant: Plant,
  week: Week,
  team: Str,
) -> Bool {
  from_elsewhere.map(each => each.stoppage) == with_effect(week.stoppages, team, :from_elsewhere)
    and own.map(each => each.stoppage) == with_effect(week.stoppages, team, :own)
    and from_elsewhere.sum(each => each.minutes) == excused_stoppage_minutes(plant, week, team)
    and own.sum(each => each.minutes) == own_idle_minutes(plant, week, team)
    and shows_new_minutes(from_elsewhere, plant, week, team, :from_elsewhere)
    and shows_new_minutes(own, plant, week, team, :own)
}

spec fn with_effect(stoppages: [Stoppage], team: Str, effect: Effect) -> [StoppageSummary] {
  stoppages.filter(stoppage => effect_on(team, stoppage) == effect).map(summary_of)
}
