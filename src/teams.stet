// Works out one team's bonus, and keeps the records that explain it.
import json { Json }
import ./checks { is_countable }
import ./earnings {
  ModelWork, earned_units, has_standards, itemizes_work, lacks_standard, total_earned,
  work_by_model,
}
import ./pay {
  Pay, Tally, TooLarge, follows_scheme, is_no_worse, keeping_pace_keeps_the_bonus,
  most_real_centavos_a_minute, most_real_minutes, own_lost_minutes, pay_for,
}
import ./problems { Problem }
import ./records { Defect, Plant, Stint, Stoppage, Team, Week }
import ./scheme { has_real_size }
import ./shares { minutes_attended }
import ./stoppages {
  StoppageMinutes, attendance_is_bounded, downtime_of, lists_downtime, one_more_stoppage,
  own_idle_minutes, excused_stoppage_minutes,
}
import ./vehicles { count_earned_on, has_same_vehicles }

part proofs/fairness

pub data Assessment is Json {
  team: Text,
  shift: Text? = none,
  work: List<ModelWork>,
  excused_stoppages: List<StoppageMinutes>,
  excused_repairs: List<Defect>,  // defects from elsewhere that this team repaired
  own_stoppages: List<Stoppage>,
  own_idle_stoppages: List<StoppageMinutes> = [],  // those of its own that stopped this team
  own_defects: List<Defect>,
  tally: Tally,
  pay: Pay,
}

internal fn assess(plant: Plant, week: Week, team: Team) -> Assessment {
  proved require is_countable(week)  // `check_records` sees to that.
  claim never panics
  claim terminates
  claim if succeeds { is_assessment_of(result, plant, week, team) }
  claim if succeeds { bears_its_idle_minutes(result, plant, week) }
  claim if succeeds { can_be_assessed(plant, week, team) }
  claim if fails Problem(_) { not can_be_assessed(plant, week, team) }
  claim if fails Problem(problem) { is_true_of_team(problem, plant, week, team) }
  claim if can_be_assessed(plant, week, team)
      and has_real_size(plant.scheme)
      and has_real_figures(week, team) {
    succeeds
      and result.pay.bonus.units <= most_real_centavos_a_minute * result.tally.attended_minutes
  }

  name = team.name
  proof attendance_is_bounded(week, name)
  work = work_by_model(team, week)
  downtime = downtime_of(plant, week, name)
  excused_repairs =
    week.defects.filter(defect => defect.repaired_by == name and defect.caused_by != name)
  own_stoppages = week.stoppages.filter(stoppage => stoppage.caused_by == name)
  own_defects = week.defects.filter(defect => defect.caused_by == name)

  attended = attended_by(week.attendance, name)
  not_excused = attended - total_minutes(downtime.from_elsewhere)
  prove attended == minutes_attended(week.attendance, name)
  prove not_excused == attended - excused_stoppage_minutes(plant, week, name)
  prove not_excused <= attended
  prove excused_repairs.sum(defect => defect.rework_minutes) == repairs_for_others(week, name)
  prove own_defects.sum(defect => defect.rework_minutes) == rework_minutes(week, name)
  prove own_defects
      .filter(defect => defect.repaired_by == name)
      .sum(defect => defect.rework_minutes)
    == own_repair_minutes(week, name)
  prove own_repair_minutes(week, name) <= rework_minutes(week, name)
  repairing = total_rework(excused_repairs)
  own_idle = total_minutes(downtime.own)
  not_stopped = not_excused - own_idle
  if repairing > not_stopped { fail Problem.too_many_repairs(name, repairing, not_stopped) }

  available = not_excused - repairing
  own_repairs = total_rework(own_defects.filter(defect => defect.repaired_by == name))
  tally = Tally {
    earned_minutes: total_earned(work),
    attended_minutes: attended,
    available_minutes: available,
    own_idle_minutes: own_idle,
    own_repair_minutes: own_repairs,
    running_minutes: available - own_idle - own_repairs,
    rework_minutes: total_rework(own_defects),
    defects: own_defects.size,
  }

  prove is_tally_of(tally, plant, week, name)
  if available > 0 and tally.running_minutes <= 0 and tally.earned_minutes > 0 {
    fail Problem.earned_without_running(name)
  }

  pay = pay_for(plant.scheme, tally)
  Assessment {
    team: name,
    shift: team.shift,
    work,
    excused_stoppages: downtime.from_elsewhere,
    excused_repairs,
    own_stoppages,
    own_idle_stoppages: downtime.own,
    own_defects,
    tally,
    pay,
  }
}

fn attended_by(attendance: [Stint], team: Str) -> Size {
  proved require minutes_attended(attendance, team) <= Size.largest()
  claim never panics
  claim result == minutes_attended(attendance, team)

  prove attendance
      .filter(stint => stint.team == team)
      .sum(stint => stint.to.minute - stint.from.minute)
    == minutes_attended(attendance, team)
  attendance.filter(stint => stint.team == team).sum(stint => stint.minutes())
}

fn total_minutes(stoppages: [StoppageMinutes]) -> Size {
  proved require stoppages.sum(each => each.minutes) <= Size.largest()
  claim never panics
  claim result == stoppages.sum(each => each.minutes)

  stoppages.sum(each => each.minutes)
}

fn total_rework(defects: [Defect]) -> Size {
  claim if succeeds { result == defects.sum(defect => defect.rework_minutes) }
  claim if fails {
    defects.sum(defect => defect.rework_minutes) > most_real_minutes
  }

  var total: Size = 0
  for defect in defects {
    sum = total.checked_add(defect.rework_minutes) else fail TooLarge {}
    total = Size.of(sum) else fail TooLarge {}
  }

  total
}

spec fn repairs_for_others(week: Week, team: Str) -> Int {
  week.defects.sum(defect => if defect.caused_by != team and defect.repaired_by == team {
    defect.rework_minutes
  } else {
    0
  })
}

spec fn own_repair_minutes(week: Week, team: Str) -> Int {
  week.defects.sum(defect => if defect.caused_by == team and defect.repaired_by == team {
    defect.rework_minutes
  } else {
    0
  })
}

spec fn rework_minutes(week: Week, team: Str) -> Int {
  week.defects.sum(defect => if defect.caused_by == team { defect.rework_minutes } else { 0 })
}

// A minute in which a team was stopped, by anyone, can't also be a repair for others.
spec fn repair_limit(plant: Plant, week: Week, team: Str) -> Int {
  minutes_attended(week.attendance, team)
    - excused_stoppage_minutes(plant, week, team)
    - own_idle_minutes(plant, week, team)
}

pub spec fn available_minutes(plant: Plant, week: Week, team: Str) -> Int {
  minutes_attended(week.attendance, team)
    - excused_stoppage_minutes(plant, week, team)
    - repairs_for_others(week, team)
}

pub spec fn running_minutes(plant: Plant, week: Week, team: Str) -> Int {
  available_minutes(plant, week, team)
    - own_idle_minutes(plant, week, team)
    - own_repair_minutes(week, team)
}

pub spec fn is_tally_of(tally: Tally, plant: Plant, week: Week, team: Str) -> Bool {
  tally.attended_minutes == minutes_attended(week.attendance, team)
    and tally.available_minutes == available_minutes(plant, week, team)
    and tally.own_idle_minutes == own_idle_minutes(plant, week, team)
    and tally.own_repair_minutes == own_repair_minutes(week, team)
    and tally.running_minutes == running_minutes(plant, week, team)
    and tally.rework_minutes == rework_minutes(week, team)
    and tally.defects == week.defects.count(defect => defect.caused_by == team)
}

// Says that each of a team's figures follows from the records, by the formulas in README.md.
pub spec fn is_assessment_of(assessment: Assessment, plant: Plant, week: Week, team: Team) -> Bool {
  tally = assessment.tally
  is_earned = tally.earned_minutes.units == earned_units(team, week)
    and itemizes_work(assessment.work, team, week)
    and tally.earned_minutes.units == assessment.work.sum(line => line.minutes.units)
    and (tally.available_minutes == 0 or tally.running_minutes > 0 or tally.earned_minutes == 0)

  is_earned
    and lists_its_records(assessment, plant, week)
    and assessment.team == team.name
    and assessment.shift == team.shift
    and is_tally_of(tally, plant, week, team.name)
    and follows_scheme(assessment.pay, plant.scheme, tally)
    and assessment.pay.bonus >= 0
}

// Says that the records shown to explain a team's figures are the right ones, in their order.
spec fn lists_its_records(assessment: Assessment, plant: Plant, week: Week) -> Bool {
  team = assessment.team
  assessment.own_defects == week.defects.filter(defect => defect.caused_by == team)
    and assessment.excused_repairs
      == week.defects.filter(defect => defect.repaired_by == team and defect.caused_by != team)
    and assessment.own_stoppages == week.stoppages.filter(stoppage => stoppage.caused_by == team)
    and lists_downtime(
      assessment.excused_stoppages, assessment.own_idle_stoppages, plant, week, team,
    )
}

// Says that a team which stood idle in its own stoppage is measured, and not paid as wholly
// excused, and that nothing excuses those minutes.
pub spec fn bears_its_idle_minutes(assessment: Assessment, plant: Plant, week: Week) -> Bool {
  idle = own_idle_minutes(plant, week, assessment.team)
  (idle == 0 or assessment.pay.efficiency is not none)
    and assessment.tally.available_minutes >= idle
}

// Says that a team has its standards, and that its minutes could be true: its repairs for others
// fit outside its stoppages, and it ran, earned nothing or was wholly excused.
pub spec fn can_be_assessed(plant: Plant, week: Week, team: Team) -> Bool {
  available = available_minutes(plant, week, team.name)
  has_standards(team, week)
    and repairs_for_others(week, team.name) <= repair_limit(plant, week, team.name)
    and (available == 0
      or running_minutes(plant, week, team.name) > 0
      or earned_units(team, week) == 0)
}

// Says that a team has this very problem, with the names and the figures that it gives.
pub spec fn is_true_of_team(problem: Problem, plant: Plant, week: Week, team: Team) -> Bool {
  match problem {
    :too_many_repairs(name, repairing, limit) => name == team.name
      and repairing == repairs_for_others(week, name)
      and limit == repair_limit(plant, week, name)
      and repairing > limit
    :earned_without_running(name) => name == team.name
      and earned_units(team, week) > 0
      and available_minutes(plant, week, name) > 0
      and running_minutes(plant, week, name) <= 0
    else => any model, _ in week.vehicles {
      count_earned_on(week, team.shift, model) > 0 and lacks_standard(problem, team, model)
    }
  }
}

// No stoppage, and nobody else's defect, has any bearing on this.
pub spec fn has_real_figures(week: Week, team: Team) -> Bool {
  earned_units(team, week) <= 1000 * most_real_minutes
    and minutes_attended(week.attendance, team.name) <= most_real_minutes
    and rework_minutes(week, team.name) <= most_real_minutes
}
