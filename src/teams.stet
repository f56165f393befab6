// Works out one team's bonus, and keeps the records that explain it.
import json { Json }
import ./checks { Problem }
import ./earnings { ModelWork, earned_units, itemizes_work, total_earned, work_by_model }
import ./pay {
  Pay, Tally, TooLarge, follows_scheme, is_no_worse, keeping_pace_keeps_the_bonus, own_lost_minutes,
  pay_for,
}
import ./records { Defect, Stoppage, Team, Week }
import ./scheme { Scheme }
import ./stoppages { StoppageMinutes, downtime_of, own_idle_minutes, stopped_minutes }

part proofs/fairness

pub data Assessment is Json {
  team: Text,
  work: List<ModelWork>,
  excused_stoppages: List<StoppageMinutes>,
  excused_repairs: List<Defect>,  // defects from elsewhere that this team repaired
  own_stoppages: List<Stoppage>,
  own_idle_stoppages: List<StoppageMinutes>,  // those of its own that stopped this team
  own_defects: List<Defect>,
  tally: Tally,
  pay: Pay,
}

// The week has to have passed `check_records`.
pub fn assess(scheme: Scheme, week: Week, team: Team) -> Assessment {
  claim if succeeds {
    result.team == team.name
      and is_tally_of(result.tally, week, team.name)
      and follows_scheme(result.pay, scheme, result.tally)
      and result.pay.bonus >= 0
  }

  claim if succeeds {
    result.tally.earned_minutes.units == earned_units(team, week.vehicles)
      and itemizes_work(result.work, team, week.vehicles)
      and result.tally.earned_minutes.units == result.work.sum(line => line.minutes.units)
  }

  claim if succeeds and result.tally.available_minutes > 0 and result.tally.running_minutes <= 0 {
    result.tally.earned_minutes == 0
  }

  name = team.name
  work = work_by_model(team, week.vehicles)
  downtime = downtime_of(week, name)
  excused_repairs =
    week.defects.filter(defect => defect.repaired_by == name and defect.caused_by != name)
  own_stoppages = week.stoppages.filter(stoppage => stoppage.caused_by == name)
  own_defects = week.defects.filter(defect => defect.caused_by == name)

  attended = week.attendance.filter(stint => stint.team == name).sum(stint => stint.minutes())
  not_excused = attended - downtime.excused.sum(each => each.minutes)
  repairing = total_rework(excused_repairs)
  if repairing > not_excused { fail Problem.too_many_repairs(name, repairing, not_excused) }

  available = not_excused - repairing
  own_idle = downtime.own.sum(each => each.minutes)
  own_repairs = total_rework(own_defects.filter(defect => defect.repaired_by == name))
  tally = Tally {
    earned_minutes: total_earned(work),
    attended_minutes: attended,
    available_minutes: available,
    own_idle_minutes: own_idle,
    own_repair_minutes: own_repairs,
    running_minutes: available - own_idle - own_repairs,
    rework_minutes: total_rework(own_defects),
    defects: own_defects.size,
  }

  if available > 0 and tally.running_minutes <= 0 and tally.earned_minutes > 0 {
    fail Problem.earned_without_running(name)
  }

  pay = pay_for(scheme, tally)
  Assessment {
    team: name,
    work,
    excused_stoppages: downtime.excused,
    excused_repairs,
    own_stoppages,
    own_idle_stoppages: downtime.own,
    own_defects,
    tally,
    pay,
  }
}

fn total_rework(defects: [Defect]) -> Size {
  claim if succeeds { result == defects.sum(defect => defect.rework_minutes) }

  var total: Size = 0
  for defect in defects {
    sum = total.checked_add(defect.rework_minutes) else fail TooLarge {}
    total = Size.of(sum) else fail TooLarge {}
  }

  total
}

pub spec fn is_tally_of(tally: Tally, week: Week, team: Str) -> Bool {
  attended = week.attendance.sum(stint => if stint.team == team {
    stint.to.minute - stint.from.minute
  } else {
    0
  })

  repairing = week.defects.sum(
    defect => if defect.caused_by != team and defect.repaired_by == team {
      defect.rework_minutes
    } else {
      0
    }
  )
  own_repairs = week.defects.sum(
    defect => if defect.caused_by == team and defect.repaired_by == team {
      defect.rework_minutes
    } else {
      0
    }
  )
  rework =
    week.defects.sum(defect => if defect.caused_by == team { defect.rework_minutes } else { 0 })

  tally.attended_minutes == attended
    and tally.available_minutes == attended - stopped_minutes(week, team) - repairing
    and tally.own_idle_minutes == own_idle_minutes(week, team)
    and tally.own_repair_minutes == own_repairs
    and tally.rework_minutes == rework
    and tally.defects == week.defects.count(defect => defect.caused_by == team)
}
