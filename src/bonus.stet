// Turns a week's records into its bonus statement. Callers reach it through team_bonus.stet.
// Read `statement_of` for the steps, and `calculate` for what they promise.
import json { Json }
import ./checks {
  Listing, check_records, counts_no_minute_twice, has_distinct_names, has_shifts, is_built_within,
  is_countable, is_in_records, is_team, is_valid_defect, is_valid_stoppage, is_well_formed,
  listings_of, shares_only_across_shifts,
}
import ./clock { ClockTime }
import ./earnings {
  ModelWork, earned_units, has_standards, itemizes_work, same_counts_earn_the_same,
  same_vehicles_earn_the_same,
}
import ./grace {
  comes_within_grace, grace_gives_the_same_minutes, has_same_minutes, has_same_starts,
  late_week_is_well_formed, same_starts_credit_the_same, with_grace,
}
import ./pay {
  TooLarge, keeping_pace_keeps_the_bonus, most_real_centavos_a_minute, most_real_minutes,
}
import ./problems { Problem }
import ./records { Plant, ShiftReport, Stint, Team, Week }
import ./scheme { Pesos, has_real_size }
import ./shares {
  Share, are_same_shares, is_fair_split, is_split_in_order, minutes_attended, minutes_worked,
  same_minutes_share_the_same, share_out, shows_credits,
}
import ./stoppages { one_more_stoppage, own_idle_minutes, same_minutes_add_up_the_same }
import ./teams {
  Assessment, adds_defect, adds_stoppage, assess, available_minutes, bears_its_idle_minutes,
  can_be_assessed, defect_elsewhere_keeps_the_bonus, has_real_figures, is_assessment_of,
  is_true_of_team, running_minutes, stoppage_elsewhere_keeps_the_bonus,
}
import ./vehicles {
  count_earned_on, count_in, has_same_vehicles, reported_count, reports_fit_the_week,
}

part payroll, shift_totals, specs/promises
part proofs/added_entry_is_still_paid
part proofs/each_minute_is_paid_once
part proofs/grace_gives_the_same_pay
part proofs/no_team_excuses_another
part proofs/no_vehicle_is_earned_twice
part proofs/other_shifts_change_nothing
part proofs/real_bonuses_fit
part proofs/shifts_cover_the_teams

pub data Statement is Json {
  starts: ClockTime,
  teams: List<TeamBonus>,         // in the plant's order
  shifts: List<ShiftBonus> = [],  // empty if the plant has no shifts
  workers: List<WorkerPay>,       // in order of id, including any who didn't attend
  total: Pesos,
} where lists_each_sharer(workers, teams), "must list each worker who has a share"

pub data TeamBonus is Json { assessment: Assessment, shares: List<Share> }

pub data WorkerPay is Json { id: Text, name: Text, parts: List<TeamPart> = [], total: Pesos = 0 }

// What a worker gets from one team.
pub data TeamPart is Json { team: Text, minutes: Size, amount: Pesos }

// Fails with a `Problem` if the records can't be right, or with `TooLarge`.
pub fn statement_of(plant: Plant, week: Week) -> Statement {
  claim never panics
  claim terminates

  check_records(plant, week)
  as_paid = with_grace(plant, week)
  teams = team_bonuses(plant, as_paid, first_credit: week.attendance.size)
  prove if is_of_real_size(plant, as_paid) {
    teams.sum(team => team.assessment.pay.bonus.units) <= Int.max_value()
  } by {
    real_bonuses_fit(plant, as_paid, teams)
  }

  total = grand_total(teams)
  workers = pay_by_worker(week.workers, teams)
  prove every worker in workers { is_paid_each_minute_once(worker, as_paid.attendance) } by {
    each_minute_is_paid_once(plant, as_paid, teams, worker)
  }

  shifts = shift_bonuses(teams, week.shift_reports)
  Statement { starts: week.starts, teams, shifts, workers, total }
}

// These claims aren't on `statement_of`, because a caller's proofs get stuck on them, at
// `with_grace`. So team_bonus.stet calls that, and claims to be the same as this. The promises that
// compare two weeks are in proofs/.
pub fn calculate(plant: Plant, week: Week) -> Statement {
  spec as_paid = with_grace(plant, week)

  // Any records get an answer.
  claim never panics
  claim terminates

  // A week is refused only for its size or for a mistake, and the mistake that's named is there.
  claim if is_valid(plant, week) and is_of_real_size(plant, as_paid) { succeeds }
  claim if fails Problem(_) { not is_valid(plant, week) }
  claim if fails Problem(problem) {
    is_in_records(problem, plant, week)
      or any team in plant.teams { is_true_of_team(problem, plant, as_paid, team) }
  }

  // No week with a mistake is paid, and no minute is counted twice, even by grace.
  claim if succeeds {
    is_valid(plant, week) and is_countable(as_paid) and counts_no_minute_twice(as_paid.attendance)
  }

  // Nobody is paid for vehicles that were all built within one stoppage of the whole line.
  claim if succeeds { no_stoppage_holds_a_report_with_vehicles(week) }

  // Each team's figures follow from the records. The laws in proofs/fairness.stet are about
  // `assess`, and this carries them to the statement.
  claim if succeeds {
    result.starts == week.starts and result.teams.size == plant.teams.size
  }

  claim if succeeds {
    every at, team in plant.teams {
      result.teams[at].assessment == assess(plant, as_paid, team)
        and is_assessment_of(result.teams[at].assessment, plant, as_paid, team)
    }
  }

  // A team with own idle minutes is never paid as wholly excused.
  claim if succeeds {
    every team in result.teams { bears_its_idle_minutes(team.assessment, plant, as_paid) }
  }

  // Workers share by their minutes, the shares add up to the bonus, and none is negative.
  claim if succeeds { splits_each_bonus_fairly(result.teams, as_paid) }

  // A share shows its minutes by grace, and only minutes and ids decide the leftover centavos.
  claim if succeeds {
    orders_shares_and_shows_credits(result.teams, as_paid.attendance[week.attendance.size..])
  }

  // Each worker is listed once, and gets the sum of their shares, for each of their minutes once.
  claim if succeeds { pays_everyone_their_shares(result, week) }
  claim if succeeds {
    every worker in result.workers { is_paid_each_minute_once(worker, as_paid.attendance) }
  }

  // Each shift has one line, with its own teams, bonus and reports.
  claim if succeeds { summarizes_each_shift(result, week) }

  // The grand total is the same by team, by worker and by shift.
  claim if succeeds {
    result.total.units == result.teams.sum(team => team.assessment.pay.bonus.units)
      and result.total.units == result.workers.sum(worker => worker.total.units)
  }

  claim if succeeds and has_shifts(plant) {
    result.total.units == result.shifts.sum(shift => shift.bonus.units)
  }

  statement_of(plant, week)
}

// Here and below, `week` is as it's paid, so its attendance from `first_credit` on is by grace.
fn team_bonuses(plant: Plant, week: Week, first_credit: Size) -> List<TeamBonus> {
  proved require is_countable(week), first_credit <= week.attendance.size
  claim never panics

  // Apart from its size, the week is refused just if a team has a problem, which is then named.
  claim if succeeds {
    every team in plant.teams { can_be_assessed(plant, week, team) }
  }

  claim if fails Problem(problem) {
    any team in plant.teams {
      is_true_of_team(problem, plant, week, team) and not can_be_assessed(plant, week, team)
    }
  }

  claim if is_of_real_size(plant, week)
      and every team in plant.teams { can_be_assessed(plant, week, team) } {
    succeeds
  }

  // Each team's figures follow from the records.
  claim if succeeds {
    result.size == plant.teams.size and every at, team in plant.teams {
      result[at].assessment == assess(plant, week, team)
        and is_assessment_of(result[at].assessment, plant, week, team)
    }
  }

  // Each bonus is shared as `calculate` promises.
  claim if succeeds {
    splits_each_bonus_fairly(result, week)
      and orders_shares_and_shows_credits(result, week.attendance[first_credit..])
  }

  // The totals add up, as each share is a known worker's, and a team's shares make its bonus.
  claim if succeeds {
    every team in result {
      are_payable(team.shares, week.workers)
        and team.assessment.pay.bonus >= 0
        and team.shares.sum(share => share.amount.units) == team.assessment.pay.bonus.units
    }
  }

  // A week of a real size isn't refused for its grand total.
  claim if succeeds and is_of_real_size(plant, week) {
    result.size == plant.teams.size and every at, team in result {
      team.assessment.pay.bonus.units
        <= most_real_centavos_a_minute * minutes_attended(week.attendance, plant.teams[at].name)
    }
  }

  plant.teams.map(team => team_bonus(plant, week, team, first_credit))
}

fn team_bonus(plant: Plant, week: Week, team: Team, first_credit: Size) -> TeamBonus {
  proved require is_countable(week), first_credit <= week.attendance.size
  claim never panics
  claim terminates
  claim if succeeds and has_real_size(plant.scheme) and has_real_figures(week, team) {
    result.assessment.pay.bonus.units
      <= most_real_centavos_a_minute * minutes_attended(week.attendance, team.name)
  }

  assessment = assess(plant, week, team)
  shares = share_out(assessment.pay.bonus, week.attendance, team.name, first_credit)
  TeamBonus { assessment, shares }
}

fn grand_total(teams: [TeamBonus]) -> Pesos {
  proved require every team in teams { team.assessment.pay.bonus >= 0 }
  claim if succeeds {
    result.units == teams.sum(team => team.assessment.pay.bonus.units)
  }

  claim fails == (teams.sum(team => team.assessment.pay.bonus.units) > Int.max_value())

  var total: Pesos = 0
  for team in teams {
    total = total.checked_add(team.assessment.pay.bonus) else fail TooLarge {}
  }

  total
}

fn lists_each_sharer(workers: [WorkerPay], teams: [TeamBonus]) -> Bool {
  claim result == every team in teams {
    every share in team.shares {
      any worker in workers { worker.id == share.worker }
    }
  }

  ids = Set.of(workers.map(worker => worker.id))
  teams.all(team => team.shares.all(share => ids.has(share.worker)))
}
