// Each law compares a team's bonus in two weeks. Every week that `calculate` accepts is countable.
part of teams

// The weeks may differ in any way in their vehicles, and in other people's stoppages and defects.
pub proof fn vehicles_lost_to_others_cost_nothing(
  plant: Plant,
  team: Team,
  usual: Week,
  disrupted: Week,
) {
  require is_countable(usual), is_countable(disrupted)
  claim if assess(plant, usual, team) returns before {
    if assess(plant, disrupted, team) returns after {
      if works_as_well(after.tally, before.tally) { after.pay.bonus >= before.pay.bonus }
    }
  }

  if assess(plant, usual, team) returns before {
    if assess(plant, disrupted, team) returns after {
      if works_as_well(after.tally, before.tally) {
        keeping_pace_keeps_the_bonus(plant.scheme, after.tally, after.pay, before.tally, before.pay)
      }
    }
  }
}

spec fn works_as_well(after: Tally, before: Tally) -> Bool {
  before.running_minutes > 0
    and after.running_minutes > 0
    and runs_as_fast(after, before)
    and after.attended_minutes == before.attended_minutes
    and own_lost_minutes(after) <= own_lost_minutes(before)
    and after.rework_minutes <= before.rework_minutes
    and after.defects <= before.defects
}

spec fn runs_as_fast(tally: Tally, other: Tally) -> Bool {
  tally.earned_minutes.units * other.running_minutes
    >= other.earned_minutes.units * tally.running_minutes
}

spec fn has_none_excused(tally: Tally) -> Bool { tally.available_minutes == tally.attended_minutes }

pub proof fn stoppage_elsewhere_costs_nothing(
  plant: Plant,
  team: Team,
  without: Week,
  with_it: Week,
  at: Size,
) {
  require is_countable(without), is_countable(with_it)
  require adds_stoppage(without, with_it, at), with_it.stoppages[at].caused_by != team.name
  require has_same_vehicles(without, with_it)
  claim if assess(plant, without, team) returns before {
    if assess(plant, with_it, team) returns after { after.pay.bonus >= before.pay.bonus }
  }

  if assess(plant, without, team) returns before {
    if assess(plant, with_it, team) returns after {
      stoppage_elsewhere_keeps_the_bonus(plant, team, without, before, with_it, after, at)
    }
  }
}

pub proof fn stoppage_elsewhere_keeps_the_bonus(
  plant: Plant,
  team: Team,
  without: Week,
  before: Assessment,
  with_it: Week,
  after: Assessment,
  at: Size,
) {
  require is_assessment_of(before, plant, without, team),
    is_assessment_of(after, plant, with_it, team)
  require adds_stoppage(without, with_it, at), with_it.stoppages[at].caused_by != team.name
  require has_same_vehicles(without, with_it)
  claim after.pay.bonus >= before.pay.bonus

  // The stoppage can only excuse more minutes, some of which may have been own idle ones.
  prove excused_stoppage_minutes(plant, with_it, team.name)
    >= excused_stoppage_minutes(plant, without, team.name)
  prove own_idle_minutes(plant, with_it, team.name) <= own_idle_minutes(plant, without, team.name)

  one_more_stoppage(plant, without, with_it, at, team.name)

  keeping_pace_keeps_the_bonus(plant.scheme, after.tally, after.pay, before.tally, before.pay)
}

pub proof fn defect_elsewhere_costs_nothing(
  plant: Plant,
  team: Team,
  without: Week,
  with_it: Week,
  at: Size,
) {
  require is_countable(without), is_countable(with_it)
  require adds_defect(without, with_it, at), with_it.defects[at].caused_by != team.name
  require has_same_vehicles(without, with_it)
  claim if assess(plant, without, team) returns before {
    if assess(plant, with_it, team) returns after { after.pay.bonus >= before.pay.bonus }
  }

  if assess(plant, without, team) returns before {
    if assess(plant, with_it, team) returns after {
      defect_elsewhere_keeps_the_bonus(plant, team, without, before, with_it, after, at)
    }
  }
}

pub proof fn defect_elsewhere_keeps_the_bonus(
  plant: Plant,
  team: Team,
  without: Week,
  before: Assessment,
  with_it: Week,
  after: Assessment,
  at: Size,
) {
  require is_assessment_of(before, plant, without, team),
    is_assessment_of(after, plant, with_it, team)
  require adds_defect(without, with_it, at), with_it.defects[at].caused_by != team.name
  require has_same_vehicles(without, with_it)
  claim after.pay.bonus >= before.pay.bonus

  keeping_pace_keeps_the_bonus(plant.scheme, after.tally, after.pay, before.tally, before.pay)
}

// This holds at the same running pace, or if the team no longer runs. With no minutes excused, it
// also holds for the same vehicles.
pub proof fn own_stoppage_gains_nothing(
  plant: Plant,
  team: Team,
  without: Week,
  with_it: Week,
  at: Size,
) {
  require is_countable(without), is_countable(with_it)
  require adds_stoppage(without, with_it, at), with_it.stoppages[at].caused_by == team.name
  claim if assess(plant, without, team) returns before {
    if assess(plant, with_it, team) returns after {
      if runs_as_fast(before.tally, after.tally) or after.tally.running_minutes <= 0 {
        after.pay.bonus <= before.pay.bonus
      }
    }
  }

  claim if assess(plant, without, team) returns before {
    if assess(plant, with_it, team) returns after {
      if has_same_vehicles(without, with_it)
          and (has_none_excused(before.tally) or has_none_excused(after.tally)) {
        after.pay.bonus <= before.pay.bonus
      }
    }
  }

  if assess(plant, without, team) returns before {
    if assess(plant, with_it, team) returns after {
      // Minutes that another team's stoppage excused may become own idle ones.
      prove excused_stoppage_minutes(plant, with_it, team.name)
        <= excused_stoppage_minutes(plant, without, team.name)
      one_more_stoppage(plant, without, with_it, at, team.name)
      prove after.tally.available_minutes >= before.tally.available_minutes
      prove after.tally.running_minutes <= before.tally.running_minutes
      prove if has_same_vehicles(without, with_it) {
        after.tally.earned_minutes == before.tally.earned_minutes
      }

      prove before.tally.earned_minutes.units * after.tally.available_minutes
        >= before.tally.earned_minutes.units * before.tally.available_minutes
      prove own_idle_minutes(plant, with_it, team.name)
        >= own_idle_minutes(plant, without, team.name)
      if is_no_worse(before.tally, after.tally) {
        keeping_pace_keeps_the_bonus(plant.scheme, before.tally, before.pay, after.tally, after.pay)
      }
    }
  }
}

// This holds at the same running pace, or if the team no longer runs. It also holds for the same
// vehicles, unless the team repaired the defect itself in a week with excused minutes.
pub proof fn own_defect_gains_nothing(
  plant: Plant,
  team: Team,
  without: Week,
  with_it: Week,
  at: Size,
) {
  require is_countable(without), is_countable(with_it)
  require adds_defect(without, with_it, at), with_it.defects[at].caused_by == team.name
  claim if assess(plant, without, team) returns before {
    if assess(plant, with_it, team) returns after {
      if runs_as_fast(before.tally, after.tally) or after.tally.running_minutes <= 0 {
        after.pay.bonus <= before.pay.bonus
      }
    }
  }

  claim if assess(plant, without, team) returns before {
    if assess(plant, with_it, team) returns after {
      if has_same_vehicles(without, with_it)
          and (with_it.defects[at].repaired_by != team.name or has_none_excused(before.tally)) {
        after.pay.bonus <= before.pay.bonus
      }
    }
  }

  if assess(plant, without, team) returns before {
    if assess(plant, with_it, team) returns after {
      if is_no_worse(before.tally, after.tally) {
        keeping_pace_keeps_the_bonus(plant.scheme, before.tally, before.pay, after.tally, after.pay)
      }
    }
  }
}

// Here and below, the vehicles and the shift reports may differ too.
pub spec fn adds_stoppage(without: Week, with_it: Week, at: Int) -> Bool {
  0 <= at < with_it.stoppages.size
    and without.stoppages == with_it.stoppages.without(at)
    and identical(without, Week {
      ..with_it,
      stoppages: without.stoppages,
      vehicles: without.vehicles,
      shift_reports: without.shift_reports,
    })
}

pub spec fn adds_defect(without: Week, with_it: Week, at: Int) -> Bool {
  0 <= at < with_it.defects.size
    and without.defects == with_it.defects.without(at)
    and identical(without, Week {
      ..with_it,
      defects: without.defects,
      vehicles: without.vehicles,
      shift_reports: without.shift_reports,
    })
}
