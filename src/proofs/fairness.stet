// Each law compares a team's bonus in two weeks whose records differ by one stoppage or one defect.
part of teams

pub proof fn stoppage_elsewhere_costs_nothing(
  scheme: Scheme,
  team: Team,
  without: Week,
  with_it: Week,
  at: Size,
) {
  require adds_stoppage(without, with_it, at), with_it.stoppages[at].caused_by != team.name
  claim if assess(scheme, without, team) returns before {
    if assess(scheme, with_it, team) returns after { after.pay.bonus >= before.pay.bonus }
  }

  if assess(scheme, without, team) returns before {
    if assess(scheme, with_it, team) returns after {
      prove stopped_minutes(with_it, team.name) >= stopped_minutes(without, team.name)
      keeping_pace_keeps_the_bonus(scheme, after.tally, after.pay, before.tally, before.pay)
    }
  }
}

pub proof fn defect_elsewhere_costs_nothing(
  scheme: Scheme,
  team: Team,
  without: Week,
  with_it: Week,
  at: Size,
) {
  require adds_defect(without, with_it, at), with_it.defects[at].caused_by != team.name
  claim if assess(scheme, without, team) returns before {
    if assess(scheme, with_it, team) returns after { after.pay.bonus >= before.pay.bonus }
  }

  if assess(scheme, without, team) returns before {
    if assess(scheme, with_it, team) returns after {
      keeping_pace_keeps_the_bonus(scheme, after.tally, after.pay, before.tally, before.pay)
    }
  }
}

pub proof fn own_stoppage_gains_nothing(
  scheme: Scheme,
  team: Team,
  without: Week,
  with_it: Week,
  at: Size,
) {
  require adds_stoppage(without, with_it, at), with_it.stoppages[at].caused_by == team.name
  claim if assess(scheme, without, team) returns before {
    if assess(scheme, with_it, team) returns after { after.pay.bonus <= before.pay.bonus }
  }

  if assess(scheme, without, team) returns before {
    if assess(scheme, with_it, team) returns after {
      prove stopped_minutes(with_it, team.name) == stopped_minutes(without, team.name)
      keeping_pace_keeps_the_bonus(scheme, before.tally, before.pay, after.tally, after.pay)
    }
  }
}

pub proof fn own_defect_gains_nothing(
  scheme: Scheme,
  team: Team,
  without: Week,
  with_it: Week,
  at: Size,
) {
  require adds_defect(without, with_it, at), with_it.defects[at].caused_by == team.name
  claim if assess(scheme, without, team) returns before {
    if assess(scheme, with_it, team) returns after { after.pay.bonus <= before.pay.bonus }
  }

  if assess(scheme, without, team) returns before {
    if assess(scheme, with_it, team) returns after {
      keeping_pace_keeps_the_bonus(scheme, before.tally, before.pay, after.tally, after.pay)
    }
  }
}

spec fn adds_stoppage(without: Week, with_it: Week, at: Int) -> Bool {
  0 <= at < with_it.stoppages.size
    and without.stoppages == with_it.stoppages.without(at)
    and identical(without, Week { ..with_it, stoppages: without.stoppages })
}

spec fn adds_defect(without: Week, with_it: Week, at: Int) -> Bool {
  0 <= at < with_it.defects.size
    and without.defects == with_it.defects.without(at)
    and identical(without, Week { ..with_it, defects: without.defects })
}
