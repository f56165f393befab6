// Shows that one more stoppage never lowers a team's excused and own idle minutes taken together,
// and that another team's leaves the own idle ones alone. The laws about bonuses build on this.
part of stoppages

pub proof fn one_more_stoppage(plant: Plant, without: Week, with_it: Week, at: Size, team: Text) {
  require at < with_it.stoppages.size and without.stoppages == with_it.stoppages.without(at)
  require without.starts == with_it.starts, without.attendance == with_it.attendance
  claim excused_stoppage_minutes(plant, with_it, team) + own_idle_minutes(plant, with_it, team)
    >= excused_stoppage_minutes(plant, without, team) + own_idle_minutes(plant, without, team)
  claim if with_it.stoppages[at].caused_by != team
      and not plant.outside_causes.has(with_it.stoppages[at].caused_by) {
    own_idle_minutes(plant, with_it, team) == own_idle_minutes(plant, without, team)
  }
}
