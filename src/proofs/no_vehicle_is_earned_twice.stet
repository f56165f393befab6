// Shows that no vehicle is earned twice at one station.
part of bonus

// Over all the teams that list a station, the statement's lines have no more of a model than the
// week built.
pub proof fn no_vehicle_is_earned_twice(plant: Plant, week: Week, station: Text, model: Text) {
  claim if calculate(plant, week) returns statement {
    earned_at(station, model, plant.teams, statement.teams) <= count_in(week.vehicles, model)
  }

  if calculate(plant, week) returns statement {
    prove every at, team in plant.teams {
      count_in_lines(statement.teams[at].assessment.work, model)
        == count_earned_on(week, team.shift, model)
    } by {
      lines_have_the_count(statement.teams[at].assessment.work, team, week, model)
    }

    lines_add_up_by_listing(plant.teams, statement.teams, week, station, model)
    listings_earn_each_vehicle_once(listings_of(plant.teams), week, station, model)
  }
}

spec fn earned_at(station: Text, model: Text, teams: [Team], paid: [TeamBonus]) -> Int {
  require paid.size == teams.size

  range_list(0, teams.size)
    .sum(at => times_listed(teams[at], station) * count_in_lines(paid[at].assessment.work, model))
}

spec fn times_listed(team: Team, station: Text) -> Int {
  team.stations.count(each => each.name == station)
}

spec fn count_in_lines(work: [ModelWork], model: Text) -> Int {
  work.sum(line => if line.model == model { line.vehicles } else { 0 })
}

spec fn earned_by(listing: Listing, week: Week, station: Text, model: Text) -> Int {
  if listing.station.name == station { count_earned_on(week, listing.shift, model) } else { 0 }
}

proof fn lines_have_the_count(work: [ModelWork], team: Team, week: Week, model: Text) {
  require itemizes_work(work, team, week), reports_fit_the_week(week)
  claim count_in_lines(work, model) == count_earned_on(week, team.shift, model)

  built = week.vehicles.keys().filter(each => count_earned_on(week, team.shift, each) > 0)
  prove count_in_lines(work, model)
    == built.sum(each => if each == model { count_earned_on(week, team.shift, model) } else { 0 })
}

proof fn lines_add_up_by_listing(
  teams: [Team],
  paid: [TeamBonus],
  week: Week,
  station: Text,
  model: Text,
) {
  require paid.size == teams.size
  require every at, team in teams {
    count_in_lines(paid[at].assessment.work, model) == count_earned_on(week, team.shift, model)
  }

  claim earned_at(station, model, teams, paid)
    == listings_of(teams).sum(listing => earned_by(listing, week, station, model))

  teams_add_up_by_listing(teams, week, station, model)
}

proof fn teams_add_up_by_listing(teams: [Team], week: Week, station: Text, model: Text) {
  claim teams.sum(team => times_listed(team, station) * count_earned_on(week, team.shift, model))
    == listings_of(teams).sum(listing => earned_by(listing, week, station, model))

  if teams.last() is some(team) {
    earlier = teams[..teams.size - 1]
    teams_add_up_by_listing(earlier, week, station, model)
    count = count_earned_on(week, team.shift, model)
    sum_scaled(
      team.stations,
      count,
      each => if each.name == station { 1 } else { 0 },
      each => if each.name == station { count } else { 0 },
    )
  }
}

// A team with no shift has the station to itself. Otherwise each report counts for at most one
// listing, since no two have the same shift.
proof fn listings_earn_each_vehicle_once(
  listings: [Listing],
  week: Week,
  station: Text,
  model: Text,
) {
  require shares_only_across_shifts(listings), reports_fit_the_week(week)
  claim listings.sum(listing => earned_by(listing, week, station, model))
    <= count_in(week.vehicles, model)

  if not listings.any(each => each.station.name == station and each.shift is none) {
    prove every report in week.shift_reports {
      listings.sum(listing => earned_from(report, listing, station, model))
        <= count_in(report.vehicles, model)
    }

    sum_by_rows_or_columns(
      listings,
      week.shift_reports,
      (listing, report) => earned_from(report, listing, station, model),
      listing => earned_by(listing, week, station, model),
      report => listings.sum(listing => earned_from(report, listing, station, model)),
    )
  }
}

spec fn counts_for(report: ShiftReport, listing: Listing, station: Text) -> Bool {
  listing.station.name == station and listing.shift == report.shift
}

spec fn earned_from(report: ShiftReport, listing: Listing, station: Text, model: Text) -> Int {
  if counts_for(report, listing, station) { count_in(report.vehicles, model) } else { 0 }
}
