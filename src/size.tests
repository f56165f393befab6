// Tests the memory and the JSON that a long line needs. A stoppage is listed under each team that
// it stopped, so anything that's copied with it is multiplied by the number of teams.
import json
import tasks
import ./bonus { Statement, calculate }
import ./records { Defect, Plant, Station, Stoppage, Team, Week }
import ./report { explain }
import ./samples { line_stoppage, minute, sample_scheme, stint }

// Each team has one worker for one shift.
fn line_of(names: [Text]) -> (Plant, Week) {
  teams = names.map(name => Team {
    name,
    stations: [Station { name, standard_minutes: Map.of_pairs([("Sedan", 1)]) }],
  })

  week = Week {
    starts: minute(0),
    vehicles: Map.of_pairs([("Sedan", 470)]),
    workers: Map.of(names, name => (name, name)),
    attendance: names.map(name => stint(name, name, 0, 480)),
  }

  (Plant { scheme: sample_scheme(), teams, outside_causes: ["Supplier"] }, week)
}

test "stoppages that name 200 teams are paid in little memory" {
  names = List.filled_by(200, at => "Team {at}")
  (plant, quiet) = line_of(names)
  stoppage = Stoppage { ..line_stoppage("Supplier", 0, 10), stopped: Frozen.of(names) }
  week = Week { ..quiet, stoppages: List.filled(100, stoppage) }
  limits = tasks.Limits { memory: 32 << 20 }
  expect tasks.isolated(limits: limits, () => calculate(plant, week).total) == 200 * 176
}

test "memory grows with the lines that are printed, whoever the records name" {
  (team_count, record_count) = each((20, 500), (100, 100), (500, 20))
  names = List.filled_by(team_count, at => "Team {at}")
  (plant, quiet) = line_of(names)
  cause = each("Supplier", "Team 0")
  named = each(0, team_count / 2, team_count)  // Naming none stops the whole line.

  var week = quiet
  for at in 0..record_count {
    var stoppage = line_stoppage(cause, at % 60, at % 60 + 1)
    if named > 0 { stoppage.stopped = Frozen.of(copy names[..named]) }
    week.stoppages.push(stoppage)
    week.defects.push(Defect {
      caused_by: cause,
      rework_minutes: 1,
      repaired_by: names[at % team_count],
    })
  }

  // A team has about 15 lines of its own, and one for each stoppage.
  limits = tasks.Limits { memory: 2000 * team_count * (15 + record_count) }
  printed = tasks.isolated(limits: limits, () => explain(calculate(plant, week)).size)
  expect printed > 0
}

test "stoppages that name 199 teams make no more JSON than those of the whole line" {
  names = List.filled_by(200, at => "Team {at}")
  (plant, quiet) = line_of(names)
  whole_line = List.filled_by(200, at => line_stoppage("Supplier", at, at + 1))
  named = whole_line.map(stoppage => Stoppage { ..stoppage, stopped: Frozen.of(copy names[1..]) })
  expect json.encode(calculate(plant, Week { ..quiet, stoppages: named })).size
    <= json.encode(calculate(plant, Week { ..quiet, stoppages: whole_line })).size
}

// Counts the entries in all of a statement's lists.
fn entry_count(statement: Statement) -> Int {
  in_teams = statement.teams.sum(each => {
    team = each.assessment
    stoppages = team.excused_stoppages.size + team.own_stoppages.size + team.own_idle_stoppages.size
    defects = team.excused_repairs.size + team.own_defects.size
    1 + team.work.size + stoppages + defects + each.shares.size
  })

  in_teams + statement.workers.sum(worker => 1 + worker.parts.size)
}

test "the JSON grows with its entries and the records, whoever the records name" {
  (team_count, record_count) = each((20, 200), (100, 40), (400, 10))
  names = List.filled_by(team_count, at => "Team {at}")
  (plant, quiet) = line_of(names)
  causes = each<List<Text>>(["Supplier"], ["Team 0"], copy names)
  named = each(0, 1, team_count / 2, team_count)  // Naming none stops the whole line.

  var week = quiet
  for at in 0..record_count {
    cause = causes[at % causes.size]
    var stoppage = line_stoppage(cause, at % 60, at % 60 + 1)
    if named > 0 { stoppage.stopped = Frozen.of(copy names[..named]) }
    week.stoppages.push(stoppage)
    week.defects.push(Defect {
      caused_by: cause,
      rework_minutes: 1,
      repaired_by: names[(at + 1) % team_count],
    })
  }

  // With names this short, an entry takes about 120 bytes.
  statement = calculate(plant, week)
  expect json.encode(statement).size <= 150 * entry_count(statement) + json.encode(week).size

  // A stoppage's list of teams is written once if a team caused it, and otherwise not at all.
  lists = week.stoppages.count(each => each.stopped is not none and each.caused_by != "Supplier")
  expect json.encode(statement).count(`"stopped"`) == lists
}
