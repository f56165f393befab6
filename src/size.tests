// Tests the memory that a long line needs. A stoppage is listed under each team that it stopped, so
// anything that's copied with it is multiplied by the number of teams.
import tasks
import ./bonus { calculate }
import ./records { Plant, Station, Stoppage, Team, Week }
import ./samples { line_stoppage, minute, sample_scheme, stint }

// Each team has one worker for one shift.
fn line_of(names: [Text]) -> (Plant, Week) {
  teams = names.map(name => Team {
    name,
    stations: [Station { name, standard_minutes: Map.of_pairs([("Sedan", 1)]) }],
  })

  week = Week {
    starts: minute(0),
    vehicles: Map.of_pairs([("Sedan", 470)]),
    workers: Map.of(names, name => (name, name)),
    attendance: names.map(name => stint(name, name, 0, 480)),
  }

  (Plant { scheme: sample_scheme(), teams, outside_causes: ["Supplier"] }, week)
}

test "stoppages that name 200 teams are paid in little memory" {
  names = List.filled_by(200, at => "Team {at}")
  (plant, quiet) = line_of(names)
  stoppage = Stoppage { ..line_stoppage("Supplier", 0, 10), stopped: names }
  week = Week { ..quiet, stoppages: List.filled(100, stoppage) }
  limits = tasks.Limits { memory: 32 << 20 }
  expect tasks.isolated(limits: limits, () => calculate(plant, week).total) == 200 * 176
}
