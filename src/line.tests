// Whole weeks on a line whose standard pace is a vehicle a minute. Teams A and B have six workers
// each, who attend from 06:00 to 14:00, Monday to Friday.
import ./bonus { calculate }
import ./records { Plant, Station, Stoppage, Team, Week }
import ./samples { line_stoppage, minute, sample_scheme, stint }
import ./teams { Assessment }

// When each day's shift begins, in minutes from Monday at 06:00.
const day = 24 * 60
const monday = 0
const tuesday = day
const wednesday = 2 * day
const friday = 4 * day
const shift = 480

fn line_plant() -> Plant {
  teams = ["A", "B"].map(name => Team {
    name,
    stations: [Station { name, standard_minutes: Map.of_pairs([("Sedan", 6)]) }],
  })

  Plant { scheme: sample_scheme(), teams, outside_causes: ["Supplier"] }
}

fn line_week(vehicles: Int, take stoppages: List<Stoppage>) -> Week {
  var week = Week {
    starts: minute(monday),
    vehicles: Map.of_pairs([("Sedan", vehicles)]),
    workers: Map(),
    attendance: [],
    stoppages,
  }

  for team in ["A", "B"] {
    for number in 1..=6 {
      id = "{team}{number}"
      week.workers[id] = "Worker {id}"
      for from in monday..=friday by day {
        week.attendance.push(stint(id, team, from, from + shift))
      }
    }
  }

  week
}

fn assess_both(week: Week) -> (Assessment, Assessment) {
  teams = calculate(line_plant(), week).teams
  (teams[0].assessment, teams[1].assessment)
}

fn pace_and_bonus(team: Assessment) -> Text {
  efficiency = team.pay.efficiency else return "no pace, {team.pay.bonus}"
  "{efficiency.pace}%, {team.pay.bonus}"
}

fn four_hours_by_a() -> Stoppage { line_stoppage("A", tuesday, tuesday + 240) }
fn all_day(caused_by: Str, from: Int) -> Stoppage { line_stoppage(caused_by, from, from + shift) }

test "a team bears its own stoppage" {
  (a, b) = assess_both(line_week(2160, [four_hours_by_a()]))
  expect pace_and_bonus(a) == "90.00%, 2640.00"
  expect b.pay.bonus == 5280
}

test "another team's stoppage doesn't make a team's own cost more" {
  (a, b) = assess_both(line_week(1680, [four_hours_by_a(), all_day("B", monday)]))
  expect pace_and_bonus(a) == "90.00%, 2640.00"
  expect pace_and_bonus(b) == "80.00%, 0.00"
}

test "a supplier's stoppages don't make a team's own cost more" {
  (a, b) = assess_both(line_week(1200, [
    four_hours_by_a(),
    all_day("Supplier", monday),
    all_day("Supplier", wednesday),
  ]))
  expect pace_and_bonus(a) == "90.00%, 2640.00"
  expect b.pay.bonus == 5280
}
