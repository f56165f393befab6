// Each worker's total, from all the teams that they worked in.
import ./bonus { TeamPart, calculate }
import ./records { Week }
import ./samples { bonuses, sample_plant, sample_week, stays_on_in, stint, two_shift_plant }

test "a worker who moved is paid from both teams, and one who was absent from neither" {
  var week = sample_week()
  week.workers["0"] = "Diego"
  week.attendance[1] = stint("2", "Trim", 0, 360)
  week.attendance.push(stint("2", "Chassis", 360, 480))
  week.vehicles["Sedan"] = 80
  statement = calculate(sample_plant(), week)

  // Trim earns 1,120 minutes in 840, for the top rate. Chassis earns 540 in 600, for 10 pesos.
  expect statement.teams.map(team => team.assessment.pay.bonus) == [462, 110]
  expect statement.total == 572
  expect statement.workers.map(worker => "{worker.name} {worker.total}")
    == ["Diego 0.00", "Ana 264.00", "Beto 220.00", "Carmen 88.00"]
  expect statement.workers[2].parts == [
    TeamPart { team: "Trim", minutes: 360, amount: 198 },
    TeamPart { team: "Chassis", minutes: 120, amount: 22 },
  ]
}

test "ids are ordered as text, and two workers may have the same name" {
  week = Week {
    ..sample_week(),
    workers: Map.of_pairs([("9", "Ana"), ("10", "Ana")]),
    attendance: [stint("9", "Trim", 0, 480), stint("10", "Chassis", 0, 480)],
  }

  expect calculate(sample_plant(), week).workers.map(worker => "{worker.id} {worker.total}")
    == ["10 176.00", "9 264.00"]
}

test "a worker who stays on with the next crew has one total" {
  statement = calculate(two_shift_plant(), stays_on_in("A2"))
  expect bonuses(statement) == [5280, 5280, 5103.05, 5280]
  expect statement.workers[0].total == 922.17
  expect statement.workers[0].parts.map(part => "{part.amount} from {part.team}")
    == ["880.00 from A1", "42.17 from A2"]
}
