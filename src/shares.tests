import ./samples { stint }

// None of the attendance is by grace.
fn shares_of(bonus: Pesos, attendance: [Stint], team: Str) -> List<Share> {
  share_out(bonus, attendance, team, first_credit: attendance.size)
}

test "a worker shares by their minutes in this team alone" {
  attendance = [
    stint("1", "Trim", 0, 480),
    stint("2", "Trim", 0, 60),
    stint("2", "Chassis", 60, 420),
    stint("2", "Trim", 420, 480),
  ]
  expect shares_of(100, attendance, "Trim") == [
    Share { worker: "1", minutes: 480, amount: 80 },
    Share { worker: "2", minutes: 120, amount: 20 },
  ]
  expect shares_of(100, attendance, "Chassis") == [Share { worker: "2", minutes: 360, amount: 100 }]
  expect shares_of(0, attendance, "Paint") == []
}

test "a leftover centavo goes to the share that was rounded down the most" {
  attendance = [stint("1", "Trim", 0, 1), stint("2", "Trim", 0, 2)]
  expect shares_of(1, attendance, "Trim").map(share => share.amount) == [0.33, 0.67]
}

test "a tie goes to the first id, whatever the order of the records" {
  var attendance = [stint("2", "Trim", 0, 5), stint("1", "Trim", 0, 5), stint("3", "Trim", 0, 5)]
  attendance.swap(0, each(0..3))
  expect shares_of(1, attendance, "Trim").map(share => "{share.worker} {share.amount}")
    == ["1 0.34", "2 0.33", "3 0.33"]
}

test "leftover centavos fall anew with each bonus, so a share can drop by one as the bonus rises" {
  attendance = [stint("1", "Trim", 0, 360), stint("2", "Trim", 0, 360), stint("3", "Trim", 0, 120)]
  expect shares_of(0.10, attendance, "Trim").map(share => share.amount) == [0.04, 0.04, 0.02]
  expect shares_of(0.11, attendance, "Trim").map(share => share.amount) == [0.05, 0.05, 0.01]
}
