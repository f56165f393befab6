// Adds up each worker's shares, for payroll.
part of bonus

// What a worker gets from one team, in centavos.
spec fn share_in(shares: [Share], id: Str) -> Int {
  shares.sum(share => if share.worker == id { share.amount.units } else { 0 })
}

spec fn parts_in(shares: [Share], team: Text, id: Str) -> [TeamPart] {
  claim result.sum(part => part.amount.units) == share_in(shares, id)

  shares
    .filter(share => share.worker == id)
    .map(share => TeamPart { team, minutes: share.minutes, amount: share.amount })
}

// Says that a worker is paid the sum of their own shares, which are listed team by team.
spec fn is_paid_their_shares(worker: WorkerPay, teams: [TeamBonus]) -> Bool {
  worker.total.units == teams.sum(team => share_in(team.shares, worker.id))
    and worker.parts
      == teams.flat_map(team => parts_in(team.shares, team.assessment.team, worker.id))
    and worker.total.units == worker.parts.sum(part => part.amount.units)
}

// Says that the week's workers, and nobody else, are each listed once by name, in order of id.
spec fn lists_everyone_once(workers: [WorkerPay], names: Map<Text, Text>) -> Bool {
  has_everyone = every id, _ in names {
    any worker in workers { worker.id == id }
  }

  has_nobody_else = every worker in workers { names.get(worker.id) == worker.name }
  is_in_order = every at in 1..workers.size { workers[at - 1].id < workers[at].id }
  has_everyone and has_nobody_else and is_in_order
}

fn pay_by_worker(names: Map<Text, Text>, teams: [TeamBonus]) -> List<WorkerPay> {
  proved require every team in teams { are_payable(team.shares, names) }
  proved require teams.sum(team => team.shares.sum(share => share.amount.units)) <= Int.max_value()
  claim never panics
  claim lists_everyone_once(result, names)
  claim every worker in result { worker.total >= 0 and is_paid_their_shares(worker, teams) }
  claim result.sum(worker => worker.total.units)
    == teams.sum(team => team.shares.sum(share => share.amount.units))

  var workers = unpaid_workers(names)
  for done, team in teams {
    invariant is_roster(workers, names)
    invariant every _, worker in workers { worker.total >= 0 }
    invariant every _, worker in workers { is_paid_their_shares(worker, teams[..done]) }
    invariant total_paid(workers)
      == teams[..done].sum(each => each.shares.sum(share => share.amount.units))

    add_shares(edit workers, team.shares, team.assessment.team)
  }

  in_order_of_id(workers)
}

spec fn are_payable(shares: [Share], names: Map<Text, Text>) -> Bool {
  every share in shares { share.amount >= 0 and names.has(share.worker) }
}

spec fn is_roster(workers: Map<Text, WorkerPay>, names: Map<Text, Text>) -> Bool {
  (every id, _ in names { workers.has(id) })
    and every id, worker in workers { worker.id == id and names.get(id) == worker.name }
}

spec fn total_paid(workers: Map<Text, WorkerPay>) -> Int {
  workers.values().sum(worker => worker.total.units)
}

fn unpaid_workers(names: Map<Text, Text>) -> Map<Text, WorkerPay> {
  claim is_roster(result, names)
  claim every _, worker in result { worker.parts.is_empty() and worker.total == 0 }
  claim total_paid(result) == 0

  var workers = Map<Text, WorkerPay>()
  for id, name in names { workers[id] = WorkerPay { id, name } }
  workers
}

fn add_shares(edit workers: Map<Text, WorkerPay>, shares: [Share], team: Text) {
  proved require every share in shares { share.amount >= 0 and workers.has(share.worker) }
  proved require every _, worker in workers { worker.total >= 0 }
  proved require total_paid(workers) + shares.sum(share => share.amount.units) <= Int.max_value()
  claim never panics
  claim every id: Text { workers.has(id) == (old workers).has(id) }
  claim every id, before in old workers { gains(before, workers[id], shares, team, id) }
  claim total_paid(workers) == total_paid(old workers) + shares.sum(share => share.amount.units)

  for done, share in shares {
    invariant every _, each in workers { each.total >= 0 }
    invariant every id: Text { workers.has(id) == (old workers).has(id) }
    invariant every id, before in old workers {
      gains(before, workers[id], shares[..done], team, id)
    }

    invariant total_paid(workers)
      == total_paid(old workers) + shares[..done].sum(each => each.amount.units)

    edit worker = workers.get(share.worker) else panic("an unknown worker was refused earlier")
    worker.parts.push(TeamPart { team, minutes: share.minutes, amount: share.amount })
    worker.total += share.amount
  }
}

spec fn gains(before: WorkerPay, after: WorkerPay, shares: [Share], team: Text, id: Str) -> Bool {
  after.id == before.id
    and after.name == before.name
    and after.parts == before.parts + parts_in(shares, team, id)
    and after.total.units == before.total.units + share_in(shares, id)
}

fn in_order_of_id(workers: Map<Text, WorkerPay>) -> List<WorkerPay> {
  proved require every id, worker in workers { worker.id == id }
  claim every id, _ in workers {
    any worker in result { worker.id == id }
  }

  claim every worker in result { workers.get(worker.id) == worker }
  claim every at in 1..result.size { result[at - 1].id < result[at].id }
  claim result.sum(worker => worker.total.units) == total_paid(workers)

  workers.values().sorted_by(worker => worker.id[..])
}
