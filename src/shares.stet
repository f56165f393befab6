// Divides a team's bonus among its workers.
import json { Json }
import ./records { Stint }
import ./scheme { Pesos }

part proofs/same_minutes_share_the_same

pub data Share is Json {
  worker: Text,
  minutes: Size,
  grace_minutes: Size? = none,  // how many of those were credited by grace, if any
  amount: Pesos,
}

pub spec fn minutes_worked(attendance: [Stint], team: Str, worker: Str) -> Int {
  attendance.sum(stint => if stint.team == team and stint.worker == worker {
    stint.to.minute - stint.from.minute
  } else {
    0
  })
}

pub spec fn minutes_attended(attendance: [Stint], team: Str) -> Int {
  attendance.sum(stint => if stint.team == team { stint.to.minute - stint.from.minute } else { 0 })
}

// Says that the shares add up to the bonus, and that each worker in the team has just one, which is
// less than a centavo from their exact part by minutes.
pub spec fn is_fair_split(shares: [Share], bonus: Pesos, attendance: [Stint], team: Str) -> Bool {
  attended = minutes_attended(attendance, team)
  is_exact = shares.sum(share => share.amount.units) == bonus.units
  is_by_minutes = every share in shares {
    share.amount >= 0
      and share.minutes == minutes_worked(attendance, team, share.worker)
      and -attended < share.amount.units * attended - bonus.units * share.minutes < attended
  }

  has_nobody_else = every share in shares {
    any stint in attendance { stint.team == team and stint.worker == share.worker }
  }

  has_everyone = every stint in attendance {
    stint.team != team or any share in shares { share.worker == stint.worker }
  }

  has_nobody_twice = every later in 0..shares.size {
    every earlier in 0..later { shares[earlier].worker != shares[later].worker }
  }

  is_exact and is_by_minutes and has_everyone and has_nobody_else and has_nobody_twice
}

// Says that each share gives the minutes credited to its worker in this team, if there are any.
pub spec fn shows_credits(shares: [Share], credits: [Stint], team: Str) -> Bool {
  opaque

  every share in shares {
    credited = minutes_worked(credits, team, share.worker)
    if share.grace_minutes is some(shown) { shown == credited and shown > 0 } else { credited == 0 }
  }
}

// Says that the shares are in order of id, and that only their minutes decide who gets a leftover
// centavo.
pub spec fn is_split_in_order(shares: [Share], bonus: Pesos) -> Bool {
  opaque

  shares.map(share => share.worker).strictly_sorted((a, b) => a < b)
    and (shares.size == 0
      or bonus.split_by_weights(shares.map(share => Int(share.minutes)))
        == shares.map(share => share.amount))
}

// Returns the shares in order of worker id. That order also breaks a tie for a leftover centavo, so
// the order of the attendance records changes nothing. The attendance from `first_credit` on was
// credited by grace.
internal fn share_out(
  bonus: Pesos,
  attendance: [Stint],
  team: Str,
  first_credit: Size,
) -> List<Share> {
  proved require bonus >= 0, bonus == 0 or minutes_attended(attendance, team) > 0
  proved require minutes_attended(attendance, team) <= Size.largest()
  proved require first_credit <= attendance.size
  claim never panics
  claim is_fair_split(result, bonus, attendance, team)
  claim shows_credits(result, attendance[first_credit..], team)
  claim is_split_in_order(result, bonus)

  workers = minutes_by_worker(attendance, team).entry_list().sorted_by(entry => entry.key[..])
  if workers.is_empty() { return [] }
  amounts = bonus.split_by_weights(workers.map(entry => Int(entry.value)))
    else panic("each stint lasts at least a minute")
  credited = minutes_by_worker(attendance[first_credit..], team)
  List.filled_by(workers.size, at => Share {
    worker: workers[at].key,
    minutes: workers[at].value,
    grace_minutes: credited.get(workers[at].key),
    amount: amounts[at],
  })
}

fn minutes_by_worker(attendance: [Stint], team: Str) -> Map<Text, Size> {
  proved require minutes_attended(attendance, team) <= Size.largest()
  claim never panics
  claim every _, minutes in result { minutes > 0 }
  claim result.values().sum() == minutes_attended(attendance, team)
  claim every worker: Text {
    (result.get(worker) else 0) == minutes_worked(attendance, team, worker)
  }

  claim every stint in attendance { stint.team != team or result.has(stint.worker) }
  claim every worker, _ in result {
    any stint in attendance { stint.team == team and stint.worker == worker }
  }

  var minutes = Map<Text, Size>()
  for stint in attendance {
    if stint.team == team { minutes.get_or_insert(stint.worker, 0) += stint.minutes() }
  }

  minutes
}
