// Shows that the same minutes get the same shares of a bonus, however they're divided into stints.
part of shares

// They may differ in how many of their minutes were credited.
pub spec fn are_same_shares(shares: [Share], others: [Share]) -> Bool {
  shares.size == others.size and every at, share in shares {
    share.worker == others[at].worker
      and share.minutes == others[at].minutes
      and share.amount == others[at].amount
  }
}

pub proof fn same_minutes_share_the_same(
  bonus: Pesos,
  team: Text,
  attendance: [Stint],
  shares: [Share],
  other: [Stint],
  others: [Share],
) {
  require is_fair_split(shares, bonus, attendance, team), is_split_in_order(shares, bonus)
  require is_fair_split(others, bonus, other, team), is_split_in_order(others, bonus)
  require every worker: Text {
    minutes_worked(attendance, team, worker) == minutes_worked(other, team, worker)
  }

  claim are_same_shares(shares, others)

  sharers_have_minutes(shares, bonus, attendance, team)
  sharers_have_minutes(others, bonus, other, team)
  same_members_sorted(
    shares.map(share => share.worker),
    others.map(share => share.worker),
    (a, b) => a < b,
  )
  prove shares.map(share => Int(share.minutes)) == others.map(share => Int(share.minutes))
}

proof fn sharers_have_minutes(shares: [Share], bonus: Pesos, attendance: [Stint], team: Text) {
  require is_fair_split(shares, bonus, attendance, team)
  claim every worker: Text {
    shares.map(share => share.worker).has(worker) == (minutes_worked(attendance, team, worker) > 0)
  }
}
