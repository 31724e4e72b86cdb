// The proofs of how a company's charges depend on what the bank claims there.

part of charges

// Whether two enforcements differ only in the claim of the first creditor, which is the bank.
pub spec fn are_alike(one: Enforcement, other: Enforcement) -> Bool {
  one.lots == other.lots
    and one.first.owed.size == other.first.owed.size > 0
    and every i in 1..one.first.owed.size { one.first.owed[i] == other.first.owed[i] }
}

spec fn total_worth(pledges: [Pledge]) -> Int { pledges.sum(pledge => pledge.worth) }

// What the first charges don't take is left for the second.
proof fn rest_is_left(charges: Enforcement) {
  claim total_worth(charges.first.pledges) == fetched(charges.lots)
  claim total_worth(charges.second.pledges) == fetched(charges.lots) - charges.first.taken.sum()
  claim charges.second.taken.sum() <= total_worth(charges.second.pledges)
}

// The bank's charges are on no more than all the lots.
pub proof fn bank_holds_at_most_all(charges: Enforcement) {
  require charges.first.owed.size > 0
  claim pledged_to(0, charges.first.pledges) <= fetched(charges.lots)
  claim charges.first.taken[0] + pledged_to(0, charges.second.pledges) <= fetched(charges.lots)

  rest_is_left(charges)
}

// The other holders' first charges don't depend on the bank at all.
pub proof fn first_round_is_alike(one: Enforcement, other: Enforcement) {
  require are_alike(one, other)
  claim one.first.pledges == other.first.pledges
  claim every i in 1..one.first.owed.size { one.first.taken[i] == other.first.taken[i] }
  claim every at, lot in one.lots {
    lot.first == 0 or one.first.drawn[at] == other.first.drawn[at]
  }
}

// Once the bank claims all that it's first on, a larger claim changes only its own second charges.
pub proof fn more_changes_nothing(one: Enforcement, other: Enforcement) {
  spec held = pledged_to(0, one.first.pledges)

  require are_alike(one, other)
  require one.first.owed[0] == other.first.owed[0]
    or (one.first.owed[0] >= held and other.first.owed[0] >= held)

  claim one.first.taken == other.first.taken and one.second.pledges == other.second.pledges
  claim every i in 1..one.first.owed.size { one.second.taken[i] == other.second.taken[i] }

  first_round_is_alike(one, other)
}

spec fn pledged_to_first(count: Int, pledges: [Pledge]) -> Int {
  pledges.sum(pledge => if pledge.holder is some(holder) and holder < count {
    pledge.worth
  } else {
    0
  })
}

proof fn one_more_holder(holder: Size, pledges: [Pledge]) {
  claim pledged_to_first(holder + 1, pledges)
    == pledged_to_first(holder, pledges) + pledged_to(holder, pledges)
}

// Whether these are the same pledges, but that some in `less` are worth less.
spec fn are_worth_less(less: [Pledge], more: [Pledge]) -> Bool {
  less.size == more.size and every at, pledge in less {
    pledge.holder == more[at].holder and pledge.worth <= more[at].worth
  }
}

proof fn less_is_pledged(holder: Int, less: [Pledge], more: [Pledge]) {
  require are_worth_less(less, more)
  claim pledged_to(holder, less) <= pledged_to(holder, more)
  claim pledged_to_first(holder, more) - pledged_to_first(holder, less)
    <= total_worth(more) - total_worth(less)
}

// The holders lose no more between them than their pledges do.
proof fn loss_is_no_larger(count: Size, less: Round, more: Round) {
  require are_worth_less(less.pledges, more.pledges) and count <= less.owed.size == more.owed.size
  require every i, owed in more.owed { owed <= less.owed[i] }
  claim more.taken[..count].sum() - less.taken[..count].sum()
    <= pledged_to_first(count, more.pledges) - pledged_to_first(count, less.pledges)

  if count > 0 {
    loss_is_no_larger(count - 1, less, more)
    less_is_pledged(count - 1, less.pledges, more.pledges)
    one_more_holder(count - 1, less.pledges)
    one_more_holder(count - 1, more.pledges)
  }
}

// A claim by the bank leaves no more for any other holder, or for the ranks, than idle charges do.
pub proof fn idle_leaves_most(active: Enforcement, idle: Enforcement) {
  require are_alike(active, idle) and idle.first.owed[0] == 0
  claim charged(idle) <= charged(active)
  claim every i in 1..idle.first.owed.size {
    active.first.taken[i] + active.second.taken[i] <= idle.first.taken[i] + idle.second.taken[i]
  }

  first_round_is_alike(active, idle)
  prove every at in 0..idle.lots.size { idle.first.drawn[at] <= active.first.drawn[at] }
  (less, more) = (active.second, idle.second)
  prove every i in 1..more.owed.size { less.taken[i] <= more.taken[i] } by {
    less_is_pledged(i, less.pledges, more.pledges)
  }

  loss_is_no_larger(more.owed.size, less, more)
  rest_is_left(active)
  rest_is_left(idle)
}
