// The proofs of how the money that rises depends on what the bank takes on the way.

part of flows

pub spec fn surplus_if(at: Int, to_bank: [Int], estates: [Estate]) -> Int {
  if 0 <= at < estates.size and at < to_bank.size {
    max(pot_if(at, to_bank, estates) - owed_by(estates[at]) - to_bank[at], 0)
  } else {
    0
  }
}

// Whether `more` takes at least as much as `less` from every company.
pub spec fn takes_more(more: [Int], less: [Int], estates: [Estate]) -> Bool {
  less.size == estates.size == more.size and every i in 0..estates.size { less[i] <= more[i] }
}

// The more that the bank takes, the less rises.
proof fn less_rises(owner: Int, from: Int, more: [Int], less: [Int], estates: [Estate]) {
  require takes_more(more, less, estates)
  claim passed(owner, from, more, estates) <= passed(owner, from, less, estates)

  if 0 <= from < estates.size {
    less_rises(owner, from + 1, more, less, estates)
    less_rises(from, from + 1, more, less, estates)
  }
}

pub proof fn pots_fall(more: [Int], less: [Int], estates: [Estate]) {
  require takes_more(more, less, estates)
  claim every at in 0..estates.size { pot_if(at, more, estates) <= pot_if(at, less, estates) }

  prove every at in 0..estates.size { pot_if(at, more, estates) <= pot_if(at, less, estates) } by {
    less_rises(at, at + 1, more, less, estates)
  }
}

// All that the companies from `from` on pass to those before them.
spec fn crossing(from: Int, to_bank: [Int], estates: [Estate]) -> Int {
  range_list(0, from).sum(owner => passed(owner, from, to_bank, estates))
}

proof fn one_more_crosses(from: Int, to_bank: [Int], estates: [Estate]) {
  require is_tree(estates) and to_bank.size == estates.size and 1 <= from < estates.size
  claim crossing(from, to_bank, estates)
    == crossing(from + 1, to_bank, estates)
      - passed(from, from + 1, to_bank, estates)
      + surplus_if(from, to_bank, estates)

  sum_differs_at(
    range_list(0, from),
    estates[from].owner else 0,
    owner => passed(owner, from, to_bank, estates),
    owner => passed(owner, from + 1, to_bank, estates),
  )
}

// What a company pays to its creditors, the bank included.
spec fn spent(at: Int, to_bank: [Int], estates: [Estate]) -> Int {
  pot_if(at, to_bank, estates) - surplus_if(at, to_bank, estates)
}

// What stops rising has been spent on the way. `extra` is at least how much more each spends.
proof fn loss_was_spent(from: Int, extra: [Int], more: [Int], less: [Int], estates: [Estate]) {
  require is_tree(estates) and 1 <= from <= estates.size
  require extra.size == estates.size and more.size == estates.size and less.size == estates.size
  require every at in 0..estates.size {
    spent(at, more, estates) - spent(at, less, estates) <= extra[at]
  }

  claim crossing(from, less, estates) - crossing(from, more, estates) <= extra[from..].sum()

  if from < estates.size {
    loss_was_spent(from + 1, extra, more, less, estates)

    // The same step is taken on both sides.
    one_more_crosses(from, more, estates)
    one_more_crosses(from, less, estates)
  }
}

// So no company loses more than the bank gains.
pub proof fn pot_falls_no_faster(at: Int, more: [Int], less: [Int], estates: [Estate]) {
  require is_tree(estates) and takes_more(more, less, estates) and 0 <= at < estates.size
  claim 0 <= pot_if(at, less, estates) - pot_if(at, more, estates) <= more.sum() - less.sum()

  extra = range_list(0, estates.size).map(i => more[i] - less[i])
  loss_was_spent(at + 1, extra, more, less, estates)
  prove every owner in 0..at {
    passed(owner, at + 1, more, estates) <= passed(owner, at + 1, less, estates)
  } by {
    less_rises(owner, at + 1, more, less, estates)
  }

  prove pot_if(at, less, estates) - pot_if(at, more, estates) <= extra[at + 1..].sum()
  prove extra[..at + 1].sum() >= 0
}

// However the bank spreads its claims, they bring no more than whole ones would.
pub proof fn whole_claims_bring_most(paid: [Int], estates: [Estate], loan: Cents) {
  require is_tree(estates) and paid.size == estates.size
  require every i, estate in estates { paid[i] <= paid_on(loan, pot_if(i, paid, estates), estate) }
  claim paid.sum() <= collectable(estates, loan)

  whole = whole_claims(estates, loan)
  extra = range_list(0, estates.size).map(i => whole_offer(i, estates, loan) - paid[i])

  pots_fall(whole, paid, estates)
  prove every i, estate in estates {
    pot_if(i, whole, estates) - pot_if(i, paid, estates) <= extra[i]
      and spent(i, whole, estates) - spent(i, paid, estates) <= extra[i]
  } by {
    pays_more_from_more(loan, pot_if(i, whole, estates), pot_if(i, paid, estates), estate)
    bank_leaves_only_debts(loan, pot_if(i, whole, estates), estate)
  }

  loss_was_spent(1, extra, whole, paid, estates)
  prove extra.sum() >= 0
}
