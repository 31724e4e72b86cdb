// The proofs that tie a sale's payouts to the flows, and so to what the bank could collect.

part of sale

// Whether a company has paid its creditors, out of its own proceeds and what was passed up to it.
spec fn has_paid(at: Int, estates: [Estate], payouts: [Payout]) -> Bool {
  require payouts.size == estates.size and 0 <= at < estates.size

  is_payout_of(estates[at], payouts[at])
    and payouts[at].pot == estates[at].proceeds + passed_to(at, estates, payouts)
}

// Whether the companies before this turn have paid, and `to_bank` is what the bank took from them.
spec fn follows(to_bank: [Int], turn: Int, estates: [Estate], payouts: [Payout]) -> Bool {
  is_tree(estates)
    and payouts.size == estates.size
    and to_bank.size == estates.size
    and every i, estate in estates {
      if estate.turn < turn {
        has_paid(i, estates, payouts)
          and paid_to_bank(payouts[i]) <= to_bank[i] <= asked_by_bank(payouts[i])
      }
    }
}

proof fn pot_is_foreseen(at: Int, to_bank: [Int], turn: Int, estates: [Estate], payouts: [Payout]) {
  require follows(to_bank, turn, estates, payouts)
    and 0 <= at < estates.size
    and estates[at].turn <= turn
  claim estates[at].proceeds + passed_to(at, estates, payouts) == pot_if(at, to_bank, estates)

  rest_is_foreseen(at, at + 1, to_bank, turn, estates, payouts)
}

spec fn passed_before(end: Int, owner: Int, estates: [Estate], payouts: [Payout]) -> Int {
  require payouts.size == estates.size and 0 <= end <= estates.size

  range_list(0, end).sum(i => if estates[i].owner == owner { payouts[i].surplus } else { 0 })
}

proof fn rest_is_foreseen(
  owner: Int,
  from: Int,
  to_bank: [Int],
  turn: Int,
  estates: [Estate],
  payouts: [Payout],
) {
  require follows(to_bank, turn, estates, payouts)
  require 0 <= owner < from <= estates.size and estates[owner].turn <= turn
  claim passed_to(owner, estates, payouts) - passed_before(from, owner, estates, payouts)
    == passed(owner, from, to_bank, estates)

  if from < estates.size {
    rest_is_foreseen(owner, from + 1, to_bank, turn, estates, payouts)
    if estates[from].owner == owner {
      rest_is_foreseen(from, from + 1, to_bank, turn, estates, payouts)
      prove every n in 0..=from + 1 { passed_before(n, from, estates, payouts) == 0 }
      surplus_is_the_rest(to_bank[from], estates[from], payouts[from])
    }
  }
}

proof fn pots_are_foreseen(to_bank: [Int], sale: Sale) {
  require to_bank.size == sale.payouts.size
  require every i, payout in sale.payouts {
    paid_to_bank(payout) <= to_bank[i] <= asked_by_bank(payout)
  }

  claim every i, payout in sale.payouts { payout.pot == pot_if(i, to_bank, sale.estates) }

  prove every i, payout in sale.payouts { payout.pot == pot_if(i, to_bank, sale.estates) } by {
    pot_is_foreseen(i, to_bank, sale.estates[i].turn, sale.estates, sale.payouts)
  }
}

// Cutting claims back costs the bank nothing, and gains it nothing.
proof fn all_is_collected(sale: Sale) {
  claim sale.payouts.sum(paid_to_bank) == min(collectable(sale.estates, sale.loan), sale.loan)

  (estates, loan) = (sale.estates, sale.loan)
  paid = sale.payouts.map(paid_to_bank)
  if paid.sum() < loan {
    pots_are_foreseen(whole_claims(estates, loan), sale)
    prove every i in 0..estates.size { paid[i] == whole_offer(i, estates, loan) }
  } else {
    pots_are_foreseen(paid, sale)
    prove every i, payout in sale.payouts { paid[i] <= paid_on(loan, payout.pot, estates[i]) } by {
      pays_more_on_more(asked_by_bank(payout), loan, payout.pot, estates[i])
    }

    whole_claims_bring_most(paid, estates, loan)
  }
}
