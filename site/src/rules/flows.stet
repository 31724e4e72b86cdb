// Just the money that rises between the companies, which is far quicker to find than each payment.

import ./estate { Estate, bank_leaves_only_debts, is_tree, owed_by, paid_on, pays_more_from_more }
import ./money { Cents }

part proofs/flows

// What the company at `at` has to pay with, if each gives the bank what it can of its `to_bank`.
pub spec fn pot_if(at: Int, to_bank: [Int], estates: [Estate]) -> Int {
  if 0 <= at < estates.size {
    estates[at].proceeds + passed(at, at + 1, to_bank, estates)
  } else {
    0
  }
}

// What's then passed up to `owner` by those of its subsidiaries that are listed from `from` on.
pub spec fn passed(owner: Int, from: Int, to_bank: [Int], estates: [Estate]) -> Int {
  claim result >= 0

  if not (0 <= from < estates.size and from < to_bank.size) { return 0 }
  rest = passed(owner, from + 1, to_bank, estates)
  if estates[from].owner != owner { return rest }
  pot = estates[from].proceeds + passed(from, from + 1, to_bank, estates)
  rest + max(pot - owed_by(estates[from]) - to_bank[from], 0)
}

pub fn pots_if(to_bank: [Cents], estates: [Estate]) -> List<Cents> {
  proved require is_tree(estates) and to_bank.size == estates.size
  claim result.size == estates.size
  claim every at, pot in result { pot == pot_if(at, to_bank, estates) }

  var pots: List<Cents> = estates.map(estate => estate.proceeds)
  for at, estate in reverse estates {
    invariant every i in 0..estates.size {
      pots[i] == estates[i].proceeds + passed(i, max(at, i + 1), to_bank, estates)
    }

    if estate.owner is some(owner) {
      owed = estate.costs + estate.debts.sum(debt => debt.owed)
      pots[owner] += max(pots[at] - owed - to_bank[at], 0)
    }
  }

  pots
}

// The whole loan from each company that owes it.
pub spec fn whole_claims(estates: [Estate], loan: Cents) -> [Int] {
  estates.map(estate => if estate.bank_rank is none { 0 } else { loan })
}

// What the bank would get by making all those claims, which may be more than the loan.
pub spec fn collectable(estates: [Estate], loan: Cents) -> Int {
  range_list(0, estates.size).sum(at => whole_offer(at, estates, loan))
}

pub spec fn whole_offer(at: Int, estates: [Estate], loan: Cents) -> Int {
  if 0 <= at < estates.size {
    paid_on(loan, pot_if(at, whole_claims(estates, loan), estates), estates[at])
  } else {
    0
  }
}

// What the bank recovers doesn't depend on how the guarantors and the borrower share the load.
pub fn recovery(estates: [Estate], loan: Cents) -> Cents {
  proved require is_tree(estates)
  claim result == min(collectable(estates, loan), loan)

  pots = pots_if(estates.map(estate => if estate.bank_rank is none { 0 } else { loan }), estates)
  offers: List<Cents> = List.filled_by(estates.size, at => estates[at].offer(pots[at], loan))
  min(offers.sum(), loan)
}
