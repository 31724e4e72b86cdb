// Just the money that rises between the companies, which is far quicker to find than each payment.

import ./money { Cents }
import ./sale { Estate, is_tree }

// What each company has to pay with, if each gives the bank as much as it can of its `to_bank`.
pub fn pots_if(to_bank: [Cents], estates: [Estate]) -> List<Cents> {
  proved require is_tree(estates) and to_bank.size == estates.size

  var pots: List<Cents> = estates.map(estate => estate.proceeds)
  for at, estate in reverse estates {
    if estate.owner is some(owner) {
      pots[owner] += max(pots[at] - estate.debts.sum(debt => debt.owed) - to_bank[at], 0)
    }
  }

  pots
}

// What the bank recovers. That's what it would get by claiming the whole loan from all who owe it,
// up to the loan, so it doesn't depend on how the guarantors and the borrower share the load.
pub fn recovery(estates: [Estate], loan: Cents) -> Cents {
  proved require is_tree(estates)

  pots = pots_if(estates.map(estate => if estate.bank_rank is none { 0 } else { loan }), estates)
  offers: List<Cents> = List.filled_by(estates.size, at => estates[at].offer(pots[at], loan))
  min(offers.sum(), loan)
}
