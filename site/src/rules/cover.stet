// What a company's charges pay if the bank claims all that it can there.
//
// A claim by the bank up to what it then gets is met by its charges alone. Any larger one leaves
// the other creditors with just these shortfalls. So this is enough to tell what any claim brings.

import ./charges { Enforcement, Lot, charged, enforce, fetched, total_price }
import ./money { Cents }
import ./waterfall { Demand }

// The bank is the first creditor in `charges`. `shortfalls` has what each debt is still owed.
pub type Cover {
  pub readonly charges: Enforcement,
  pub readonly for_bank: Cents,
  pub readonly for_all: Cents,
  pub readonly shortfalls: List<Demand>,
}
  claim @charges.first.owed.size == @shortfalls.size + 1
  claim @charges.first.owed[0] == fetched(@charges.lots)
  claim @for_bank == @charges.first.taken[0] + @charges.second.taken[0]
  claim @for_all == charged(@charges)
  claim every i, shortfall in @shortfalls {
    shortfall.owed == @charges.second.owed[i + 1] - @charges.second.taken[i + 1]
  }

pub spec fn is_cover_of(cover: Cover, debts: [Demand]) -> Bool {
  cover.shortfalls.size == debts.size and every i, debt in debts {
    cover.charges.first.owed[i + 1] == debt.owed and cover.shortfalls[i].rank == debt.rank
  }
}

pub fn Cover.new(lots: [Lot], debts: [Demand]) -> Cover {
  claim result.charges.lots == lots and is_cover_of(result, debts)

  bank: List<Cents> = [total_price(lots)]
  charges = enforce(lots, bank + debts.map(debt => debt.owed))
  Cover {
    for_bank: charges.brings(0),
    for_all: charges.total(),
    shortfalls: List.filled_by(debts.size, i => Demand {
      rank: debts[i].rank,
      owed: charges.shortfall(i + 1),
    }),
    charges,
  }
}
