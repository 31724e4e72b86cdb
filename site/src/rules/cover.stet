// What a company's charges pay if the bank claims all that it can there.
//
// A claim by the bank up to what it then gets is met by its charges alone. Any larger one leaves
// the other creditors with just these shortfalls. So this is enough to tell what any claim brings.

import ./charges {
  Enforcement, Lot, are_alike, bank_holds_at_most_all, charged, enforce, fetched,
  first_round_is_alike, more_changes_nothing, total_price,
}
import ./creditors { bank_position, by_position, debt_position }
import ./money { Cents }
import ./round { pledged_to }
import ./waterfall { Demand }

// The bank is the first creditor in `charges`. `shortfalls` has what each debt is still owed.
pub type Cover {
  pub readonly charges: Enforcement,
  pub readonly for_bank: Cents,
  pub readonly for_all: Cents,
  pub readonly shortfalls: List<Demand>,
}
  claim @charges.first.owed.size == @shortfalls.size + 1
  claim @charges.first.owed[0] == fetched(@charges.lots)
  claim @for_bank == @charges.first.taken[0] + @charges.second.taken[0]
  claim @for_all == charged(@charges)
  claim every i, shortfall in @shortfalls {
    shortfall.owed == @charges.second.owed[i + 1] - @charges.second.taken[i + 1]
  }

pub spec fn is_cover_of(cover: Cover, debts: [Demand]) -> Bool {
  cover.shortfalls.size == debts.size and every i, debt in debts {
    cover.charges.first.owed[i + 1] == debt.owed and cover.shortfalls[i].rank == debt.rank
  }
}

pub fn Cover.new(lots: [Lot], debts: [Demand]) -> Cover {
  claim result.charges.lots == lots and is_cover_of(result, debts)

  charges = enforce(lots, by_position(total_price(lots), debts.map(debt => debt.owed)))
  Cover {
    for_bank: charges.brings(bank_position),
    for_all: charges.total(),
    shortfalls: List.filled_by(debts.size, i => Demand {
      rank: debts[i].rank,
      owed: charges.shortfall(debt_position(i)),
    }),
    charges,
  }
}

// What the charges bring on any claim by the bank can be read from the cover.
pub proof fn cover_foretells(charges: Enforcement, cover: Cover) {
  require are_alike(charges, cover.charges)
  claim charges.first.taken[0] + charges.second.taken[0]
    == min(charges.first.owed[0], cover.for_bank)
  claim if charges.first.owed[0] > cover.for_bank {
    charges.first.taken == cover.charges.first.taken
      and charges.second.taken == cover.charges.second.taken
  }

  first_round_is_alike(charges, cover.charges)
  bank_holds_at_most_all(cover.charges)
  if charges.first.owed[0] >= pledged_to(0, charges.first.pledges) {
    more_changes_nothing(charges, cover.charges)
  }
}

// What the other holders take comes off their debts.
pub proof fn debts_are_whole(cover: Cover, debts: [Demand]) {
  require is_cover_of(cover, debts)
  claim cover.for_all - cover.for_bank + cover.shortfalls.sum(shortfall => shortfall.owed)
    == debts.sum(debt => debt.owed)

  (first, second) = (cover.charges.first, cover.charges.second)
  prove every n in 0..=debts.size {
    first.taken[..n + 1].sum()
        + second.taken[..n + 1].sum()
        - cover.for_bank
        + cover.shortfalls[..n].sum(shortfall => shortfall.owed)
      == debts[..n].sum(debt => debt.owed)
  }
}
