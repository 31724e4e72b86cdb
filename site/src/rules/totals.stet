// What a sale adds up to.

part of sale

pub fn Sale.recovered(self) -> Cents {
  claim result <= @loan and result <= @estates.sum(estate => estate.proceeds)

  // It's what the bank would get by claiming the whole loan from all who owe it, up to the loan.
  claim result == min(collectable(@estates, @loan), @loan)

  // A company that owes the bank passes nothing up unless the whole loan is repaid.
  claim every i, estate in @estates {
    if estate.bank_rank is not none and @payouts[i].surplus > 0 { result == @loan }
  }

  proof nothing_is_lost(self)
  proof all_is_collected(self)
  proof sum_le(@payouts, paid_to_bank, outlay)
  @payouts.sum(paid_to_bank)
}

// The part of the recovery that came from the bank's charges.
pub fn Sale.recovered_by_charges(self) -> Cents {
  claim result == @payouts.sum(paid_to_bank_by_charges) and result <= @recovered()

  // In each company, the charges bring the bank no more than it gets in all.
  prove every payout in @payouts { paid_to_bank_by_charges(payout) <= paid_to_bank(payout) }
  @payouts.sum(paid_to_bank_by_charges)
}

// Where all the money went.
pub data Totals { proceeds: Cents, costs: Cents = 0, bank: Cents, others: Cents, leftover: Cents }

pub fn Sale.totals(self) -> Totals {
  claim result.proceeds == @estates.sum(estate => estate.proceeds)
  claim result.costs == @payouts.sum(payout => payout.costs_paid)
  claim result.bank == @payouts.sum(paid_to_bank) and result.leftover == @payouts[0].surplus
  claim result.costs + result.bank + result.others == @payouts.sum(outlay)

  // Payments and leftovers add up to the proceeds, to the cent.
  claim result.costs + result.bank + result.others + result.leftover == result.proceeds

  proof nothing_is_lost(self)
  Totals {
    proceeds: @estates.sum(estate => estate.proceeds),
    costs: @payouts.sum(payout => payout.costs_paid),
    bank: @recovered(),
    others: @payouts.sum(payout => payout.paid.sum() - paid_to_bank(payout)),
    leftover: @payouts[0].surplus,
  }
}
