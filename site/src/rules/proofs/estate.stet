// The proofs of how a company's payments depend on its pot, and on what the bank claims.

part of estate

// A surplus is the same whether it goes by what the bank claimed or by what it got.
pub proof fn surplus_is_the_rest(taken: Int, estate: Estate, payout: Payout) {
  require is_payout_of(estate, payout) and paid_to_bank(payout) <= taken <= asked_by_bank(payout)
  claim payout.surplus == max(payout.pot - owed_by(estate) - taken, 0)
}

// When a company has more, the bank gets no less, and gains no more than the difference.
pub proof fn pays_more_from_more(asked: Cents, less: Int, more: Int, estate: Estate) {
  require less <= more
  claim 0 <= paid_on(asked, more, estate) - paid_on(asked, less, estate) <= more - less

  cover = estate.cover
  if estate.bank_rank is some(rank) and asked > cover.for_bank {
    grows_with_pot(
      left_for_bank(rank, less, estate),
      left_for_bank(rank, more, estate),
      asked - cover.for_bank,
      asked - cover.for_bank + owed_at(cover.shortfalls, rank),
    )
  }
}

pub proof fn pays_more_on_more(less: Cents, more: Cents, pot: Int, estate: Estate) {
  require less <= more
  claim paid_on(less, pot, estate) <= paid_on(more, pot, estate)

  cover = estate.cover
  if estate.bank_rank is some(rank) and more > cover.for_bank {
    grows_with_claim(
      left_for_bank(rank, pot, estate),
      max(less - cover.for_bank, 0),
      more - cover.for_bank,
      owed_at(cover.shortfalls, rank),
    )
  }
}

// If the bank goes short, the other creditors have all the rest.
pub proof fn bank_leaves_only_debts(asked: Cents, pot: Int, estate: Estate) {
  claim 0 <= paid_on(asked, pot, estate) <= asked
  claim estate.bank_rank is none
    or paid_on(asked, pot, estate) == asked
    or pot - paid_on(asked, pot, estate) <= owed_by(estate)

  cover = estate.cover
  if estate.bank_rank is some(rank) and asked > cover.for_bank {
    (left, rivals) = (left_for_bank(rank, pot, estate), owed_at(cover.shortfalls, rank))
    shortfall = asked - cover.for_bank
    if left < shortfall + rivals {
      grows_with_pot(left, shortfall + rivals, shortfall, shortfall + rivals)
      debts_are_whole(cover, estate.debts)
    }
  }
}
