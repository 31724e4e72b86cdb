// The proof that guarantees do nobody but the bank any good.

part of sale

// Whether `plain` is the same sale with no guarantees.
spec fn is_unguaranteed(plain: Sale, sale: Sale) -> Bool {
  plain.loan == sale.loan
    and plain.borrower == sale.borrower
    and plain.estates.size == sale.estates.size
    and every i, estate in sale.estates {
      plain.estates[i]
        == if i == sale.borrower { estate } else { Estate { ..estate, bank_rank: none } }
    }
}

// This leaves out a borrower whose claim is cut back, which only odd cents can bring about.
pub proof fn only_the_bank_gains(sale: Sale, plain: Sale) {
  require is_unguaranteed(plain, sale) and asked_by_bank(sale.payouts[sale.borrower]) == sale.loan

  // No owner gets more, and that includes the shareholders.
  claim every i, payout in sale.payouts { payout.surplus <= plain.payouts[i].surplus }

  // No other creditor gets more, but for the cent that sharing can carry to them.
  claim every i, payout in sale.payouts {
    every at in 1..payout.paid.size { payout.paid[at] <= plain.payouts[i].paid[at] + 1 }
  }

  (more, less) = (sale.payouts.map(asked_by_bank), plain.payouts.map(asked_by_bank))
  pots_are_foreseen(more, sale)
  pots_are_foreseen(less, plain)
  pots_fall(more, less, sale.estates)
  prove every i, payout in sale.payouts { payout.pot <= plain.payouts[i].pot } by {
    ranks_move_nothing(i, i + 1, less, sale, plain)
  }

  prove every i, payout in sale.payouts { payout.surplus <= plain.payouts[i].surplus } by {
    surplus_is_the_rest(more[i], sale.estates[i], payout)
    surplus_is_the_rest(less[i], plain.estates[i], plain.payouts[i])
  }

  prove every i, payout in sale.payouts {
    every at in 1..payout.paid.size { payout.paid[at] <= plain.payouts[i].paid[at] + 1 }
  } by {
    creditors_get_less(payout, plain.payouts[i])
  }
}

proof fn ranks_move_nothing(owner: Int, from: Int, to_bank: [Int], sale: Sale, plain: Sale) {
  require is_unguaranteed(plain, sale)
  claim passed(owner, from, to_bank, sale.estates) == passed(owner, from, to_bank, plain.estates)

  if 0 <= from < sale.estates.size {
    ranks_move_nothing(owner, from + 1, to_bank, sale, plain)
    ranks_move_nothing(from, from + 1, to_bank, sale, plain)
  }
}

// A smaller pot, or one more claim on it, leaves less for each debt.
proof fn creditors_get_less(payout: Payout, plain: Payout) {
  require payout.pot <= plain.pot and payout.demands.size > 0 and plain.demands.size > 0
  require payout.demands[1..] == plain.demands[1..]
  require plain.demands[0].owed == 0
    or (plain.demands[0].rank == payout.demands[0].rank
      and plain.demands[0].owed <= payout.demands[0].owed)
  claim every at in 1..payout.paid.size { payout.paid[at] <= plain.paid[at] + 1 }

  prove every at in 1..payout.paid.size { payout.paid[at] <= plain.paid[at] + 1 } by {
    demand = payout.demands[at]
    prove demand.owed <= owed_at(plain.demands, demand.rank) <= owed_at(payout.demands, demand.rank)
    prove left_for(demand.rank, payout.pot, payout.demands)
      <= left_for(demand.rank, plain.pot, plain.demands)
  }
}
