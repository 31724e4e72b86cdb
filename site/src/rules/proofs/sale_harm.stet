// The proof that guarantees do nobody but the bank any good.

part of sale

// Whether `plain` is the same sale with no guarantees.
spec fn is_unguaranteed(plain: Sale, sale: Sale) -> Bool {
  plain.loan == sale.loan
    and plain.borrower == sale.borrower
    and plain.estates.size == sale.estates.size
    and every i, estate in sale.estates {
      plain.estates[i] == if i == sale.borrower { estate } else { owing_bank_nothing(estate) }
    }
}

// This leaves out a borrower whose claim is cut back, which only odd cents can bring about.
pub proof fn only_the_bank_gains(sale: Sale, plain: Sale) {
  require is_unguaranteed(plain, sale) and asked_by_bank(sale.payouts[sale.borrower]) == sale.loan

  // No owner gets more, and that includes the shareholders.
  claim every i, payout in sale.payouts { payout.surplus <= plain.payouts[i].surplus }

  // No other creditor gets more, but for the cent that sharing can carry to them.
  claim every i, payout in sale.payouts {
    every at in 1..payout.paid.size { payout.paid[at] <= plain.payouts[i].paid[at] + 1 }
  }

  // Nor do the costs of the sale.
  claim every i, payout in sale.payouts { payout.costs_paid <= plain.payouts[i].costs_paid }

  // With no guarantor to overpay the bank, its claim on the borrower is never cut back.
  prove every i, payout in plain.payouts { i == plain.borrower or paid_to_bank(payout) == 0 }
  prove asked_by_bank(plain.payouts[plain.borrower]) == plain.loan

  (more, less) = (sale.payouts.map(asked_by_bank), plain.payouts.map(asked_by_bank))
  pots_are_foreseen(more, sale)
  pots_are_foreseen(less, plain)
  pots_fall(more, less, sale.estates)
  prove every i, payout in sale.payouts { payout.pot <= plain.payouts[i].pot } by {
    ranks_move_nothing(i, i + 1, less, sale, plain)
  }

  prove every i, payout in sale.payouts { payout.surplus <= plain.payouts[i].surplus } by {
    surplus_is_the_rest(more[i], sale.estates[i], payout)
    surplus_is_the_rest(less[i], plain.estates[i], plain.payouts[i])
  }

  prove every i, payout in sale.payouts {
    payout.costs_paid <= plain.payouts[i].costs_paid
      and every at in 1..payout.paid.size { payout.paid[at] <= plain.payouts[i].paid[at] + 1 }
  } by {
    creditors_get_less(payout, plain.payouts[i])
  }
}

proof fn ranks_move_nothing(owner: Int, from: Int, to_bank: [Int], sale: Sale, plain: Sale) {
  require is_unguaranteed(plain, sale)
  claim passed(owner, from, to_bank, sale.estates) == passed(owner, from, to_bank, plain.estates)

  if 0 <= from < sale.estates.size {
    ranks_move_nothing(owner, from + 1, to_bank, sale, plain)
    ranks_move_nothing(from, from + 1, to_bank, sale, plain)
  }
}

// A smaller pot, or a claim by the bank where there was none, leaves less for each debt.
proof fn creditors_get_less(payout: Payout, plain: Payout) {
  require payout.pot <= plain.pot and payout.demands.size > 0 and plain.demands.size > 0
  require payout.demands[1..] == plain.demands[1..] and payout.charges.lots == plain.charges.lots
  require payout.costs_owed == plain.costs_owed
  require plain.demands[0].owed == 0 or plain.demands[0] == payout.demands[0]
  claim every at in 1..payout.paid.size { payout.paid[at] <= plain.paid[at] + 1 }
  claim payout.costs_paid <= plain.costs_paid

  if plain.demands[0].owed == 0 {
    idle_leaves_most(payout.charges, plain.charges)
  } else {
    more_changes_nothing(payout.charges, plain.charges)
    prove payout.charges.second.taken == plain.charges.second.taken
  }

  ranks_go_shorter(payout.ranked, plain.ranked)
}

// With a smaller pot and larger claims, nobody's loss is smaller.
proof fn ranks_go_shorter(worse: Waterfall, better: Waterfall) {
  require worse.pot <= better.pot and worse.demands.size == better.demands.size
  require every at, demand in better.demands {
    demand.owed <= worse.demands[at].owed
      and (demand.owed == 0 or demand.rank == worse.demands[at].rank)
  }

  claim every at, demand in better.demands {
    demand.owed - better.paid[at] <= worse.demands[at].owed - worse.paid[at] + 1
  }

  prove every at, demand in better.demands {
    if demand.owed > 0 {
      demand.owed - better.paid[at] <= worse.demands[at].owed - worse.paid[at] + 1
    }
  } by {
    rank = demand.rank
    more_is_owed(rank, worse.demands, better.demands)
    share_goes_shorter(
      Share {
        paid: worse.paid[at],
        pot: left_for(rank, worse.pot, worse.demands),
        owed: worse.demands[at].owed,
        total: owed_at(worse.demands, rank),
      },
      Share {
        paid: better.paid[at],
        pot: left_for(rank, better.pot, better.demands),
        owed: demand.owed,
        total: owed_at(better.demands, rank),
      },
    )
  }
}

proof fn more_is_owed(rank: Rank, more: [Demand], less: [Demand]) {
  require more.size == less.size and every at, demand in less {
    demand.owed <= more[at].owed and (demand.owed == 0 or demand.rank == more[at].rank)
  }

  claim owed_at(less, rank) <= owed_at(more, rank)
  claim owed_to_first(less, Int(rank)) <= owed_to_first(more, Int(rank))
}

spec data Share { paid: Int, pot: Int, owed: Int, total: Int }

proof fn share_goes_shorter(worse: Share, better: Share) {
  require is_fair_share(worse.paid, worse.pot, worse.owed, worse.total) and worse.paid <= worse.owed
  require is_fair_share(better.paid, better.pot, better.owed, better.total)
  require 0 <= worse.pot <= better.pot
    and 0 < better.owed <= worse.owed
    and 0 < better.total <= worse.total
  claim better.owed - better.paid <= worse.owed - worse.paid + 1
}
