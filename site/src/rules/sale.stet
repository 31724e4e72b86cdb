// A finished sale, and its rules. settling.stet makes one, and totals.stet adds it up.

import ./calls { Call, Standing, call_on, dividend, offers_of }
import ./charges { idle_leaves_most, more_changes_nothing }
import ./estate {
  Estate, is_deal, is_payout_of, is_tree, owing_bank_nothing, paid_on, pays_more_on_more,
  surplus_is_the_rest,
}
import ./flows {
  collectable, passed, pot_if, pots_fall, whole_claims, whole_claims_bring_most, whole_offer,
}
import ./gap { Gap, added, repays }
import ./money { Cents }
import ./payout { Payout, asked_by_bank, outlay, paid_to_bank, paid_to_bank_by_charges, pay_out }
import ./shares { is_fair_share, split }
import ./waterfall { Demand, Rank, Waterfall, left_for, owed_at, owed_to_first }

part settling
part totals
part proofs/sale_collection
part proofs/sale_conservation
part proofs/sale_harm
part proofs/sale_settling

// Who got what. There's a payout for each estate, which keeps the rules within that company.
pub type Sale {
  pub readonly estates: List<Estate>,
  pub readonly borrower: Size,
  pub readonly loan: Cents,
  pub readonly payouts: List<Payout>,
}
  claim is_deal(@estates, @borrower) and @payouts.size == @estates.size
  claim every i, estate in @estates { is_payout_of(estate, @payouts[i]) }
  // A company pays out its own proceeds and what its subsidiaries had left, and nothing else.
  claim every i, estate in @estates {
    @payouts[i].pot == estate.proceeds + passed_to(i, @estates, @payouts)
  }
  // However many companies guarantee the loan, the bank never gets more than it's owed.
  claim @payouts.sum(paid_to_bank) <= @loan
  // It claims the whole loan wherever it can, unless it ends up repaid.
  claim every i, estate in @estates {
    asked_by_bank(@payouts[i]) <= @loan
      and (estate.bank_rank is none
        or asked_by_bank(@payouts[i]) == @loan
        or @payouts.sum(paid_to_bank) == @loan)
  }
  claim is_called_in_turn(@estates, @borrower, @loan, @payouts)
  claim answers_in_full(@estates[@borrower], @loan, @payouts[@borrower])
  // No guarantor is asked for anything if the borrower could repay the loan by itself.
  claim if needs_no_help(@estates, @borrower, @loan) { spares_guarantors(@borrower, @payouts) }

// The borrower is asked for the whole loan, unless that would bring in too much.
spec fn answers_in_full(estate: Estate, loan: Int, payout: Payout) -> Bool {
  asked_by_bank(payout) == loan or paid_on(loan, payout.pot, estate) > paid_to_bank(payout)
}

spec fn needs_no_help(estates: [Estate], borrower: Size, loan: Cents) -> Bool {
  require borrower < estates.size

  repays(estates.map(_ => 0), estates, borrower, loan)
}

spec fn spares_guarantors(borrower: Int, payouts: [Payout]) -> Bool {
  every i, payout in payouts { i == borrower or asked_by_bank(payout) == 0 }
}

// The bank asks nothing of a guarantor, unless it has asked for the whole loan from each company
// that owes it and has an earlier turn.
spec fn is_called_in_turn(estates: [Estate], borrower: Int, loan: Int, payouts: [Payout]) -> Bool {
  require payouts.size == estates.size

  every i, first in estates {
    every j, later in estates {
      if j != borrower
          and first.turn < later.turn
          and first.bank_rank is not none
          and asked_by_bank(payouts[j]) > 0 {
        asked_by_bank(payouts[i]) == loan
      }
    }
  }
}

// What the subsidiaries of the company at `owner` pass up to it.
spec fn passed_to(owner: Int, estates: [Estate], payouts: [Payout]) -> Int {
  require payouts.size == estates.size

  range_list(0, estates.size)
    .sum(i => if estates[i].owner == owner { payouts[i].surplus } else { 0 })
}
