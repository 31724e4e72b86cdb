// Paying out a whole group, from the bottom upward.

import ./calls { Standing, call_on, offers_of }
import ./charges { idle_leaves_most, more_changes_nothing }
import ./estate {
  Estate, is_deal, is_payout_of, is_tree, owing_bank_nothing, paid_on, pays_more_on_more,
  surplus_is_the_rest,
}
import ./flows {
  collectable, passed, pot_if, pots_fall, whole_claims, whole_claims_bring_most, whole_offer,
}
import ./gap { Gap, added, repays }
import ./money { Cents }
import ./payout { Payout, asked_by_bank, outlay, paid_to_bank, paid_to_bank_by_charges, pay_out }
import ./shares { is_fair_share, split }
import ./waterfall { Demand, Rank, Waterfall, left_for, owed_at, owed_to_first }

part proofs/sale_collection
part proofs/sale_conservation
part proofs/sale_harm

// What the subsidiaries of the company at `owner` pass up to it.
spec fn passed_to(owner: Int, estates: [Estate], payouts: [Payout]) -> Int {
  require payouts.size == estates.size

  range_list(0, estates.size)
    .sum(i => if estates[i].owner == owner { payouts[i].surplus } else { 0 })
}

// Who got what. There's a payout for each estate, which keeps the rules within that company.
pub type Sale {
  pub readonly estates: List<Estate>,
  pub readonly borrower: Size,
  pub readonly loan: Cents,
  pub readonly payouts: List<Payout>,
}
  claim is_deal(@estates, @borrower) and @payouts.size == @estates.size
  claim every i, estate in @estates { is_payout_of(estate, @payouts[i]) }
  // A company pays out its own proceeds and what its subsidiaries had left, and nothing else.
  claim every i, estate in @estates {
    @payouts[i].pot == estate.proceeds + passed_to(i, @estates, @payouts)
  }
  // However many companies guarantee the loan, the bank never gets more than it's owed.
  claim @payouts.sum(paid_to_bank) <= @loan
  // It claims the whole loan wherever it can, unless it ends up repaid.
  claim every i, estate in @estates {
    asked_by_bank(@payouts[i]) <= @loan
      and (estate.bank_rank is none
        or asked_by_bank(@payouts[i]) == @loan
        or @payouts.sum(paid_to_bank) == @loan)
  }
  claim is_called_in_turn(@estates, @borrower, @loan, @payouts)
  claim answers_in_full(@estates[@borrower], @loan, @payouts[@borrower])
  // No guarantor is asked for anything if the borrower could repay the loan by itself.
  claim if needs_no_help(@estates, @borrower, @loan) { spares_guarantors(@borrower, @payouts) }

// The borrower is asked for the whole loan, unless that would bring in too much.
spec fn answers_in_full(estate: Estate, loan: Int, payout: Payout) -> Bool {
  asked_by_bank(payout) == loan or paid_on(loan, payout.pot, estate) > paid_to_bank(payout)
}

spec fn needs_no_help(estates: [Estate], borrower: Size, loan: Cents) -> Bool {
  require borrower < estates.size

  repays(estates.map(_ => 0), estates, borrower, loan)
}

spec fn spares_guarantors(borrower: Int, payouts: [Payout]) -> Bool {
  every i, payout in payouts { i == borrower or asked_by_bank(payout) == 0 }
}

// The bank asks nothing of a guarantor, unless it has asked for the whole loan from each company
// that owes it and has an earlier turn.
spec fn is_called_in_turn(estates: [Estate], borrower: Int, loan: Int, payouts: [Payout]) -> Bool {
  require payouts.size == estates.size

  every i, first in estates {
    every j, later in estates {
      if j != borrower
          and first.turn < later.turn
          and first.bank_rank is not none
          and asked_by_bank(payouts[j]) > 0 {
        asked_by_bank(payouts[i]) == loan
      }
    }
  }
}

pub fn settle(take estates: List<Estate>, borrower: Size, loan: Cents) -> Sale {
  proved require is_deal(estates, borrower)
  claim result.estates == estates and result.borrower == borrower and result.loan == loan

  var payouts = List.filled(estates.size, pay_out(0, [], [], costs: 0))
  prove payouts.map(paid_to_bank) == estates.map(_ => 0)
  last_turn = estates.map(estate => estate.turn).max() else 0
  for turn in 0..last_turn + 1 {
    invariant is_settled_before(turn, estates, borrower, loan, payouts)

    if turn == estates[borrower].turn {
      borrower_pays(edit payouts, estates, borrower, loan)
    } else {
      take_turn(edit payouts, turn, estates, borrower, loan)
    }
  }

  Sale { estates, borrower, loan, payouts }
}

// The claims on a Sale, for the companies that have had their turn.
spec fn is_settled_before(
  turn: Int,
  estates: [Estate],
  borrower: Size,
  loan: Cents,
  payouts: [Payout],
) -> Bool {
  is_deal(estates, borrower)
    and payouts.size == estates.size
    and payouts.sum(paid_to_bank) <= loan
    and is_called_in_turn(estates, borrower, loan, payouts)
    and (turn <= estates[borrower].turn
      or answers_in_full(estates[borrower], loan, payouts[borrower]))
    and (if needs_no_help(estates, borrower, loan) {
      spares_guarantors(borrower, payouts)
        and will_be_repaid(turn, estates, borrower, loan, payouts)
    })
    and every i, estate in estates {
      if estate.turn < turn {
        has_paid(i, estates, payouts)
          and asked_by_bank(payouts[i]) <= loan
          and (estate.bank_rank is none
            or asked_by_bank(payouts[i]) == loan
            or will_be_repaid(turn, estates, borrower, loan, payouts))
      } else {
        asked_by_bank(payouts[i]) == 0 and paid_to_bank(payouts[i]) == 0
      }
    }
}

// Whether the bank needs nothing more from guarantors.
spec fn will_be_repaid(
  turn: Int,
  estates: [Estate],
  borrower: Size,
  loan: Cents,
  payouts: [Payout],
) -> Bool {
  require borrower < estates.size

  payouts.sum(paid_to_bank) == loan
    or (turn <= estates[borrower].turn
      and repays(payouts.map(paid_to_bank), estates, borrower, loan))
}

fn borrower_pays(edit payouts: List<Payout>, estates: [Estate], borrower: Size, loan: Cents) {
  proved require borrower < estates.size
    and is_settled_before(estates[borrower].turn, estates, borrower, loan, payouts)
  claim is_settled_before(estates[borrower].turn + 1, estates, borrower, loan, payouts)

  proof pot_is_foreseen(
    borrower,
    payouts.map(paid_to_bank),
    estates[borrower].turn,
    estates,
    payouts,
  )
  (estate, pot) = (estates[borrower], pots_of(estates, payouts)[borrower])
  held = estate.standing(pot) else panic("the borrower owes the bank")
  payouts[borrower] =
    estate.pay(pot, held.claim_on_borrower(loan, loan - payouts.sum(paid_to_bank)))
  prove every i, other in estates {
    if other.turn <= estate.turn {
      passed_to(i, estates, payouts) == passed_to(i, estates, old payouts)
    }
  }
}

fn take_turn(
  edit payouts: List<Payout>,
  turn: Int,
  estates: [Estate],
  borrower: Size,
  loan: Cents,
) {
  proved require is_settled_before(turn, estates, borrower, loan, payouts)
    and turn != estates[borrower].turn
  claim is_settled_before(turn + 1, estates, borrower, loan, payouts)

  pots = pots_of(estates, payouts)
  standings: List<Standing?> = List.filled_by(estates.size, i => if estates[i].turn == turn {
    estates[i].standing(pots[i])
  } else {
    none
  })

  // Guarantors that pay before the borrower are only asked for what it won't be able to pay.
  wanted = if turn < estates[borrower].turn {
    Gap(estates, borrower, loan, payouts.map(paid_to_bank), offers_of(standings, loan))
      .least_to_close()
  } else {
    loan - payouts.sum(paid_to_bank)
  }

  calls = call_on(standings, loan, wanted)

  // Once the loan is sure to be repaid nobody else is called, and a claim is only cut back then.
  spec was_repaid = will_be_repaid(turn, estates, borrower, loan, payouts)
  spec paid = payouts.map(paid_to_bank)
  spec brought = calls.map(call => call.brings)
  prove if was_repaid { added(paid, split(0, offers_of(standings, loan))) == paid }
  prove if was_repaid { wanted == 0 }
  prove if brought.sum() == wanted {
    paid.sum() + wanted == loan
      or (turn < estates[borrower].turn and repays(added(paid, brought), estates, borrower, loan))
  }

  for at, estate in estates {
    invariant payouts.size == estates.size
    invariant payouts.sum(paid_to_bank)
      == old payouts.sum(paid_to_bank) + calls[..at].sum(call => call.brings)
    invariant every i in 0..estates.size {
      if i < at and estates[i].turn == turn {
        is_payout_of(estates[i], payouts[i])
          and payouts[i].pot == pots[i]
          and asked_by_bank(payouts[i]) == calls[i].asked
          and paid_to_bank(payouts[i]) == calls[i].brings
      } else {
        payouts[i] == (old payouts)[i]
      }
    }

    if estate.turn == turn { payouts[at] = estate.pay(pots[at], calls[at].asked) }
  }

  prove payouts.map(paid_to_bank)
    == added((old payouts).map(paid_to_bank), calls.map(call => call.brings))
  prove if was_repaid or calls.sum(call => call.brings) == wanted {
    will_be_repaid(turn + 1, estates, borrower, loan, payouts)
  }

  prove is_called_in_turn(estates, borrower, loan, payouts)
  prove every i, estate in estates {
    if estate.turn <= turn {
      passed_to(i, estates, payouts) == passed_to(i, estates, old payouts)
    }
  }
}

// What each company has to pay with, given what has been passed up so far.
fn pots_of(estates: [Estate], payouts: [Payout]) -> List<Cents> {
  proved require is_tree(estates) and payouts.size == estates.size
  claim result.size == estates.size
  claim every i, estate in estates {
    result[i] == estate.proceeds + passed_to(i, estates, payouts)
  }

  var pots: List<Cents> = estates.map(estate => estate.proceeds)
  for at, estate in estates {
    invariant every owner in 0..estates.size {
      pots[owner]
        == estates[owner].proceeds + range_list(0, at)
          .sum(i => if estates[i].owner == owner { payouts[i].surplus } else { 0 })
    }

    if estate.owner is some(owner) { pots[owner] += payouts[at].surplus }
  }

  pots
}

pub fn Sale.recovered(self) -> Cents {
  claim result <= @loan and result <= @estates.sum(estate => estate.proceeds)

  // It's what the bank would get by claiming the whole loan from all who owe it, up to the loan.
  claim result == min(collectable(@estates, @loan), @loan)

  // A company that owes the bank passes nothing up unless the whole loan is repaid.
  claim every i, estate in @estates {
    if estate.bank_rank is not none and @payouts[i].surplus > 0 { result == @loan }
  }

  proof nothing_is_lost(self)
  proof all_is_collected(self)
  proof sum_le(@payouts, paid_to_bank, outlay)
  @payouts.sum(paid_to_bank)
}

// The part of the recovery that came from the bank's charges.
pub fn Sale.recovered_by_charges(self) -> Cents {
  claim result == @payouts.sum(paid_to_bank_by_charges) and result <= @recovered()

  // In each company, the charges bring the bank no more than it gets in all.
  prove every payout in @payouts { paid_to_bank_by_charges(payout) <= paid_to_bank(payout) }
  proof sum_le(@payouts, paid_to_bank_by_charges, paid_to_bank)
  @payouts.sum(paid_to_bank_by_charges)
}

// Where all the money went.
pub data Totals { proceeds: Cents, costs: Cents = 0, bank: Cents, others: Cents, leftover: Cents }

pub fn Sale.totals(self) -> Totals {
  claim result.proceeds == @estates.sum(estate => estate.proceeds)
  claim result.costs == @payouts.sum(payout => payout.costs_paid)
  claim result.bank == @payouts.sum(paid_to_bank) and result.leftover == @payouts[0].surplus
  claim result.costs + result.bank + result.others == @payouts.sum(outlay)

  // Payments and leftovers add up to the proceeds, to the cent.
  claim result.costs + result.bank + result.others + result.leftover == result.proceeds

  proof nothing_is_lost(self)
  Totals {
    proceeds: @estates.sum(estate => estate.proceeds),
    costs: @payouts.sum(payout => payout.costs_paid),
    bank: @recovered(),
    others: @payouts.sum(payout => payout.paid.sum() - paid_to_bank(payout)),
    leftover: @payouts[0].surplus,
  }
}
