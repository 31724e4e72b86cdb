// Paying out a whole group, from the bottom upward, a turn at a time.

part of sale

pub fn settle(take estates: List<Estate>, borrower: Size, loan: Cents) -> Sale {
  proved require is_deal(estates, borrower)
  claim result.estates == estates and result.borrower == borrower and result.loan == loan

  var payouts = List.filled(estates.size, pay_out(0, [], [], costs: 0))
  prove payouts.map(paid_to_bank) == estates.map(_ => 0)
  last_turn = estates.map(estate => estate.turn).max() else 0
  for turn in 0..last_turn + 1 {
    invariant is_settled_before(turn, estates, borrower, loan, payouts)

    if turn == estates[borrower].turn {
      borrower_pays(edit payouts, estates, borrower, loan)
    } else {
      take_turn(edit payouts, turn, estates, borrower, loan)
    }
  }

  Sale { estates, borrower, loan, payouts }
}

fn borrower_pays(edit payouts: List<Payout>, estates: [Estate], borrower: Size, loan: Cents) {
  proved require borrower < estates.size
    and is_settled_before(estates[borrower].turn, estates, borrower, loan, payouts)
  claim is_settled_before(estates[borrower].turn + 1, estates, borrower, loan, payouts)

  proof pot_is_foreseen(
    borrower,
    payouts.map(paid_to_bank),
    estates[borrower].turn,
    estates,
    payouts,
  )
  (estate, pot) = (estates[borrower], pots_of(estates, payouts)[borrower])
  held = estate.standing(pot) else panic("the borrower owes the bank")
  payouts[borrower] =
    estate.pay(pot, held.claim_on_borrower(loan, loan - payouts.sum(paid_to_bank)))
  prove every i, other in estates {
    if other.turn <= estate.turn {
      passed_to(i, estates, payouts) == passed_to(i, estates, old payouts)
    }
  }
}

fn take_turn(
  edit payouts: List<Payout>,
  turn: Int,
  estates: [Estate],
  borrower: Size,
  loan: Cents,
) {
  proved require is_settled_before(turn, estates, borrower, loan, payouts)
    and turn != estates[borrower].turn
  claim is_settled_before(turn + 1, estates, borrower, loan, payouts)

  pots = pots_of(estates, payouts)
  standings: List<Standing?> = List.filled_by(estates.size, i => if estates[i].turn == turn {
    estates[i].standing(pots[i])
  } else {
    none
  })

  // Guarantors that pay before the borrower are only asked for what it won't be able to pay.
  wanted = if turn < estates[borrower].turn {
    Gap(estates, borrower, loan, payouts.map(paid_to_bank), offers_of(standings, loan))
      .least_to_close()
  } else {
    loan - payouts.sum(paid_to_bank)
  }

  calls = call_on(standings, loan, wanted)

  // Once the loan is sure to be repaid nobody else is called, and a claim is only cut back then.
  spec was_repaid = will_be_repaid(turn, estates, borrower, loan, payouts)
  spec paid = payouts.map(paid_to_bank)
  spec brought = calls.map(call => call.brings)
  prove if was_repaid { added(paid, split(0, offers_of(standings, loan))) == paid }
  prove if was_repaid { wanted == 0 }
  prove if brought.sum() == wanted {
    paid.sum() + wanted == loan
      or (turn < estates[borrower].turn and repays(added(paid, brought), estates, borrower, loan))
  }

  for at, estate in estates {
    invariant payouts.size == estates.size
    invariant payouts.sum(paid_to_bank)
      == old payouts.sum(paid_to_bank) + calls[..at].sum(call => call.brings)
    invariant every i in 0..estates.size {
      if i < at and estates[i].turn == turn {
        is_payout_of(estates[i], payouts[i])
          and payouts[i].pot == pots[i]
          and asked_by_bank(payouts[i]) == calls[i].asked
          and paid_to_bank(payouts[i]) == calls[i].brings
      } else {
        payouts[i] == (old payouts)[i]
      }
    }

    if estate.turn == turn { payouts[at] = estate.pay(pots[at], calls[at].asked) }
  }

  prove payouts.map(paid_to_bank)
    == added((old payouts).map(paid_to_bank), calls.map(call => call.brings))
  prove if was_repaid or calls.sum(call => call.brings) == wanted {
    will_be_repaid(turn + 1, estates, borrower, loan, payouts)
  }

  prove is_called_in_turn(estates, borrower, loan, payouts)
  prove every i, estate in estates {
    if estate.turn <= turn {
      passed_to(i, estates, payouts) == passed_to(i, estates, old payouts)
    }
  }
}

// What each company has to pay with, given what has been passed up so far.
fn pots_of(estates: [Estate], payouts: [Payout]) -> List<Cents> {
  proved require is_tree(estates) and payouts.size == estates.size
  claim result.size == estates.size
  claim every i, estate in estates {
    result[i] == estate.proceeds + passed_to(i, estates, payouts)
  }

  var pots: List<Cents> = estates.map(estate => estate.proceeds)
  for at, estate in estates {
    invariant every owner in 0..estates.size {
      pots[owner]
        == estates[owner].proceeds + range_list(0, at)
          .sum(i => if estates[i].owner == owner { payouts[i].surplus } else { 0 })
    }

    if estate.owner is some(owner) { pots[owner] += payouts[at].surplus }
  }

  pots
}
