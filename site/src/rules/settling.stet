// Paying out a whole group, from the bottom upward, a turn at a time.

part of sale

pub fn settle(take estates: List<Estate>, borrower: Size, loan: Cents) -> Sale {
  proved require is_deal(estates, borrower)
  claim result.estates == estates and result.borrower == borrower and result.loan == loan

  var payouts = List.filled(estates.size, pay_out(0, [], [], costs: 0))
  prove payouts.map(paid_to_bank) == estates.map(_ => 0)
  last_turn = estates.map(estate => estate.turn).max() else 0
  for turn in 0..last_turn + 1 {
    invariant is_settled_before(turn, estates, borrower, loan, payouts)

    if turn == estates[borrower].turn {
      borrower_pays(edit payouts, estates, borrower, loan)
    } else {
      take_turn(edit payouts, turn, estates, borrower, loan)
    }
  }

  Sale { estates, borrower, loan, payouts }
}

fn borrower_pays(edit payouts: List<Payout>, estates: [Estate], borrower: Size, loan: Cents) {
  proved require borrower < estates.size
    and is_settled_before(estates[borrower].turn, estates, borrower, loan, payouts)
  claim is_settled_before(estates[borrower].turn + 1, estates, borrower, loan, payouts)

  proof pot_is_foreseen(
    borrower,
    payouts.map(paid_to_bank),
    estates[borrower].turn,
    estates,
    payouts,
  )
  (estate, pot) = (estates[borrower], pots_of(estates, payouts)[borrower])
  held = estate.standing(pot) else panic("the borrower owes the bank")
  payouts[borrower] =
    estate.pay(pot, held.claim_on_borrower(loan, loan - payouts.sum(paid_to_bank)))
  prove every i, other in estates {
    if other.turn <= estate.turn {
      passed_to(i, estates, payouts) == passed_to(i, estates, old payouts)
    }
  }
}

// The companies that share a turn other than the borrower's pay at the same time.
fn take_turn(
  edit payouts: List<Payout>,
  turn: Int,
  estates: [Estate],
  borrower: Size,
  loan: Cents,
) {
  proved require is_settled_before(turn, estates, borrower, loan, payouts)
    and turn != estates[borrower].turn
  claim is_settled_before(turn + 1, estates, borrower, loan, payouts)

  pots = pots_of(estates, payouts)
  calls = calls_at(turn, pots, payouts, estates, borrower, loan)
  for at, estate in estates {
    invariant has_answered(at, calls, pots, turn, estates, old payouts, payouts)

    if estate.turn == turn { payouts[at] = estate.pay(pots[at], calls[at].asked) }
  }

  proof turn_is_settled(calls, pots, turn, estates, borrower, loan, old payouts, payouts)
}

// What the bank asks of each company at this turn.
fn calls_at(
  turn: Int,
  pots: [Cents],
  payouts: [Payout],
  estates: [Estate],
  borrower: Size,
  loan: Cents,
) -> List<Call> {
  spec paid = payouts.map(paid_to_bank)
  proved require is_deal(estates, borrower) and turn != estates[borrower].turn
  proved require pots.size == estates.size == payouts.size and payouts.sum(paid_to_bank) <= loan
  claim are_calls_at(result, turn, pots, paid, estates, borrower, loan)

  standings: List<Standing?> = List.filled_by(estates.size, i => if estates[i].turn == turn {
    estates[i].standing(pots[i])
  } else {
    none
  })

  // Guarantors that pay before the borrower are only asked for what it won't be able to pay.
  wanted = if turn < estates[borrower].turn {
    Gap(estates, borrower, loan, payouts.map(paid_to_bank), offers_of(standings, loan))
      .least_to_close()
  } else {
    loan - payouts.sum(paid_to_bank)
  }

  calls = call_on(standings, loan, wanted)

  // Once the loan is sure to be repaid, nothing more is wanted.
  spec was_repaid = will_be_repaid(turn, paid, estates, borrower, loan)
  prove if was_repaid { added(paid, split(0, offers_of(standings, loan))) == paid }
  prove if was_repaid { wanted == 0 }
  proof calls_are_sound(calls, wanted, standings, turn, pots, paid, estates, borrower, loan)
  calls
}

// What each company has to pay with, given what has been passed up so far.
fn pots_of(estates: [Estate], payouts: [Payout]) -> List<Cents> {
  proved require is_tree(estates) and payouts.size == estates.size
  claim result.size == estates.size
  claim every i, estate in estates {
    result[i] == estate.proceeds + passed_to(i, estates, payouts)
  }

  var pots: List<Cents> = estates.map(estate => estate.proceeds)
  for at, estate in estates {
    invariant every owner in 0..estates.size {
      pots[owner]
        == estates[owner].proceeds + range_list(0, at)
          .sum(i => if estates[i].owner == owner { payouts[i].surplus } else { 0 })
    }

    if estate.owner is some(owner) { pots[owner] += payouts[at].surplus }
  }

  pots
}
