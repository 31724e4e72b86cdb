// The proof that settling a sale turn by turn keeps a Sale's rules.

part of sale

// The claims on a Sale, for the companies that have had their turn.
spec fn is_settled_before(
  turn: Int,
  estates: [Estate],
  borrower: Size,
  loan: Cents,
  payouts: [Payout],
) -> Bool {
  is_deal(estates, borrower)
    and payouts.size == estates.size
    and payouts.sum(paid_to_bank) <= loan
    and is_called_in_turn(estates, borrower, loan, payouts)
    and (turn <= estates[borrower].turn
      or answers_in_full(estates[borrower], loan, payouts[borrower]))
    and (if needs_no_help(estates, borrower, loan) {
      spares_guarantors(borrower, payouts)
        and will_be_repaid(turn, payouts.map(paid_to_bank), estates, borrower, loan)
    })
    and every i, estate in estates {
      if estate.turn < turn {
        has_paid(i, estates, payouts)
          and asked_by_bank(payouts[i]) <= loan
          and (estate.bank_rank is none
            or asked_by_bank(payouts[i]) == loan
            or will_be_repaid(turn, payouts.map(paid_to_bank), estates, borrower, loan))
      } else {
        asked_by_bank(payouts[i]) == 0 and paid_to_bank(payouts[i]) == 0
      }
    }
}

// Whether the bank needs nothing more from guarantors, once the companies have paid it `paid`.
spec fn will_be_repaid(
  turn: Int,
  paid: [Int],
  estates: [Estate],
  borrower: Size,
  loan: Cents,
) -> Bool {
  require borrower < estates.size

  paid.sum() == loan or (turn <= estates[borrower].turn and repays(paid, estates, borrower, loan))
}

// Whether these calls are on just the companies that owe the bank at this turn, and don't overpay
// it. Once the loan is sure to be repaid nobody else is called, and a claim is only cut back then.
spec fn are_calls_at(
  calls: [Call],
  turn: Int,
  pots: [Cents],
  paid: [Int],
  estates: [Estate],
  borrower: Size,
  loan: Cents,
) -> Bool {
  require borrower < estates.size and pots.size == estates.size == paid.size

  if calls.size != estates.size { return false }
  was_repaid = will_be_repaid(turn, paid, estates, borrower, loan)
  is_repaid =
    will_be_repaid(turn + 1, added(paid, calls.map(call => call.brings)), estates, borrower, loan)
  paid.sum() + calls.sum(call => call.brings) <= loan
    and (if was_repaid {
      is_repaid and every call in calls { call.asked == 0 }
    })
    and every i, call in calls {
      call.brings == paid_on(call.asked, pots[i], estates[i])
        and if estates[i].turn == turn and estates[i].bank_rank is not none {
          call.asked == loan or (call.asked < loan and is_repaid)
        } else {
          call.asked == 0
        }
    }
}

// Whether those of the first `count` companies whose turn it is have paid on their calls, and the
// other payouts are as they were.
spec fn has_answered(
  count: Int,
  calls: [Call],
  pots: [Cents],
  turn: Int,
  estates: [Estate],
  before: [Payout],
  after: [Payout],
) -> Bool {
  0 <= count <= estates.size
    and estates.size == calls.size == pots.size == before.size == after.size
    and after.sum(paid_to_bank)
      == before.sum(paid_to_bank) + calls[..count].sum(call => call.brings)
    and every i, estate in estates {
      if i < count and estate.turn == turn {
        is_payout_of(estate, after[i])
          and after[i].pot == pots[i]
          and asked_by_bank(after[i]) == calls[i].asked
          and paid_to_bank(after[i]) == calls[i].brings
      } else {
        after[i] == before[i]
      }
    }
}

// Answering those calls takes the sale on by a turn.
proof fn turn_is_settled(
  calls: [Call],
  pots: [Cents],
  turn: Int,
  estates: [Estate],
  borrower: Size,
  loan: Cents,
  before: [Payout],
  after: [Payout],
) {
  require is_settled_before(turn, estates, borrower, loan, before)
    and turn != estates[borrower].turn
  require has_answered(estates.size, calls, pots, turn, estates, before, after)
  require are_calls_at(calls, turn, pots, before.map(paid_to_bank), estates, borrower, loan)
  require every i, estate in estates { pots[i] == estate.proceeds + passed_to(i, estates, before) }
  claim is_settled_before(turn + 1, estates, borrower, loan, after)

  prove after.map(paid_to_bank) == added(before.map(paid_to_bank), calls.map(call => call.brings))
  prove is_called_in_turn(estates, borrower, loan, after)
  prove every i, estate in estates {
    if estate.turn <= turn {
      passed_to(i, estates, after) == passed_to(i, estates, before)
    }
  }
}

// Sharing out an amount that repays the loan, or all that's unpaid, gives such calls.
proof fn calls_are_sound(
  calls: [Call],
  wanted: Cents,
  standings: [Standing?],
  turn: Int,
  pots: [Cents],
  paid: [Int],
  estates: [Estate],
  borrower: Size,
  loan: Cents,
) {
  require borrower < estates.size and pots.size == estates.size == paid.size == standings.size
  require every i, estate in estates {
    match standings[i] {
      some(held) => estate.turn == turn
        and estate.bank_rank is not none
        and every asked: Cents { dividend(held, asked) == paid_on(asked, pots[i], estate) }
      none => estate.turn != turn or estate.bank_rank is none
    }
  }

  require calls == call_on(standings, loan, wanted) and paid.sum() + wanted <= loan
  require if will_be_repaid(turn, paid, estates, borrower, loan) { wanted == 0 }
  require paid.sum() + wanted == loan
    or (turn < estates[borrower].turn
      and repays(added(paid, split(wanted, offers_of(standings, loan))), estates, borrower, loan))
  claim are_calls_at(calls, turn, pots, paid, estates, borrower, loan)

  brought = calls.map(call => call.brings)
  prove if brought.sum() == wanted {
    will_be_repaid(turn + 1, added(paid, brought), estates, borrower, loan)
  }

  prove every i, call in calls { call.brings == paid_on(call.asked, pots[i], estates[i]) }
}
