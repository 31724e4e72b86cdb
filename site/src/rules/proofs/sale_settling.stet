// The proof that settling a sale turn by turn keeps a Sale's rules.

part of sale

// The claims on a Sale, for the companies that have had their turn.
spec fn is_settled_before(
  turn: Int,
  estates: [Estate],
  borrower: Size,
  loan: Cents,
  payouts: [Payout],
) -> Bool {
  is_deal(estates, borrower)
    and payouts.size == estates.size
    and payouts.sum(paid_to_bank) <= loan
    and is_called_in_turn(estates, borrower, loan, payouts)
    and (turn <= estates[borrower].turn
      or answers_in_full(estates[borrower], loan, payouts[borrower]))
    and (if needs_no_help(estates, borrower, loan) {
      spares_guarantors(borrower, payouts)
        and will_be_repaid(turn, estates, borrower, loan, payouts)
    })
    and every i, estate in estates {
      if estate.turn < turn {
        has_paid(i, estates, payouts)
          and asked_by_bank(payouts[i]) <= loan
          and (estate.bank_rank is none
            or asked_by_bank(payouts[i]) == loan
            or will_be_repaid(turn, estates, borrower, loan, payouts))
      } else {
        asked_by_bank(payouts[i]) == 0 and paid_to_bank(payouts[i]) == 0
      }
    }
}

// Whether the bank needs nothing more from guarantors.
spec fn will_be_repaid(
  turn: Int,
  estates: [Estate],
  borrower: Size,
  loan: Cents,
  payouts: [Payout],
) -> Bool {
  require borrower < estates.size

  payouts.sum(paid_to_bank) == loan
    or (turn <= estates[borrower].turn
      and repays(payouts.map(paid_to_bank), estates, borrower, loan))
}
