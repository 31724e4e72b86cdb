// A company's payments, taken apart into the stages at which they're made.

import ./money { Cents }
import ./report { Ground, Outcome, Payment, creditor_of, owes, was_made }
import ./round { holds }

pub type Stage = first_charge | second_charge | by_rank

// One stage of a payment, with the position of the company that makes it. `asked` is what was still
// owed at that stage.
pub data Transfer { payer: Size, payment: Payment, stage: Stage, asked: Cents, paid: Cents }

pub fn Transfer.label(self) -> Str {
  match @stage {
    :first_charge => "First charge"
    :second_charge => "Second charge"
    :by_rank => @payment.rank.label
  }
}

// A creditor has a transfer for each kind of charge that it holds and one for its rank, but no more
// once it's paid in full. Where the bank has no ground, its charges are idle, and have none.
pub spec fn is_listed(payer: Int, ground: Ground, stage: Stage, outcome: Outcome) -> Bool {
  if not owes(payer, ground, outcome.group) { return false }

  (payout, creditor) = (outcome.sale.payouts[payer], creditor_of(ground))
  is_first = holds(creditor, payout.charges.first.pledges)
  is_second = holds(creditor, payout.charges.second.pledges)
  match stage {
    :first_charge => is_first
    :second_charge => is_second and (not is_first or payout.charges.second.owed[creditor] > 0)
    :by_rank => not (is_first or is_second) or payout.ranked.demands[creditor].owed > 0
  }
}

// Whether a transfer has the figures of its stage in the sale.
pub spec fn is_in_sale(transfer: Transfer, outcome: Outcome) -> Bool {
  if not was_made(transfer.payment, transfer.payer, outcome) { return false }

  (payout, creditor) = (outcome.sale.payouts[transfer.payer], creditor_of(transfer.payment.ground))
  (first, second) = (payout.charges.first, payout.charges.second)
  match transfer.stage {
    :first_charge =>
      transfer.asked == first.owed[creditor] and transfer.paid == first.taken[creditor]
    :second_charge =>
      transfer.asked == second.owed[creditor] and transfer.paid == second.taken[creditor]
    :by_rank => transfer.asked == payout.ranked.demands[creditor].owed
      and transfer.paid == payout.ranked.paid[creditor]
  }
}

pub spec fn times_listed(payer: Int, ground: Ground, stage: Stage, listed: [Transfer]) -> Int {
  listed.count(
    transfer => transfer.payer == payer
      and transfer.payment.ground == ground
      and transfer.stage == stage
  )
}

pub spec fn total_paid(listed: [Transfer]) -> Int { listed.sum(transfer => transfer.paid) }

pub spec fn total_to_bank(listed: [Transfer]) -> Int {
  listed.sum(transfer => if transfer.payment.is_to_bank() { transfer.paid } else { 0 })
}

// Whether one company makes both, and the first is at an earlier stage, or else of a better rank.
pub spec fn outranks(first: Transfer, second: Transfer) -> Bool {
  first.payer == second.payer
    and (Int(first.stage) < Int(second.stage)
      or (first.stage == second.stage and first.payment.rank.is_ahead_of(second.payment.rank)))
}

// The transfers of the company at `payer`, in the order that it makes them.
pub fn transfers_of(payer: Size, outcome: Outcome) -> List<Transfer> {
  claim every transfer in result { transfer.payer == payer and is_in_sale(transfer, outcome) }
  claim every ground: Ground {
    every stage: Stage {
      times_listed(payer, ground, stage, result)
        == if is_listed(payer, ground, stage, outcome) { 1 } else { 0 }
    }
  }

  claim every j, later in result {
    every i in 0..j { not outranks(later, result[i]) }
  }

  claim total_paid(result) == outcome.sale.payouts[payer].paid.sum()
  claim total_to_bank(result) == outcome.sale.payouts[payer].paid[0]

  payments = report.payments_of(payer, outcome)
  transfers_at(:first_charge, payer, payments)
    + transfers_at(:second_charge, payer, payments)
    + transfers_at(:by_rank, payer, payments)
}

fn transfers_at(stage: Stage, payer: Size, payments: [Payment]) -> List<Transfer> {
  var listed = List<Transfer>()
  for payment in payments {
    if transfer_at(stage, payer, payment) is some(transfer) { listed.push(transfer) }
  }

  listed
}

fn transfer_at(stage: Stage, payer: Size, payment: Payment) -> Transfer? {
  (earlier, paid): (Cents?, Cents) = match stage {
    :first_charge => (none, try payment.by_first)
    :second_charge => (payment.by_first, try payment.by_second)
    :by_rank => (payment.by_charges(), payment.paid - (payment.by_charges() else 0))
  }

  if earlier == payment.asked { return none }
  Transfer { payer, payment, stage, asked: payment.asked - (earlier else 0), paid }
}
