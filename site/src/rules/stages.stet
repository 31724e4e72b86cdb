// A company's payments, taken apart into the stages at which they're made.

import ./money { Cents }
import ./payout { outlay }
import ./report { Ground, Outcome, Payment, creditor_of, owes, was_made }
import ./round { holds }

part proofs/stages

// The costs are paid with the ranks, as if they were the best of them.
pub type Stage = first_charge | second_charge | by_rank

// One stage of a payment, with the position of the company that makes it. `asked` is what was still
// owed at that stage.
pub data Transfer { payer: Size, payment: Payment, stage: Stage, asked: Cents, paid: Cents }

pub fn Transfer.label(self) -> Str {
  match @stage {
    :first_charge => "First charge"
    :second_charge => "Second charge"
    :by_rank => @payment.rank_label()
  }
}

// A creditor has a transfer for each kind of charge that it holds and one for its rank, but no more
// once it's paid in full. Where the bank has no ground, its charges are idle, and have none.
pub spec fn is_listed(payer: Int, ground: Ground, stage: Stage, outcome: Outcome) -> Bool {
  if not owes(payer, ground, outcome) { return false }
  if ground == :costs { return stage == :by_rank }

  (payout, creditor) = (outcome.sale.payouts[payer], creditor_of(ground))
  is_first = holds(creditor, payout.charges.first.pledges)
  is_second = holds(creditor, payout.charges.second.pledges)
  match stage {
    :first_charge => is_first
    :second_charge => is_second and (not is_first or payout.charges.second.owed[creditor] > 0)
    :by_rank => not (is_first or is_second) or payout.ranked.demands[creditor].owed > 0
  }
}

// Whether a transfer has the figures of its stage in the sale.
pub spec fn is_in_sale(transfer: Transfer, outcome: Outcome) -> Bool {
  if not was_made(transfer.payment, transfer.payer, outcome) { return false }
  if transfer.payment.ground == :costs {
    return transfer.asked == transfer.payment.asked and transfer.paid == transfer.payment.paid
  }

  (payout, creditor) = (outcome.sale.payouts[transfer.payer], creditor_of(transfer.payment.ground))
  (first, second) = (payout.charges.first, payout.charges.second)
  match transfer.stage {
    :first_charge =>
      transfer.asked == first.owed[creditor] and transfer.paid == first.taken[creditor]
    :second_charge =>
      transfer.asked == second.owed[creditor] and transfer.paid == second.taken[creditor]
    :by_rank => transfer.asked == payout.ranked.demands[creditor].owed
      and transfer.paid == payout.ranked.paid[creditor]
  }
}

pub spec fn times_listed(payer: Int, ground: Ground, stage: Stage, listed: [Transfer]) -> Int {
  listed.count(
    transfer => transfer.payer == payer
      and transfer.payment.ground == ground
      and transfer.stage == stage
  )
}

pub spec fn total_paid(listed: [Transfer]) -> Int { listed.sum(transfer => transfer.paid) }

pub spec fn total_to_bank(listed: [Transfer]) -> Int {
  listed.sum(transfer => if transfer.payment.is_to_bank() { transfer.paid } else { 0 })
}

// Whether one company makes both, and the first is at an earlier stage, or else of a better rank.
pub spec fn outranks(first: Transfer, second: Transfer) -> Bool {
  first.payer == second.payer
    and (Int(first.stage) < Int(second.stage)
      or (first.stage == second.stage and first.payment.is_ahead_of(second.payment)))
}

// The transfers of the company at `payer`, in the order that it makes them.
pub fn transfers_of(payer: Size, outcome: Outcome) -> List<Transfer> {
  proved require payer < outcome.sale.payouts.size
  claim every transfer in result { transfer.payer == payer and is_in_sale(transfer, outcome) }
  claim every ground: Ground {
    every stage: Stage {
      times_listed(payer, ground, stage, result)
        == if is_listed(payer, ground, stage, outcome) { 1 } else { 0 }
    }
  }

  claim every j, later in result {
    every i in 0..j { not outranks(later, result[i]) }
  }

  claim total_paid(result) == outlay(outcome.sale.payouts[payer])
  claim total_to_bank(result) == outcome.sale.payouts[payer].paid[0]

  payments = report.payments_of(payer, outcome)
  firsts = transfers_at(:first_charge, payer, payments, outcome)
  seconds = transfers_at(:second_charge, payer, payments, outcome)
  ranked = transfers_at(:by_rank, payer, payments, outcome)
  proof stages_add_up(payments)
  prove every ground: Ground {
    every stage: Stage {
      times_listed(payer, ground, stage, firsts + seconds + ranked)
        == if is_listed(payer, ground, stage, outcome) { 1 } else { 0 }
    }
  } by {
    counts_its_own(ground, stage, firsts, :first_charge, payer, payments, outcome)
    counts_its_own(ground, stage, seconds, :second_charge, payer, payments, outcome)
    counts_its_own(ground, stage, ranked, :by_rank, payer, payments, outcome)
    prove if is_listed(payer, ground, stage, outcome) {
      payments.count(payment => payment.ground == ground) == 1
    }
  }

  firsts + seconds + ranked
}

fn transfers_at(
  stage: Stage,
  payer: Size,
  payments: [Payment],
  outcome: Outcome,
) -> List<Transfer> {
  proved require every j, later in payments {
    was_made(later, payer, outcome) and every i in 0..j { not later.is_ahead_of(payments[i]) }
  }

  claim lists_stage(result, stage, payer, payments, outcome)

  var listed = List<Transfer>()
  for done, payment in payments {
    invariant lists_stage(listed, stage, payer, payments[..done], outcome)
    invariant every transfer in listed {
      every i in done..payments.size { not payments[i].is_ahead_of(transfer.payment) }
    }

    if transfer_at(stage, payer, payment, outcome) is some(transfer) { listed.push(transfer) }
  }

  listed
}

// Only the claims read `outcome`.
fn transfer_at(stage: Stage, payer: Size, payment: Payment, outcome: Outcome) -> Transfer? {
  proved require was_made(payment, payer, outcome)
  claim (result is not none) == is_listed(payer, payment.ground, stage, outcome)
  claim (result?.paid else 0) == paid_at(stage, payment)
  claim if result is some(transfer) {
    transfer.payer == payer
      and transfer.payment == payment
      and transfer.stage == stage
      and is_in_sale(transfer, outcome)
  }

  (earlier, paid): (Cents?, Cents) = match stage {
    :first_charge => (none, try payment.by_first)
    :second_charge => (payment.by_first, try payment.by_second)
    :by_rank => (payment.by_charges(), payment.paid - (payment.by_charges() else 0))
  }

  if earlier == payment.asked { return none }
  Transfer { payer, payment, stage, asked: payment.asked - (earlier else 0), paid }
}
