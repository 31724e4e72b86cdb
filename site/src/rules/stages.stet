// What a company pays, taken apart into the transfers that the table lists.

import ./money { Cents }
import ./payout { Payout, outlay }
import ./report {
  Ground, Outcome, Payment, costs_label, costs_name, costs_of, creditor_of, is_named, owes,
  payments_of, was_made,
}
import ./round { holds }

part proofs/stages

// The stages at which a creditor can be paid.
pub type Stage = first_charge | second_charge | by_rank

// What a transfer is for. A company makes one for each purpose, at most.
pub type Purpose = costs | creditor(Ground, Stage)

// `payer` is a company's position, `label` says why it pays at this point, and `asked` is what was
// still owed by then.
pub data Transfer {
  payer: Size,
  purpose: Purpose,
  payee: Text,
  label: Text,
  asked: Cents,
  paid: Cents,
}

pub fn Transfer.is_to_bank(self) -> Bool { @purpose is :creditor(:loan | :guarantee, _) }

pub fn Transfer.is_by_charge(self) -> Bool {
  @purpose is :creditor(_, :first_charge | :second_charge)
}

// Costs have a transfer if they come to a cent or more. A creditor has one for each kind of charge
// that it holds and one for its rank, but no more once it's paid in full. Where the bank has no
// ground, its charges are idle, and have none.
pub spec fn is_listed(payer: Int, purpose: Purpose, outcome: Outcome) -> Bool {
  match purpose {
    :costs => 0 <= payer < outcome.sale.estates.size and outcome.sale.estates[payer].costs > 0
    :creditor(ground, stage) => owes(payer, ground, outcome)
      and reaches(stage, creditor_of(ground), outcome.sale.payouts[payer])
  }
}

// Whether a creditor has a place at this stage, and wasn't paid in full at an earlier one.
spec fn reaches(stage: Stage, creditor: Int, payout: Payout) -> Bool {
  require 0 <= creditor < payout.demands.size

  is_first = holds(creditor, payout.charges.first.pledges)
  is_second = holds(creditor, payout.charges.second.pledges)
  match stage {
    :first_charge => is_first
    :second_charge => is_second and (not is_first or payout.charges.second.owed[creditor] > 0)
    :by_rank => not (is_first or is_second) or payout.ranked.demands[creditor].owed > 0
  }
}

// Whether a transfer has the right names, and the figures that its purpose has in the sale.
pub spec fn is_in_sale(transfer: Transfer, outcome: Outcome) -> Bool {
  if not is_listed(transfer.payer, transfer.purpose, outcome) { return false }

  payout = outcome.sale.payouts[transfer.payer]
  match transfer.purpose {
    :costs => transfer.payee == "Costs of sale"
      and shows(transfer, "Costs", payout.costs_owed, payout.costs_paid)
    :creditor(ground, stage) => {
      (first, second, at) = (payout.charges.first, payout.charges.second, creditor_of(ground))
      is_named(transfer.payee, transfer.payer, ground, outcome) and match stage {
        :first_charge => shows(transfer, "First charge", first.owed[at], first.taken[at])
        :second_charge => shows(transfer, "Second charge", second.owed[at], second.taken[at])
        :by_rank => shows(
          transfer,
          payout.demands[at].rank.label,
          payout.ranked.demands[at].owed,
          payout.ranked.paid[at],
        )
      }
    }
  }
}

spec fn shows(transfer: Transfer, label: Str, asked: Int, paid: Int) -> Bool {
  transfer.label == label and transfer.asked == asked and transfer.paid == paid
}

pub spec fn times_listed(payer: Int, purpose: Purpose, listed: [Transfer]) -> Int {
  listed.count(transfer => transfer.payer == payer and transfer.purpose == purpose)
}

pub spec fn total_paid(listed: [Transfer]) -> Int { listed.sum(transfer => transfer.paid) }

pub spec fn total_to_bank(listed: [Transfer]) -> Int {
  listed.sum(transfer => if transfer.is_to_bank() { transfer.paid } else { 0 })
}

// Whether one company makes both, and has to make `first` first.
pub spec fn outranks(first: Transfer, second: Transfer, outcome: Outcome) -> Bool {
  first.payer == second.payer and match (first.purpose, second.purpose) {
    (:creditor(one, stage), :creditor(other, its_stage)) if stage == its_stage =>
      has_better_rank(one, other, first.payer, outcome)
    else => place_in_order(first.purpose) < place_in_order(second.purpose)
  }
}

spec fn is_in_order(listed: [Transfer], outcome: Outcome) -> Bool {
  every j, later in listed {
    every i in 0..j { not outranks(later, listed[i], outcome) }
  }
}

spec fn place_in_order(purpose: Purpose) -> Int {
  match purpose {
    :creditor(_, :first_charge) => 1
    :creditor(_, :second_charge) => 2
    :costs => 3
    :creditor(_, :by_rank) => 4
  }
}

spec fn has_better_rank(one: Ground, other: Ground, payer: Int, outcome: Outcome) -> Bool {
  if not (owes(payer, one, outcome) and owes(payer, other, outcome)) { return false }

  demands = outcome.sale.payouts[payer].demands
  demands[creditor_of(one)].rank.is_ahead_of(demands[creditor_of(other)].rank)
}

// The transfers of the company at `payer`, in the order that it makes them.
pub fn transfers_of(payer: Size, outcome: Outcome) -> List<Transfer> {
  proved require payer < outcome.sale.payouts.size
  claim every transfer in result { transfer.payer == payer and is_in_sale(transfer, outcome) }
  claim every purpose: Purpose {
    times_listed(payer, purpose, result) == if is_listed(payer, purpose, outcome) { 1 } else { 0 }
  }

  claim is_in_order(result, outcome)
  claim total_paid(result) == outlay(outcome.sale.payouts[payer])
  claim total_to_bank(result) == outcome.sale.payouts[payer].paid[0]

  payments = payments_of(payer, outcome)
  firsts = transfers_at(:first_charge, payer, payments, outcome)
  seconds = transfers_at(:second_charge, payer, payments, outcome)
  costs = transfers_for_costs(payer, outcome)
  ranked = transfers_at(:by_rank, payer, payments, outcome)

  proof stages_add_up(payments)
  prove every purpose: Purpose {
    times_listed(payer, purpose, firsts + seconds + costs + ranked)
      == if is_listed(payer, purpose, outcome) { 1 } else { 0 }
  } by {
    counts_its_own(purpose, firsts, :first_charge, payer, payments, outcome)
    counts_its_own(purpose, seconds, :second_charge, payer, payments, outcome)
    counts_its_own(purpose, ranked, :by_rank, payer, payments, outcome)
  }

  firsts + seconds + costs + ranked
}

fn transfers_for_costs(payer: Size, outcome: Outcome) -> List<Transfer> {
  proved require payer < outcome.sale.payouts.size
  claim lists_costs(result, payer, outcome)

  costs = costs_of(payer, outcome) else return []
  [
    Transfer {
      payer,
      purpose: :costs,
      payee: costs_name,
      label: costs_label,
      asked: costs.asked,
      paid: costs.paid,
    },
  ]
}

// Only the claims read `outcome`, here and below.
fn transfers_at(
  stage: Stage,
  payer: Size,
  payments: [Payment],
  outcome: Outcome,
) -> List<Transfer> {
  proved require every j, later in payments {
    was_made(later, payer, outcome)
      and every i in 0..j { not later.rank.is_ahead_of(payments[i].rank) }
  }

  claim lists_stage(result, stage, payer, payments, outcome)

  var listed = List<Transfer>()
  for done, payment in payments {
    invariant lists_stage(listed, stage, payer, payments[..done], outcome)
    invariant every transfer in listed {
      transfer.purpose is :creditor(ground, _) and every i in done..payments.size {
        not has_better_rank(payments[i].ground, ground, payer, outcome)
      }
    }

    if transfer_at(stage, payer, payment, outcome) is some(transfer) { listed.push(transfer) }
  }

  listed
}

fn transfer_at(stage: Stage, payer: Size, payment: Payment, outcome: Outcome) -> Transfer? {
  proved require was_made(payment, payer, outcome)
  claim (result is not none) == is_listed(payer, :creditor(payment.ground, stage), outcome)
  claim (result?.paid else 0) == paid_at(stage, payment)
  claim if result is some(transfer) {
    transfer.payer == payer
      and transfer.purpose == :creditor(payment.ground, stage)
      and is_in_sale(transfer, outcome)
  }

  (label, earlier, paid): (Str, Cents?, Cents) = match stage {
    :first_charge => ("First charge", none, try payment.by_first)
    :second_charge => ("Second charge", payment.by_first, try payment.by_second)
    :by_rank =>
      (payment.rank.label, payment.by_charges(), payment.paid - (payment.by_charges() else 0))
  }

  if earlier == payment.asked { return none }
  Transfer {
    payer,
    purpose: :creditor(payment.ground, stage),
    payee: payment.name,
    label,
    asked: payment.asked - (earlier else 0),
    paid,
  }
}
