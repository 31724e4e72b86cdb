// The proof that a company's stages list all of each payment, and list it once.

part of stages

spec fn paid_at(stage: Stage, payment: Payment) -> Int {
  (by_first, by_second) = (payment.by_first else 0, payment.by_second else 0)
  match stage {
    :first_charge => by_first
    :second_charge => by_second
    :by_rank => payment.paid - by_first - by_second
  }
}

spec fn paid_to_all(stage: Stage, payments: [Payment]) -> Int {
  payments.sum(payment => paid_at(stage, payment))
}

spec fn paid_to_bank_at(stage: Stage, payments: [Payment]) -> Int {
  payments.sum(payment => if payment.is_to_bank() { paid_at(stage, payment) } else { 0 })
}

proof fn stages_add_up(payments: [Payment]) {
  claim paid_to_all(:first_charge, payments)
      + paid_to_all(:second_charge, payments)
      + paid_to_all(:by_rank, payments)
    == payments.sum(payment => payment.paid)
  claim paid_to_bank_at(:first_charge, payments)
      + paid_to_bank_at(:second_charge, payments)
      + paid_to_bank_at(:by_rank, payments)
    == payments.sum(payment => if payment.is_to_bank() { payment.paid } else { 0 })
}

// Whether these are the transfers that one stage makes of some payments.
spec fn lists_stage(
  listed: [Transfer],
  stage: Stage,
  payer: Size,
  payments: [Payment],
  outcome: Outcome,
) -> Bool {
  (every transfer in listed {
    transfer.payer == payer
      and transfer.purpose is :creditor(_, its_stage)
      and its_stage == stage
      and is_in_sale(transfer, outcome)
  })
    and (every ground: Ground {
      times_listed(payer, :creditor(ground, stage), listed)
        == if is_listed(payer, :creditor(ground, stage), outcome) {
          payments.count(payment => payment.ground == ground)
        } else {
          0
        }
    })
    and is_in_order(listed, outcome)
    and total_paid(listed) == paid_to_all(stage, payments)
    and total_to_bank(listed) == paid_to_bank_at(stage, payments)
}

// Whether these are the transfers that a company makes for its costs.
spec fn lists_costs(listed: [Transfer], payer: Size, outcome: Outcome) -> Bool {
  require payer < outcome.sale.payouts.size

  (every transfer in listed {
    transfer.payer == payer and transfer.purpose == :costs and is_in_sale(transfer, outcome)
  })
    and listed.size == (if is_listed(payer, :costs, outcome) { 1 } else { 0 })
    and total_paid(listed) == outcome.sale.payouts[payer].costs_paid
}

proof fn counts_its_own(
  purpose: Purpose,
  listed: [Transfer],
  own: Stage,
  payer: Size,
  payments: [Payment],
  outcome: Outcome,
) {
  require lists_stage(listed, own, payer, payments, outcome)
  require every ground: Ground {
    payments.count(payment => payment.ground == ground)
      == if owes(payer, ground, outcome) { 1 } else { 0 }
  }

  claim times_listed(payer, purpose, listed)
    == if purpose is :creditor(_, stage) and stage == own and is_listed(payer, purpose, outcome) {
      1
    } else {
      0
    }
}
