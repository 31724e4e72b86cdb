// The proof that the ledger lists each payment once.

part of ledger

// The claims on `transfers`, for the companies that have been listed so far.
spec fn lists_payments_of(payers: [Size], listed: [Transfer], outcome: Outcome) -> Bool {
  opaque

  (estates, payouts) = (outcome.sale.estates, outcome.sale.payouts)
  (every payer in payers { payer < estates.size })
    and (every transfer in listed { is_in_sale(transfer, outcome) and payers.has(transfer.payer) })
    and (every payer in 0..estates.size {
      every purpose: Purpose {
        times_listed(payer, purpose, listed)
          == if is_listed(payer, purpose, outcome) { payers.count_of(payer) } else { 0 }
      }
    })
    and (every j, later in listed {
      every i in 0..j {
        estates[listed[i].payer].turn <= estates[later.payer].turn
          and not outranks(later, listed[i], outcome)
      }
    })
    and total_paid(listed) == payers.sum(payer => outlay(payouts[payer]))
    and total_to_bank(listed) == payers.sum(payer => paid_to_bank(payouts[payer]))
}

proof fn each_is_listed_once(order: [Size], positions: [Size], outcome: Outcome) {
  spec payouts = outcome.sale.payouts

  require positions.size == payouts.size and every i, position in positions { position == i }
  require is_permutation(order, positions)

  claim every payer in 0..payouts.size { order.count_of(payer) == 1 }
  claim every payer in order { payer < payouts.size }
  claim order.sum(payer => outlay(payouts[payer])) == payouts.sum(outlay)
  claim order.sum(payer => paid_to_bank(payouts[payer])) == payouts.sum(paid_to_bank)

  prove every n in 0..=payouts.size {
    every payer in 0..payouts.size {
      positions[..n].count_of(payer) == if payer < n { 1 } else { 0 }
    }
  }

  prove positions.sum(payer => paid_to_bank(payouts[payer])) == payouts.sum(paid_to_bank)
}

proof fn one_more_payer(
  payers: [Size],
  payer: Size,
  before: [Transfer],
  added: [Transfer],
  after: [Transfer],
  outcome: Outcome,
) {
  spec estates = outcome.sale.estates

  require lists_payments_of(payers, before, outcome) and payer < estates.size
  require every other in payers {
    other < estates.size and other != payer and estates[other].turn <= estates[payer].turn
  }

  require added == transfers_of(payer, outcome) and after == before + added

  claim lists_payments_of(payers + [payer], after, outcome)

  all = payers + [payer]
  payouts = outcome.sale.payouts
  prove every transfer in before {
    transfer.payer != payer
      and transfer.payer < estates.size
      and estates[transfer.payer].turn <= estates[payer].turn
  }

  prove every j in before.size..after.size {
    after[j].payer == payer and after[j] == added[j - before.size]
  }

  prove every transfer in after { is_in_sale(transfer, outcome) and all.has(transfer.payer) }

  prove every other in 0..estates.size {
    every purpose: Purpose { other == payer or times_listed(other, purpose, added) == 0 }
  }

  prove every other in 0..estates.size {
    every purpose: Purpose {
      times_listed(other, purpose, after)
        == if is_listed(other, purpose, outcome) { all.count_of(other) } else { 0 }
    }
  }

  prove total_paid(added) == outlay(payouts[payer])
    and total_to_bank(added) == paid_to_bank(payouts[payer])
}
