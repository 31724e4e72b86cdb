// Every payment in a sale, in the order that it's made.

import fields
import ./group { pays_before }
import ./money { Cents }
import ./payout { outlay, paid_to_bank }
import ./report { Outcome }
import ./stages {
  Purpose, Transfer, is_in_sale, is_listed, outranks, times_listed, total_paid, total_to_bank,
  transfers_of,
}

part proofs/ledger

// The shareholders' entry has no rank, and claims nothing.
pub data Entry {
  number: Int,
  payer: Text,
  payee: Text,
  rank: Text?,
  asked: Cents?,
  paid: Cents,
  is_to_bank: Bool = false,
  is_by_charge: Bool = false,
}

pub Entry is fields.Fields

fn transfers(outcome: Outcome) -> List<Transfer> {
  spec companies = outcome.group.companies
  claim every transfer in result { is_in_sale(transfer, outcome) }

  // Each company's costs are listed once, and so is each of its creditors at each of its stages.
  claim every payer in 0..companies.size {
    every purpose: Purpose {
      times_listed(payer, purpose, result) == if is_listed(payer, purpose, outcome) { 1 } else { 0 }
    }
  }

  // None is listed after one that has to wait for it.
  claim every j, later in result {
    every i in 0..j {
      earlier = result[i]
      not pays_before(companies[later.payer], companies[earlier.payer], outcome.group.loan)
        and not outranks(later, earlier, outcome)
    }
  }

  claim total_paid(result) == outcome.sale.payouts.sum(outlay)
  claim total_to_bank(result) == outcome.sale.payouts.sum(paid_to_bank)

  sale = outcome.sale
  positions: List<Size> = List.filled_by(sale.estates.size, position => position)
  spec unsorted = positions
  order = positions.sorted_by(position => sale.estates[position].turn)
  proof each_is_listed_once(order, unsorted, outcome)
  var listed = List<Transfer>()
  for done, payer in order {
    invariant lists_payments_of(order[..done], listed, outcome)

    spec before = listed
    added = transfers_of(payer, outcome)
    listed += added
    proof one_more_payer(order[..done], payer, before, added, listed, outcome)
  }

  listed
}

pub fn entries(outcome: Outcome) -> List<Entry> {
  // There's an entry for each transfer, and then the shareholders'.
  spec listed = transfers(outcome)
  claim result.size == listed.size + 1
  claim every i, entry in result { entry.number == i + 1 }
  claim every i, transfer in listed {
    entry = result[i]
    entry.payer == outcome.group.companies[transfer.payer].name
      and entry.payee == transfer.payee
      and entry.rank == transfer.label
      and entry.asked == transfer.asked
      and entry.paid == transfer.paid
      and entry.is_to_bank == (transfer.purpose is :creditor(:loan | :guarantee, _))
      and entry.is_by_charge == (transfer.purpose is :creditor(_, :first_charge | :second_charge))
  }

  claim result.last() is some(last)
    and last.payer == outcome.group.companies[0].name
    and last.paid == outcome.sale.payouts[0].surplus

  // The entries add up to the sale proceeds, and the bank's to its recovery, to the cent.
  claim result.sum(entry => entry.paid) == outcome.sale.estates.sum(estate => estate.proceeds)
  claim result.sum(entry => if entry.is_to_bank { entry.paid } else { 0 })
    == outcome.sale.recovered()

  companies = outcome.group.companies
  var ledger = List<Entry>()
  for transfer in transfers(outcome) {
    ledger.push(Entry {
      number: ledger.size + 1,
      payer: companies[transfer.payer].name,
      payee: transfer.payee,
      rank: transfer.label,
      asked: transfer.asked,
      paid: transfer.paid,
      is_to_bank: transfer.is_to_bank(),
      is_by_charge: transfer.is_by_charge(),
    })
  }

  ledger.push(Entry {
    number: ledger.size + 1,
    payer: companies[0].name,
    payee: "Shareholders",
    rank: none,
    asked: none,
    paid: outcome.sale.totals().leftover,
  })

  ledger
}
