// Every payment in a sale, in the order that it's made.

import fields
import ./group { Group }
import ./money { Cents }
import ./report
import ./sale { Sale }

// The shareholders' entry has no rank, and claims nothing.
pub data Entry {
  number: Int,
  payer: Text,
  payee: Text,
  rank: Text?,
  asked: Cents?,
  paid: Cents,
  is_to_bank: Bool = false,
}

pub Entry is fields.Fields

pub fn entries(group: Group, sale: Sale) -> List<Entry> {
  positions: List<Size> = List.filled_by(group.companies.size, position => position)
  var ledger = List<Entry>()
  for position in positions.sorted_by(position => sale.estates[position].turn) {
    for payment in report.payments_of(position, group, sale) {
      ledger.push(Entry {
        number: ledger.size + 1,
        payer: group.companies[position].name,
        payee: payment.name,
        rank: payment.rank.label,
        asked: payment.asked,
        paid: payment.paid,
        is_to_bank: payment.is_to_bank(),
      })
    }
  }

  ledger.push(Entry {
    number: ledger.size + 1,
    payer: group.companies[0].name,
    payee: "Shareholders",
    rank: none,
    asked: none,
    paid: sale.totals().leftover,
  })

  ledger
}
