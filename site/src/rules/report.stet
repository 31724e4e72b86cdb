// A sale's payments, matched up again with the names of those who got them.

import ./group { Group }
import ./money { Cents }
import ./sale { Sale, asked_by_bank, paid_to_bank }
import ./waterfall { Rank }

// Why a company pays someone. A debt is known by its position among the company's debts.
pub type Ground = loan | guarantee | debt(Size)

pub data Payment { key ground: Ground, name: Text, rank: Rank, asked: Cents, paid: Cents }

pub fn Payment.is_to_bank(self) -> Bool { @ground is not :debt(_) }

// The payments of the company at `position`, best rank first.
pub fn payments_of(position: Size, group: Group, sale: Sale) -> List<Payment> {
  (company, payout) = (group.companies[position], sale.payouts[position])
  var payments = List<Payment>()
  if group.bank_rank_at(company) is some(rank) {
    is_borrower = company.id == group.loan.borrower
    payments.push(Payment {
      ground: if is_borrower { :loan } else { :guarantee },
      name: if is_borrower { "Bank's loan" } else { "Bank's guarantee" },
      rank,
      asked: asked_by_bank(payout),
      paid: paid_to_bank(payout),
    })
  }

  for at, debt in company.debts {
    payments.push(Payment {
      ground: :debt(at),
      name: debt.name,
      rank: debt.rank,
      asked: debt.amount,
      paid: payout.paid[at + 1],
    })
  }

  payments.sorted_by(payment => Int(payment.rank))
}
