// A sale's payments, matched up again with the names of those who got them.

import ./creditors { bank_position, debt_position }
import ./group { Discount, Group, is_sale_of }
import ./money { Cents }
import ./payout { asked_by_bank, outlay, paid_to_bank }
import ./round { holds }
import ./sale { Sale }
import ./waterfall { Rank }

// A sale knows no names, so it's kept with its group. Only `Outcome.new` can pair the two.
pub type Outcome { pub readonly group: Group, pub readonly sale: Sale }
  claim is_sale_of(@sale, @group)

pub fn Outcome.new(group: Group, discount: Discount) -> Outcome {
  claim result.group == group and result.sale == group.sell(discount)

  Outcome { group, sale: group.sell(discount) }
}

// Why a company pays someone. A debt is known by its position among the company's debts.
pub type Ground = costs | loan | guarantee | debt(Size)

// The creditor's position in its company's payout. The costs have none.
pub spec fn creditor_of(ground: Ground) -> Int {
  if ground is :debt(at) { at + 1 } else { 0 }
}

// All that one creditor claims and gets from one company.
pub data Payment {
  key ground: Ground,
  name: Text,
  // None for the costs, which are ahead of every rank.
  rank: Rank?,
  asked: Cents,
  paid: Cents,
  // What its first charges and its second brought, or none where it has no such charge.
  by_first: Cents?,
  by_second: Cents?,
}

// None for a creditor that holds no charge.
pub fn Payment.by_charges(self) -> Cents? {
  if @by_first is none and @by_second is none {
    none
  } else {
    (@by_first else 0) + (@by_second else 0)
  }
}

pub fn Payment.is_to_bank(self) -> Bool { @ground is :loan | :guarantee }

pub fn Payment.rank_label(self) -> Str { @rank?.label else "Costs" }

pub spec fn Payment.is_ahead_of(self, other: Payment) -> Bool {
  later = other.rank else return false
  if @rank is some(rank) { rank.is_ahead_of(later) } else { true }
}

// Whether the company at `position` has this reason to pay.
pub spec fn owes(position: Int, ground: Ground, outcome: Outcome) -> Bool {
  group = outcome.group
  0 <= position < group.companies.size and match ground {
    :costs => outcome.sale.estates[position].costs > 0
    :loan => group.companies[position].id == group.loan.borrower
    :guarantee => group.companies[position].id != group.loan.borrower
      and group.companies[position].guarantee is not none
    :debt(at) => at < group.companies[position].debts.size
  }
}

// Whether the company at `position` made this payment in the sale, and it has the right name.
pub spec fn was_made(payment: Payment, position: Int, outcome: Outcome) -> Bool {
  (group, sale) = (outcome.group, outcome.sale)
  if not owes(position, payment.ground, outcome) { return false }

  payout = sale.payouts[position]
  if payment.ground == :costs {
    return payment.name == "Costs of sale"
      and payment.rank is none
      and payment.asked == payout.costs_owed
      and payment.paid == payout.costs_paid
      and payment.by_first is none
      and payment.by_second is none
  }

  demand = creditor_of(payment.ground)
  (first, second) = (payout.charges.first, payout.charges.second)
  payment.rank == payout.demands[demand].rank
    and payment.asked == payout.demands[demand].owed
    and payment.paid == payout.paid[demand]
    and (payment.by_first is not none) == holds(demand, first.pledges)
    and (payment.by_second is not none) == holds(demand, second.pledges)
    and (payment.by_first else 0) == first.taken[demand]
    and (payment.by_second else 0) == second.taken[demand]
    and match payment.ground {
      :costs => false
      :loan => payment.name == "Bank's loan"
      :guarantee => payment.name == "Bank's guarantee"
      :debt(at) => payment.name == group.companies[position].debts[at].name
    }
}

// The payments of the company at `position`: any costs, and then the best rank first.
pub fn payments_of(position: Size, outcome: Outcome) -> List<Payment> {
  claim every payment in result { was_made(payment, position, outcome) }

  // Each creditor is listed once.
  claim every ground: Ground {
    result.count(payment => payment.ground == ground)
      == if owes(position, ground, outcome) { 1 } else { 0 }
  }

  claim every j, later in result {
    every i in 0..j { not later.is_ahead_of(result[i]) }
  }

  claim result.sum(payment => payment.paid) == outlay(outcome.sale.payouts[position])
  claim result.sum(payment => if payment.is_to_bank() { payment.paid } else { 0 })
    == outcome.sale.payouts[position].paid[0]

  group = outcome.group
  (company, payout) = (group.companies[position], outcome.sale.payouts[position])
  var payments = List<Payment>()
  if payout.costs_owed > 0 {
    payments.push(Payment {
      ground: :costs,
      name: "Costs of sale",
      rank: none,
      asked: payout.costs_owed,
      paid: payout.costs_paid,
      by_first: none,
      by_second: none,
    })
  }

  if group.bank_rank_at(company) is some(rank) {
    is_borrower = company.id == group.loan.borrower
    payments.push(Payment {
      ground: if is_borrower { :loan } else { :guarantee },
      name: if is_borrower { "Bank's loan" } else { "Bank's guarantee" },
      rank,
      asked: asked_by_bank(payout),
      paid: paid_to_bank(payout),
      by_first: payout.charges.first.taken_by(bank_position),
      by_second: payout.charges.second.taken_by(bank_position),
    })
  }

  for at, debt in company.debts {
    invariant every ground: Ground {
      payments.count(payment => payment.ground == ground)
        == if owes(position, ground, outcome)
            and (if ground is :debt(done) { done < at } else { true }) {
              1
            } else {
              0
            }
    }

    creditor = debt_position(at)
    payments.push(Payment {
      ground: :debt(at),
      name: debt.name,
      rank: debt.rank,
      asked: debt.amount,
      paid: payout.paid[creditor],
      by_first: payout.charges.first.taken_by(creditor),
      by_second: payout.charges.second.taken_by(creditor),
    })
  }

  payments.sorted_by(payment => if payment.rank is some(rank) { Int(rank) } else { -1 })
}
