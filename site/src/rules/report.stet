// A sale's payments, matched up again with the names of those who got them.

import ./creditors { bank_position, debt_position }
import ./group { Discount, Group, is_sale_of }
import ./money { Cents }
import ./payout { asked_by_bank, outlay, paid_to_bank }
import ./round { holds }
import ./sale { Sale }
import ./waterfall { Rank }

// A sale knows no names, so it's kept with its group. Only `Outcome.new` can pair the two.
pub type Outcome { pub readonly group: Group, pub readonly sale: Sale }
  claim is_sale_of(@sale, @group)

pub fn Outcome.new(group: Group, discount: Discount) -> Outcome {
  claim result.group == group and result.sale == group.sell(discount)

  Outcome { group, sale: group.sell(discount) }
}

// Why a company owes a creditor. A debt is known by its position among the company's debts.
pub type Ground = loan | guarantee | debt(Size)

// All that one creditor claims and gets from one company.
pub data Payment {
  ground: Ground,
  name: Text,
  rank: Rank,
  asked: Cents,
  paid: Cents,
  // What its first charges and its second brought, or none where it has no such charge.
  by_first: Cents?,
  by_second: Cents?,
}

// None for a creditor that holds no charge.
pub fn Payment.by_charges(self) -> Cents? {
  if @by_first is none and @by_second is none {
    none
  } else {
    (@by_first else 0) + (@by_second else 0)
  }
}

pub fn Payment.is_to_bank(self) -> Bool { @ground is :loan | :guarantee }

// The creditor's position in its company's payout.
pub spec fn creditor_of(ground: Ground) -> Int {
  match ground {
    :loan | :guarantee => 0
    :debt(at) => at + 1
  }
}

// Whether the company at `position` has this creditor.
pub spec fn owes(position: Int, ground: Ground, outcome: Outcome) -> Bool {
  group = outcome.group
  0 <= position < group.companies.size and match ground {
    :loan => group.companies[position].id == group.loan.borrower
    :guarantee => group.companies[position].id != group.loan.borrower
      and group.companies[position].guarantee is not none
    :debt(at) => at < group.companies[position].debts.size
  }
}

// Whether it has this creditor, by this name.
pub spec fn is_named(name: Str, position: Int, ground: Ground, outcome: Outcome) -> Bool {
  owes(position, ground, outcome) and match ground {
    :loan => name == "Bank's loan"
    :guarantee => name == "Bank's guarantee"
    :debt(at) => name == outcome.group.companies[position].debts[at].name
  }
}

// Whether the company at `position` made this payment in the sale, and it has the right name.
pub spec fn was_made(payment: Payment, position: Int, outcome: Outcome) -> Bool {
  if not is_named(payment.name, position, payment.ground, outcome) { return false }

  (payout, creditor) = (outcome.sale.payouts[position], creditor_of(payment.ground))
  (first, second) = (payout.charges.first, payout.charges.second)
  payment.rank == payout.demands[creditor].rank
    and payment.asked == payout.demands[creditor].owed
    and payment.paid == payout.paid[creditor]
    and (payment.by_first is not none) == holds(creditor, first.pledges)
    and (payment.by_second is not none) == holds(creditor, second.pledges)
    and (payment.by_first else 0) == first.taken[creditor]
    and (payment.by_second else 0) == second.taken[creditor]
}

// What the company at `position` pays its creditors, the best rank first.
pub fn payments_of(position: Size, outcome: Outcome) -> List<Payment> {
  claim every payment in result { was_made(payment, position, outcome) }

  // Each creditor is listed once.
  claim every ground: Ground {
    result.count(payment => payment.ground == ground)
      == if owes(position, ground, outcome) { 1 } else { 0 }
  }

  claim every j, later in result {
    every i in 0..j { not later.rank.is_ahead_of(result[i].rank) }
  }

  claim result.sum(payment => payment.paid) == outcome.sale.payouts[position].paid.sum()
  claim result.sum(payment => if payment.is_to_bank() { payment.paid } else { 0 })
    == outcome.sale.payouts[position].paid[0]

  group = outcome.group
  (company, payout) = (group.companies[position], outcome.sale.payouts[position])
  var payments = List<Payment>()
  if group.bank_rank_at(company) is some(rank) {
    is_borrower = company.id == group.loan.borrower
    payments.push(Payment {
      ground: if is_borrower { :loan } else { :guarantee },
      name: if is_borrower { "Bank's loan" } else { "Bank's guarantee" },
      rank,
      asked: asked_by_bank(payout),
      paid: paid_to_bank(payout),
      by_first: payout.charges.first.taken_by(bank_position),
      by_second: payout.charges.second.taken_by(bank_position),
    })
  }

  for at, debt in company.debts {
    invariant every ground: Ground {
      payments.count(payment => payment.ground == ground)
        == if owes(position, ground, outcome)
            and (if ground is :debt(done) { done < at } else { true }) {
              1
            } else {
              0
            }
    }

    creditor = debt_position(at)
    payments.push(Payment {
      ground: :debt(at),
      name: debt.name,
      rank: debt.rank,
      asked: debt.amount,
      paid: payout.paid[creditor],
      by_first: payout.charges.first.taken_by(creditor),
      by_second: payout.charges.second.taken_by(creditor),
    })
  }

  payments.sorted_by(payment => Int(payment.rank))
}

// What the sale of one company's assets cost, and how much of that it paid. Costs are owed to no
// creditor, so they have no rank and hold no charge.
pub data Costs { asked: Cents, paid: Cents }

// What the page shows for the costs, in place of a creditor's name and of its rank.
pub const costs_name = "Costs of sale"
pub const costs_label = "Costs"

// None unless they come to a cent or more.
pub fn costs_of(position: Size, outcome: Outcome) -> Costs? {
  require position < outcome.sale.payouts.size
  claim (result is none) == (outcome.sale.estates[position].costs == 0)
  claim (result?.asked else 0) == outcome.sale.payouts[position].costs_owed
  claim (result?.paid else 0) == outcome.sale.payouts[position].costs_paid

  payout = outcome.sale.payouts[position]
  if payout.costs_owed == 0 { return none }
  Costs { asked: payout.costs_owed, paid: payout.costs_paid }
}

// One line of what a company's card says that it pays.
pub type Line = costs(Costs) | creditor(Payment)

pub fn Line.paid(self) -> Cents {
  match self {
    :costs(costs) => costs.paid
    :creditor(payment) => payment.paid
  }
}

// The lines of the company at `position`: any costs, and then its creditors.
pub fn lines_of(position: Size, outcome: Outcome) -> List<Line> {
  spec payments = payments_of(position, outcome)
  spec costs = costs_of(position, outcome)
  spec first = if costs is none { 0 } else { 1 }
  claim result.size == first + payments.size
  claim if costs is some(owed) { result[0] == :costs(owed) }
  claim every i, payment in payments { result[first + i] == :creditor(payment) }
  claim result.sum(line => line.paid()) == outlay(outcome.sale.payouts[position])

  var lines = List<Line>()
  if costs_of(position, outcome) is some(owed) { lines.push(:costs(owed)) }
  lines + payments_of(position, outcome).map(payment => Line.creditor(payment))
}
