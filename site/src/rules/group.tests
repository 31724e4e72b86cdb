import ./examples
import ./model { Books }
import ./money
import ./outline
import ./payout { asked_by_bank, paid_to_bank }
import ./plans {
  Plan, Tangle, Web, group_from, group_from_tangle, group_from_web, in_dollars, unpledged,
}
import ./sale { Totals }
import ./samples { firm, million }

fn books_in(sale: Sale) -> List<Books> {
  sale.payouts.map(payout => Books {
    pot: payout.pot,
    costs: payout.costs_owed,
    to_costs: payout.costs_paid,
    asked_by_bank: asked_by_bank(payout),
    to_bank: paid_to_bank(payout),
    to_debts: payout.paid[1..].map(cents => Int(cents)),
    by_first: payout.charges.first.taken.map(cents => Int(cents)),
    by_second: payout.charges.second.taken.map(cents => Int(cents)),
    surplus: payout.surplus,
  })
}

test "every company pays every creditor what the model does" (plan: Plan, discount: Discount) {
  for group in [group_from(plan), unpledged(group_from(plan))] {
    expect books_in(group.sell(discount)) == model.books_of(group, discount)
  }
}

test "tangled charges pay what they do in the model" (tangle: Tangle, discount: Discount) {
  group = group_from_tangle(tangle)
  for percent in [0, discount] {
    books = model.books_of(group, percent)
    expect books_in(group.sell(percent)) == books
    expect group.recovery(percent) == books.sum(each => each.to_bank)
  }
}

test "guarantors on one level pay the least that repays the loan, as in the model" (web: Web) {
  for group in [group_from_web(web), unpledged(group_from_web(web))] {
    expect books_in(group.sell(0)) == model.books_of(group, 0)
  }
}

// Rounding can move a cent in each company's sharing, and one for each guarantor.
fn expect_only_the_bank_gains(group: Group, discount: Discount) {
  companies = group.companies.map(company => Company { ..company, guarantee: none })
  without = books_in(Group { ..group, companies }.sell(discount))
  odd_cents = 1 + group.companies.count(company => company.guarantee is not none)
  for position, books in books_in(group.sell(discount)) {
    expect books.surplus <= without[position].surplus + odd_cents
    for at, paid in books.to_debts { expect paid <= without[position].to_debts[at] + odd_cents }
  }
}

test "guarantees leave nobody but the bank better off" (
  plan: Plan,
  discount: Discount,
  web: Web,
  tangle: Tangle,
) {
  expect_only_the_bank_gains(group_from_tangle(tangle), discount)
  expect_only_the_bank_gains(group_from(plan), discount)
  expect_only_the_bank_gains(group_from_web(web), 0)
}

// This tries every choice of borrower and of guarantees, on amounts that often overpay the bank.
test "a parent and two sisters share the load as the model does" {
  guarantees: List<Rank?> = [none, :secured, :unsecured, :subordinated]
  var group = Group {
    loan: Loan {
      amount: each(1, 7, 13),
      rank: each(Rank.secured, :unsecured),
      borrower: CompanyId(each(0..3)),
    },
    companies: [
      firm(2, 0, has: 9, owes: 4),
      firm(0, 1, has: 11, owes: 7),
      firm(1, 1, has: 8, owes: 3),
    ],
  }

  for choice in 0..guarantees.size.pow(3) {
    for at in 0..3 {
      group.companies[at].guarantee = guarantees[choice / guarantees.size.pow(at) % guarantees.size]
    }

    for discount in [0, 30, 60, 90] {
      expect books_in(group.sell(discount)) == model.books_of(group, discount)
    }
  }
}

// A second model, with no charges, no turns and no claims cut back: what the bank would collect
// from a branch by claiming the whole loan everywhere, and what the branch would pass up.
fn collect(group: Group, position: Size, discount: Discount) -> (Int, Int) {
  company = group.companies[position]
  var pot = company.assets.sum(asset => asset.value * (100 - discount) / 100), collected = 0
  pot -= pot * group.cost_percent / 100
  for below in position + 1..group.companies.size {
    depth = group.companies[below].depth
    if depth <= company.depth { break }
    if depth > company.depth + 1 { continue }
    (bank, surplus) = collect(group, below, discount)
    collected += bank
    pot += surplus
  }

  bank_rank = if company.id == group.loan.borrower {
    some(group.loan.rank)
  } else {
    company.guarantee
  }

  for rank in Rank.all {
    loan = if bank_rank == rank { group.loan.amount } else { 0 }
    owed = loan + company.debts.filter(debt => debt.rank == rank).sum(debt => debt.amount)
    paid = min(pot, owed)
    if loan > 0 { collected += paid * loan / owed }
    pot -= paid
  }

  (collected, pot)
}

test "the bank recovers what it could collect everywhere, up to the loan" (
  plan: Plan,
  discount: Discount,
) {
  group = unpledged(group_from(plan))
  expect group.sell(discount).recovered() == min(collect(group, 0, discount).0, plan.loan)
  expect group.recovery(discount) == min(collect(group, 0, discount).0, plan.loan)
}

// With charges it can, by a cent that a rounded price moves. recovery.tests has such a group.
test "a deeper discount never helps the bank" (plan: Plan, tangle: Tangle, discount: Discount) {
  for group in [
    unpledged(group_from(plan)),
    in_dollars(group_from(plan)),
    in_dollars(group_from_tangle(tangle)),
  ] {
    expect group.sell(min(discount + 1, 100)).recovered() <= group.sell(discount).recovered()
  }
}

test "another guarantee never hurts the bank" (plan: Plan, discount: Discount, at: u8, rank: Rank) {
  group = group_from(plan)
  var companies = copy group.companies
  edit company = companies[at % companies.size]
  company = Company { ..company, guarantee: company.guarantee else rank, remembered_rank: none }
  expect Group { ..group, companies }.sell(discount).recovered() >= group.sell(discount).recovered()
}

test "a loan to the holding company waits for everyone below it" {
  // At 25% off, Bakeries passes up 30 and Dairy nothing, so Foods passes up 22.5 + 30 - 40. With
  // Property's 16 and its own 7.5, Holdings has 36.
  expect examples.holding_company().sell(25).totals()
    == Totals { proceeds: 225 * million, bank: 36 * million, others: 189 * million, leftover: 0 }
}

test "a borrower that can pay does so before its sister's guarantee is called" {
  var group = examples.holding_company()
  group.loan.borrower = 3
  group.loan.rank = :secured
  group.companies[2].guarantee = :secured
  expect group.sell(0).payouts.map(paid_to_bank) == [0, 0, 0, 60 * million, 0]
  expect group.sell(25).payouts.map(paid_to_bank) == [0, 0, 15 * million, 45 * million, 0]
}

test "a borrower that has been moved still pays before its sister's guarantee is called" {
  // Dairy ends up after Property, so each has the other's id as its position.
  var group = outline.with_owner(3, 0, examples.holding_company())
  expect group.companies.map(company => company.id) == [0, 1, 2, 4, 3]
  group.loan = Loan { amount: 50 * million, rank: :secured, borrower: 3 }
  group.companies[3].guarantee = :secured
  expect group.sell(0).payouts.map(paid_to_bank) == [0, 0, 0, 0, 50 * million]
  expect group.sell(25).payouts.map(paid_to_bank) == [0, 0, 0, 5 * million, 45 * million]
}

test "the largest amounts are still exact under charges" {
  most = money.max_amount
  var top = firm(0, 0, has: most, owes: most)
  top.assets[0].charges = Charges { first: :debt(0) }
  top.assets.push(Asset {
    name: "More",
    value: most - 1,
    charges: Charges { first: :debt(0), second: :bank },
  })

  group = Group { companies: [top], loan: Loan { amount: most, rank: :unsecured, borrower: 0 } }
  payout = group.sell(0).payouts[0]
  expect payout.charges.first.drawn == [most / 2, most / 2]
  expect payout.charges.second.taken == [most / 2 - 1, 0] and payout.paid == [most - 1, most]
}

test "each company's costs are on its own assets, and not on what rises to it" {
  sale = Group { ..examples.holding_company(), cost_percent: 5 }.sell(25)
  expect sale.payouts.map(payout => payout.costs_paid)
    == [375_000_00, 1_125_000_00, 4_500_000_00, 2_250_000_00, 3 * million]
  expect sale.recovered() == 27 * million
}

test "costs are rounded down once in a company, and are exact on the largest amounts" {
  (value, count, cost_percent, costs): (Amount, Size, CostPercent, Int) = each(
    (10_19, 2, 5, 1_01),
    (19, 1, 5, 0),
    (money.max_amount - 1, 4000, 25, 99_999_999_999_999_000),
  )
  var group = Group { ..examples.Example.blank.group(), cost_percent }
  group.companies[0].assets = List.filled(count, Asset { name: "Asset", value })
  expect group.sell(0).totals().costs == costs
}

test "every example starts without costs" {
  expect examples.Example.all.all(example => example.group().cost_percent == 0)
}
