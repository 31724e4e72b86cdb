import ./examples
import ./group { Name }
import ./money { Amount }
import ./plans { Plan, group_from, pick }

const marlow = examples.holding_company()

test "a piece leaves its company and joins the end of the other's list" {
  after = moved(:asset(Place { company: 2, at: 1 }), 0, marlow)
  expect after.company(2).assets.map(asset => asset.name) == ["Ovens"]
  expect after.company(0).assets.map(asset => asset.name) == ["Head office", "Shops"]
  expect moved(:debt(Place { company: 3, at: 1 }), 4, marlow)
      .company(4).debts
      .map(debt => debt.name)
    == ["Mortgage", "Packagers"]
  expect moved(:loan, 3, marlow).loan.borrower == 3
}

test "a move to where the piece already is changes nothing" {
  expect moved(:asset(Place { company: 2, at: 0 }), 2, marlow) == marlow
}

test "the loan keeps its amount and its rank when it moves" (plan: Plan, to: u8) {
  group = group_from(plan)
  borrower = pick(group.companies, to)
  expect moved(:loan, borrower, group)
    == Group { ..group, loan: Loan { amount: plan.loan, rank: plan.rank, borrower } }
}

// The claims cover the calls that finish, and these show that they do.
test "an asset that's added, moved and removed leaves no trace" (
  plan: Plan,
  name: Name,
  value: Amount,
  from: u8,
  to: u8,
) {
  (group, asset) = (group_from(plan), Asset { name, value })
  (source, target) = (pick(group.companies, from), pick(group.companies, to))
  start = Place { company: source, at: group.company(source).assets.size }
  end = Place { company: target, at: group.company(target).assets.size }
  after = moved(:asset(start), target, with_asset(asset, start, group))
  expect asset_at(end, after) == asset and without_asset(end, after) == group
}

test "a debt that's added, moved and removed leaves no trace" (
  plan: Plan,
  debt: Debt,
  from: u8,
  to: u8,
) {
  group = group_from(plan)
  (source, target) = (pick(group.companies, from), pick(group.companies, to))
  start = Place { company: source, at: group.company(source).debts.size }
  end = Place { company: target, at: group.company(target).debts.size }
  after = moved(:debt(start), target, with_debt(debt, start, group))
  expect debt_at(end, after) == debt and without_debt(end, after) == group
}
