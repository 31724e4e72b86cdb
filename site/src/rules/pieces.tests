import ./examples
import ./group { Charges, Loan, Name }
import ./money { Amount }
import ./plans { Plan, Tangle, group_from, group_from_tangle, pick }

const marlow = examples.holding_company()

test "a piece leaves its company and joins the end of the other's list" {
  after = moved(:asset(Place { company: 2, at: 1 }), 0, marlow)
  expect after.company(2).assets.map(asset => asset.name) == ["Ovens"]
  expect after.company(0).assets.map(asset => asset.name) == ["Head office", "Shops"]
  expect moved(:debt(Place { company: 3, at: 1 }), 4, marlow)
      .company(4).debts
      .map(debt => debt.name)
    == ["Mortgage", "Packagers"]
  expect moved(:loan, 3, marlow).loan.borrower == 3
}

test "a move to where the piece already is changes nothing" {
  expect moved(:asset(Place { company: 2, at: 0 }), 2, marlow) == marlow
}

test "the loan keeps its amount and its rank when it moves" (plan: Plan, to: u8) {
  group = group_from(plan)
  borrower = pick(group.companies, to)
  expect moved(:loan, borrower, group)
    == Group { ..group, loan: Loan { amount: plan.loan, rank: plan.rank, borrower } }
}

// The claims cover the calls that finish, and these show that they do.
test "an asset that's added, moved and removed leaves no trace" (
  plan: Plan,
  name: Name,
  value: Amount,
  from: u8,
  to: u8,
) {
  (group, asset) = (group_from(plan), Asset { name, value })
  (source, target) = (pick(group.companies, from), pick(group.companies, to))
  start = Place { company: source, at: group.company(source).assets.size }
  end = Place { company: target, at: group.company(target).assets.size }
  after = moved(:asset(start), target, with_asset(asset, start, group))
  expect asset_at(end, after) == asset and without_asset(end, after) == group
}

test "a debt that's added, moved and removed leaves no trace" (
  plan: Plan,
  debt: Debt,
  from: u8,
  to: u8,
) {
  group = group_from(plan)
  (source, target) = (pick(group.companies, from), pick(group.companies, to))
  start = Place { company: source, at: group.company(source).debts.size }
  end = Place { company: target, at: group.company(target).debts.size }
  after = moved(:debt(start), target, with_debt(debt, start, group))
  expect debt_at(end, after) == debt and without_debt(end, after) == group
}

// `number` picks one of a company's pieces, or the place past their end, which adds one.
test "a form's item is saved in its own place, or else leaves it for the end of another list" (
  tangle: Tangle,
  debt: Debt,
  from: u8,
  to: u8,
  number: u8,
) {
  group = group_from_tangle(tangle)
  (place, target) =
    (Place { company: pick(group.companies, from), at: number % 4 }, pick(group.companies, to))
  expect with_item(:debt(debt), place, target, group)
    == moved(:debt(place), target, with_debt(debt, place, group))

  asset = Asset { name: "New", value: 1, charges: Charges { first: :debt(2), second: :bank } }
  saved = with_asset(asset, place, group)
  expect with_item(:asset(asset), place, target, group)
    == if target == place.company {
      saved
    } else {
      with_asset(asset, Place { company: target, at: 3 }, without_asset(place, saved))
    }
}

type Edit = move_asset(to: u8) | move_debt(to: u8) | remove_asset | remove_debt | move_loan

// Each pledged asset with its holders in order, by their names, which the generator keeps apart.
fn pledges_in(group: Group) -> List<(Text, List<Text>)> {
  var pledges = List<(Text, List<Text>)>()
  for company in group.companies {
    for asset in company.assets {
      charges = asset.charges else continue
      holders: List<Holder?> = [charges.first, charges.second]
      names: List<Text> = holders.filter_map(holder => match try holder {
        :bank => some("Bank")
        :debt(at) => some("{company.debts[at].name}")
      })

      pledges.push((asset.name, names))
    }
  }

  pledges.sorted()
}

test "a piece that leaves its company releases its own charges, and no others" (
  tangle: Tangle,
  edits: List<(Edit, u8, u8)>,
) {
  var group = group_from_tangle(tangle)
  for (step, from, number) in edits {
    company = copy group.company(pick(group.companies, from))
    if company.assets.is_empty() or company.debts.is_empty() { continue }
    asset = Place { company: company.id, at: number % company.assets.size }
    debt = Place { company: company.id, at: number % company.debts.size }
    var expected = pledges_in(group)
    group = match step {
      :move_asset(to) => moved(:asset(asset), pick(group.companies, to), group)
      :move_debt(to) => moved(:debt(debt), pick(group.companies, to), group)
      :remove_asset => without_asset(asset, group)
      :remove_debt => without_debt(debt, group)
      :move_loan => moved(:loan, company.id, group)
    }

    if group.company(company.id).assets.size < company.assets.size {
      expected.retain(pledge => pledge.0 != company.assets[asset.at].name)
    }

    if group.company(company.id).debts.size < company.debts.size {
      for edit pledge in expected { pledge.1.retain(name => name != company.debts[debt.at].name) }
    }

    expect pledges_in(group) == expected.filter(pledge => not pledge.1.is_empty())
  }
}
