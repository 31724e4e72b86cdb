import ./examples
import ./group { Asset, Charges, Debt }
import ./model
import ./plans { Plan, group_from, in_dollars, unpledged }
import ./samples { million }

test "the curve bends where each subsidiary stops passing money up" {
  curve = curve_of(examples.holding_company())
  expect [0, 15, 20, 25, 45, 90, 100].map(discount => curve.recovered(discount) * 10 / million)
    == [600, 600, 480, 360, 55, 10, 0]
  expect curve.safe_up_to() == 15
  expect curve.wiped_out_at() == 100
  expect curve.payers() == [0]
}

test "a loan to a company that can't cover it is never safe" {
  var group = examples.holding_company()
  group.loan.borrower = 4
  curve = curve_of(group)
  expect curve.safe_up_to() is none

  // The mortgage of 44 takes all of the warehouses' 80 once they're 45% off.
  expect curve.wiped_out_at() == 45
  expect curve.payers() == [4]
}

test "a point shows what each company pays the bank in the model" (plan: Plan, discount: Discount) {
  group = group_from(plan)
  by_company: List<Cents> = model.books_of(group, discount).map(books => books.to_bank)
  expect curve_of(group).points[discount] == Point { recovered: by_company.sum(), by_company }
}

// The page says "Up to" and "From" of these two. Only odd cents among charges can differ beyond
// them.
test "the thresholds take in every discount that repays all, or nothing" (
  plan: Plan,
  discount: Discount,
) {
  for group in [unpledged(group_from(plan)), in_dollars(group_from(plan))] {
    (curve, recovered) = (curve_of(group), group.recovery(discount))
    expect (recovered == group.loan.amount) == (discount <= (curve.safe_up_to() else -1))
    expect (recovered == 0) == (discount >= curve.wiped_out_at())
  }
}

test "a deeper discount can save a cent of costs that an unpledged asset was paying" {
  var group = Group { ..examples.Example.blank.group(), cost_percent: 5 }
  group.companies[0].debts = [Debt { name: "Notes", amount: 99, rank: :subordinated }]
  group.companies[0].assets = [
    Asset { name: "Pen", value: 30, charges: Charges { first: :debt(0) } },
    Asset { name: "Ink", value: 2 },
  ]

  // The Ink fetches a cent up to 50% off, and the costs are a cent while the Pen fetches 19.
  curve = curve_of(group)
  expect [36, 37, 50, 51].map(discount => curve.recovered(discount)) == [0, 1, 1, 0]
  expect curve.wiped_out_at() == 51
}
