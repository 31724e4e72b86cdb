import ./examples

const million = 1_000_000_00

test "the curve bends where each subsidiary stops passing money up" {
  curve = curve_of(examples.holding_company())
  expect [0, 15, 20, 25, 45, 90, 100].map(discount => curve.recovered(discount) * 10 / million)
    == [600, 600, 480, 360, 55, 10, 0]
  expect curve.safe_up_to() == 15
  expect curve.wiped_out_at() == 100
  expect curve.payers() == [0]
}

test "a loan to a company that can't cover it is never safe" {
  var group = examples.holding_company()
  group.loan.borrower = 4
  curve = curve_of(group)
  expect curve.safe_up_to() is none

  // The mortgage of 44 takes all of the warehouses' 80 once they're 45% off.
  expect curve.wiped_out_at() == 45
  expect curve.payers() == [4]
}
