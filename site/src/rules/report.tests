import ./examples
import ./outline

test "the borrower pays the loan and its sister a guarantee, wherever they're listed" {
  // Dairy ends up after Property, so each has the other's id as its position.
  var group = outline.with_owner(3, 0, examples.holding_company())
  group.loan.borrower = 3
  group.companies[3].guarantee = :subordinated
  outcome = Outcome(group, 25)
  expect payments_of(3, outcome).map(payment => (payment.ground, payment.name))
    == [(:debt(0), "Mortgage"), (:guarantee, "Bank's guarantee")]
  expect payments_of(4, outcome).map(payment => (payment.ground, payment.name))
    == [(:loan, "Bank's loan"), (:debt(0), "Farmers"), (:debt(1), "Packagers")]
}
