import ./examples

const marlow = examples.holding_company()

test "a piece leaves its company and joins the end of the other's list" {
  after = moved(:asset(Place { company: 2, at: 1 }), 0, marlow)
  expect after.company(2).assets.map(asset => asset.name) == ["Ovens"]
  expect after.company(0).assets.map(asset => asset.name) == ["Head office", "Shops"]
  expect moved(:debt(Place { company: 3, at: 1 }), 4, marlow)
      .company(4).debts
      .map(debt => debt.name)
    == ["Mortgage", "Packagers"]
  expect moved(:loan, 3, marlow).loan.borrower == 3
}

test "a move to where the piece already is changes nothing" {
  expect moved(:asset(Place { company: 2, at: 0 }), 2, marlow) == marlow
}
