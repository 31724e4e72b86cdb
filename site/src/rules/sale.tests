import ./charges { Lot }

fn estate(
  proceeds: Cents,
  owed: Cents,
  owner: Size?,
  turn: Size,
  bank_rank: Rank? = none,
  lots: List<Lot> = [],
  costs: Cents = 0,
) -> Estate {
  Estate(proceeds, costs, lots, [Demand { rank: :unsecured, owed }], bank_rank, owner, turn)
}

test "a parent gets its subsidiaries' surpluses, and doesn't cover their shortfalls" {
  sale = settle(
    [estate(5, 0, none, 1, bank_rank: :unsecured), estate(90, 60, 0, 0), estate(10, 40, 0, 0)],
    0,
    100,
  )
  expect sale.payouts.map(payout => payout.paid) == [[35, 0], [0, 60], [0, 10]]
  expect sale.totals() == Totals { proceeds: 105, bank: 35, others: 70, leftover: 0 }
}

test "a guarantor pays the bank alongside its own creditors, and passes nothing up" {
  sale = settle(
    [estate(30, 50, none, 1, bank_rank: :unsecured), estate(80, 60, 0, 0, bank_rank: :unsecured)],
    0,
    100,
  )
  expect sale.payouts.map(payout => payout.paid) == [[20, 10], [50, 30]]
  expect sale.recovered() == 70
}

test "a parent that guarantees the loan pays only what the borrower couldn't" {
  sale = settle(
    [estate(500, 0, none, 1, bank_rank: :unsecured), estate(80, 60, 0, 0, bank_rank: :unsecured)],
    1,
    100,
  )
  expect sale.payouts.map(asked_by_bank) == [50, 100]
  expect sale.totals() == Totals { proceeds: 580, bank: 100, others: 30, leftover: 450 }
}

test "the bank's charge secures just what it claims from a guarantor, and is idle elsewhere" {
  lots: List<Lot> = [Lot { price: 80, first: 0, second: 1 }]
  sale = settle(
    [
      estate(70, 0, none, 1, bank_rank: :unsecured),
      estate(80, 90, 0, 0, bank_rank: :unsecured, lots: lots),
      estate(80, 90, 0, 0, lots: lots),
    ],
    0,
    100,
  )
  expect sale.payouts.map(asked_by_bank) == [100, 30, 0]
  expect sale.payouts.map(payout => payout.paid) == [[70, 0], [30, 50], [0, 80]]
  expect sale.recovered_by_charges() == 30
}

test "a guarantor pays its own costs, and the gap that the borrower's costs widen" {
  sale = settle(
    [
      estate(70, 0, none, 1, bank_rank: :unsecured, costs: 7),
      estate(80, 90, 0, 0, bank_rank: :secured, costs: 8),
      estate(50, 20, 0, 0, costs: 5),
    ],
    0,
    100,
  )
  expect sale.payouts.map(payout => payout.paid) == [[88, 0], [12, 60], [0, 20]]
  expect sale.totals() == Totals { proceeds: 200, costs: 20, bank: 100, others: 80, leftover: 0 }
}
