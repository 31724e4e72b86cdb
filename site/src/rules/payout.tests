// The bank, wages, a mortgage and suppliers.
const demands: List<Demand> = [
  Demand { rank: :unsecured, owed: 500 },
  Demand { rank: :priority, owed: 100 },
  Demand { rank: :unsecured, owed: 600 },
  Demand { rank: :unsecured, owed: 300 },
]

test "a charge is paid before priority, and its holder's shortfall shares with its rank" {
  lots: List<Lot> = [Lot { price: 400, first: 2 }]
  expect pay_out(440, lots, demands, costs: 0).paid == [0, 40, 400, 0]
  expect pay_out(600, lots, demands, costs: 0).paid == [50, 100, 420, 30]
}

test "a second holder takes what it's still owed from what the first leaves" {
  payout = pay_out(
    1200,
    [Lot { price: 800, first: 2, second: 0 }, Lot { price: 400, first: 0 }],
    demands,
    costs: 0,
  )
  expect payout.charges.first.taken == [400, 0, 600, 0]
  expect payout.charges.second.taken == [100, 0, 0, 0]
  expect payout.paid == [500, 100, 600, 0]
}

test "a first holder takes from all its assets, and not just from those that nobody else wants" {
  payout = pay_out(
    1080,
    [Lot { price: 720, first: 2 }, Lot { price: 360, first: 2, second: 0 }],
    demands,
    costs: 0,
  )
  expect payout.charges.first.drawn == [400, 200] and payout.charges.second.drawn == [0, 160]
}

test "what a pledged asset has to spare is anyone's, and then the owner's" {
  expect pay_out(1600, [Lot { price: 1600, first: 1, second: 3 }], demands, costs: 0).surplus == 100
}

test "costs are paid ahead of priority" {
  payout = pay_out(120, [], demands, costs: 30)
  expect payout.costs_paid == 30 and payout.paid == [0, 90, 0, 0]
  expect pay_out(1600, [], demands, costs: 30).surplus == 70
}

test "costs take nothing from a holder, and go short if the charges leave too little" {
  lots: List<Lot> = [Lot { price: 400, first: 2 }]
  (pot, costs_paid, to_wages) = each((440, 30, 10), (430, 30, 0), (410, 10, 0), (400, 0, 0))
  payout = pay_out(pot, lots, demands, costs: 30)
  expect payout.costs_paid == costs_paid and payout.paid == [0, to_wages, 400, 0]
}
