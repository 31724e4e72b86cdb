const demands: List<Demand> = [
  Demand { rank: :subordinated, owed: 50 },
  Demand { rank: :unsecured, owed: 300 },
  Demand { rank: :priority, owed: 20 },
  Demand { rank: :unsecured, owed: 100 },
  Demand { rank: :secured, owed: 80 },
]

test "ranks are paid in order, however they're listed" {
  expect pay_by_rank(15, demands).paid == [0, 0, 15, 0, 0]
  expect pay_by_rank(60, demands).paid == [0, 0, 20, 0, 40]
  expect pay_by_rank(501, demands).paid == [1, 300, 20, 100, 80]
}

test "equal ranks share in proportion" {
  expect pay_by_rank(300, demands).paid == [0, 150, 20, 50, 80]
}

test "the owner gets only what nobody is owed" {
  expect [549, 550, 551].map(pot => pay_by_rank(pot, demands).surplus) == [0, 0, 1]
  expect pay_by_rank(7, []).surplus == 7
}
