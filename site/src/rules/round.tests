fn round_of(pledges: [(Cents, Size?)], owed: List<Cents>) -> Round {
  Round(pledges.map(((worth, holder)) => Pledge { worth, holder }), owed)
}

test "each holder takes its claim from its own assets, up to what they're worth" {
  round = round_of([(72, 1), (50, 0), (36, 1), (9, none)], [80, 60, 30])
  expect round.taken == [50, 60, 0] and round.drawn == [40, 50, 20, 0]
}

test "odd cents are carried down the list of the holder's assets" {
  expect round_of([(5, 0), (7, 1), (5, 0), (5, 0)], [8, 0]).drawn == [2, 0, 3, 3]
}

test "assets that fetch nothing give nothing" {
  round = round_of([(0, 0), (0, 0)], [each(0, 5)])
  expect round.taken == [0] and round.drawn == [0, 0]
}
