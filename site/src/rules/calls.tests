import ./charges { Lot }
import ./waterfall { Demand }

// This company pays a quarter of a claim for 100.
const weak = Standing { available: 50, rivals: 100 }
const sound = Standing { available: 900, rivals: 100 }

fn calls(standings: [Standing?], unpaid: Cents) -> List<(Int, Int)> {
  call_on(standings, 100, unpaid).map(call => (call.asked, call.brings))
}

test "only debts of the bank's own rank are its rivals" {
  debts = Rank.all.map(rank => Demand { rank, owed: 10.pow(Int(rank)) })
  expect standing(:unsecured, 50, Cover([], debts), costs: 0)
    == Standing { available: 39, rivals: 100 }
  expect standing(:unsecured, 5, Cover([], debts), costs: 0).available == 0
  expect standing(:unsecured, 50, Cover([], debts), costs: 9).available == 30
}

test "the whole loan is claimed from each company that owes it" {
  expect calls([weak, none, weak], each(50, 100)) == [(100, 25), (0, 0), (100, 25)]
}

test "a claim is cut back to what brings in the rest" {
  expect calls([sound], 30) == [(30, 30)]
  expect calls([weak], 10) == [(25, 10)]
}

test "companies that could overpay share the load by what each could pay" {
  expect calls([sound, sound], 100) == [(50, 50), (50, 50)]
  expect calls([weak, sound], 100) == [(67, 20), (80, 80)]
}

test "a bank that has been repaid asks for nothing" {
  expect calls([weak, sound, Standing { available: 0, rivals: 0 }], 0) == [(0, 0), (0, 0), (0, 0)]
}

test "the bank stands on its charges, and then beside what the other holders are still owed" {
  debts: List<Demand> = [
    Demand { rank: :unsecured, owed: 60 },
    Demand { rank: :unsecured, owed: 9 },
  ]
  lots: List<Lot> = [Lot { price: 40, first: 1 }, Lot { price: 12, first: 2, second: 0 }]
  expect standing(:unsecured, 70, Cover(lots, debts), costs: 0)
    == Standing { by_charges: 3, available: 18, rivals: 20 }
}

test "a claim that the bank's charges cover is cut back to just what's wanted" {
  pledged = Standing { ..weak, by_charges: 40 }
  expect calls([pledged], 30) == [(30, 30)]
  expect calls([pledged], 50) == [(65, 50)]
  expect calls([pledged], 100) == [(100, 58)]
}
