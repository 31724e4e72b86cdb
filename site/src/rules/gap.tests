import ./examples { Example }
import ./group { Company, CompanyId, Discount, Group, Loan }
import ./money { Amount }
import ./payout { asked_by_bank, paid_to_bank }
import ./samples { firm, million }

// "Behind everyone", with unsecured guarantees from the companies at these positions.
fn guaranteed_by(positions: [Int]) -> Group {
  var group = examples.holding_company()
  for position in positions { group.companies[position].guarantee = :unsecured }
  group
}

// What the bank claims from a company. Then what it pays the bank, each of its debts and its owner.
fn books(position: Int, group: Group, discount: Discount) -> (Int, List<Cents>) {
  payout = group.sell(discount).payouts[position]
  (asked_by_bank(payout), payout.paid + [payout.surplus])
}

fn millions(amounts: [Int]) -> List<Cents> { amounts.map(amount => amount * million) }

test "a guarantor that isn't needed is asked for nothing" {
  expect books(3, guaranteed_by([3]), 0) == (0, millions([0, 36, 18, 6]))
  expect books(0, guaranteed_by([3]), 0) == (60 * million, millions([60, 15, 27]))
}

test "a guarantor pays the gap, on a claim that's cut back to bring in just that" {
  expect books(0, guaranteed_by([3]), 20) == (60 * million, millions([48, 0, 0]))
  expect books(3, guaranteed_by([3]), 20) == (18 * million, millions([12, 24, 12, 0]))
}

test "where no amount would repay the loan, all of it is claimed from each" {
  expect books(0, guaranteed_by([3]), 25) == (60 * million, millions([36, 0, 0]))
  expect books(3, guaranteed_by([3]), 25)
    == (60 * million, [23_684_210_52, 14_210_526_32, 7_105_263_16, 0])
}

test "the deepest guarantor also makes up for what no longer rises to the borrower" {
  group = guaranteed_by([1, 2])
  expect books(2, group, 25) == (41_714_285_72, [36_500_000_00, 8 * million, 45_500_000_00, 0])
  expect books(1, group, 25) == (0, [0, 22_500_000_00, 0])
  expect books(0, group, 25) == (60 * million, [23_500_000_00, 0, 0])
}

test "the trapdoor's guarantors share the gap by what each could pay" {
  group = Example.trapdoor.group()
  expect books(0, group, 25).1 == millions([90, 0, 0])
  expect books(1, group, 25).1 == [38_571_428_57, 6 * million, 15_428_571_43, 0]
  expect books(2, group, 25).1 == [21_428_571_43, 8_571_428_57, 0]
}

test "a guarantor pays more than the gap, when the borrower's other creditors share the loss" {
  subsidiary = Company { ..firm(1, 1, 150 * million, 50 * million), guarantee: :unsecured }
  group = Group {
    companies: [firm(0, 0, 60 * million, 100 * million), subsidiary],
    loan: Loan { amount: 100 * million, rank: :unsecured, borrower: 0 },
  }

  expect books(1, group, 0) == (40 * million, millions([40, 50, 60]))
  expect books(0, group, 0) == (100 * million, millions([60, 60, 0]))
}

// An empty borrower's subsidiaries give secured guarantees. Each has this much, and either would
// pass it all up or owes it all.
fn paid_by_sisters(sisters: [(Amount, Bool)], loan: Amount) -> List<Cents> {
  var companies: List<Company> = [Company { id: 0, name: "Borrower", depth: 0 }]
  for at, (has, passes_up) in sisters {
    var sister = Company { ..firm(CompanyId(at + 1), 1, has, has), guarantee: :secured }
    if passes_up { sister.debts = [] }
    companies.push(sister)
  }

  group = Group { companies, loan: Loan { amount: loan, rank: :unsecured, borrower: 0 } }
  group.sell(0).payouts.map(paid_to_bank)
}

test "the least is found though a cent more would leave the loan short" {
  // Only the middle one's cent helps. It pays that out of 2 cents or 4, but not out of 3.
  expect paid_by_sisters([(2, true), (1, false), (3, true)], 6) == [4, 0, 1, 1]
}

test "the borrower keeps an odd cent that would overpay the bank" {
  // Shares of 2 cents leave the loan a cent short, and shares of 3 leave the borrower a cent.
  expect paid_by_sisters([(2, false), (1, true), (2, false)], 3) == [0, 1, 0, 2]
}

test "a gap of one cent can take billions to close, and they aren't counted one by one" {
  large = 3_000_000_000_000
  expect paid_by_sisters([(3, false), (large, true)], large + 1) == [large / 3 * 2, 1, large / 3]
}
