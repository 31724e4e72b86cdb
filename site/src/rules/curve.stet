// What the bank recovers at every discount.

import ./group { Discount, Group }
import ./money { Cents }
import ./payout { paid_to_bank }

// `by_company` has what each company pays the bank, in the group's order.
pub data Point { recovered: Cents, by_company: List<Cents> }

// There's a point for each whole percentage, from 0 to 100.
pub type Curve { pub readonly loan: Cents, pub readonly points: List<Point> }
  where points.size == 101
  // The companies' bands stack up to the line, which never rises above the loan.
  claim every point in @points { point.by_company.sum() == point.recovered <= @loan }
  claim every point in @points { point.by_company.size == @points[0].by_company.size }
  // At 100% off there's nothing to give.
  claim @points[100].recovered == 0

pub fn curve_of(group: Group) -> Curve {
  claim result.loan == group.loan.amount

  // Each point is the sale at its discount.
  claim every discount, point in result.points {
    sale = group.sell(discount)
    result.recovered(discount) == sale.recovered()
      and point.by_company.size == group.companies.size
      and every i, payout in sale.payouts { point.by_company[i] == payout.paid[0] }
  }

  points = List.filled_by(101, discount => {
    sale = group.sell(discount)
    Point { recovered: sale.recovered(), by_company: sale.payouts.map(paid_to_bank) }
  })

  Curve { loan: group.loan.amount, points }
}

pub fn Curve.recovered(self, discount: Discount) -> Cents { @points[discount].recovered }

// The deepest discount up to which the bank is always repaid in full, if it is at any.
pub fn Curve.safe_up_to(self) -> Int? {
  claim (result is none) == (@recovered(0) < @loan)
  claim if result is some(deepest) {
    0 <= deepest <= 100
      and (every discount in 0..=deepest { @recovered(discount) >= @loan })
      and (deepest == 100 or @recovered(deepest + 1) < @loan)
  }

  first_loss = @points.find_where(point => point.recovered < @loan) else @points.size
  if first_loss == 0 { none } else { first_loss - 1 }
}

// The first discount from which the bank always gets nothing. Odd cents among charges can bring it
// one at a deeper discount, so that needn't be the first with no recovery.
pub fn Curve.wiped_out_at(self) -> Int {
  claim 0 <= result <= 100 and every discount in result..=100 { @recovered(discount) == 0 }
  claim result == 0 or @recovered(result - 1) > 0

  if @points.find_last_where(point => point.recovered > 0) is some(last) { last + 1 } else { 0 }
}

// The positions of the companies that pay the bank something at some discount.
pub fn Curve.payers(self) -> List<Size> {
  claim every position in result { position < @points[0].by_company.size }
  claim every i in 1..result.size { result[i - 1] < result[i] }
  claim every position in 0..@points[0].by_company.size {
    result.has(position) == any point in @points { point.by_company[position] > 0 }
  }

  positions: List<Size> = List.filled_by(@points[0].by_company.size, position => position)
  positions.filter(position => @points.any(point => point.by_company[position] > 0))
}
