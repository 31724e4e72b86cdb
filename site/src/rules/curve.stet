// What the bank recovers at every discount.

import ./group { Discount, Group }
import ./money { Cents }
import ./sale { paid_to_bank }

// `by_company` has what each company pays the bank, in the group's order.
pub data Point { recovered: Cents, by_company: List<Cents> }

// There's a point for each whole percentage, from 0 to 100.
pub data Curve { loan: Cents, points: List<Point> } where points.size == 101

pub fn curve_of(group: Group) -> Curve {
  points = List.filled_by(101, discount => {
    sale = group.sell(discount)
    Point { recovered: sale.recovered(), by_company: sale.payouts.map(paid_to_bank) }
  })

  Curve { loan: group.loan.amount, points }
}

pub fn Curve.recovered(self, discount: Discount) -> Cents { @points[discount].recovered }

// The deepest discount up to which the bank is always repaid in full, if it is at any.
pub fn Curve.safe_up_to(self) -> Int? {
  claim (result is none) == (@recovered(0) < @loan)
  claim if result is some(deepest) {
    0 <= deepest <= 100
      and (every discount in 0..=deepest { @recovered(discount) >= @loan })
      and (deepest == 100 or @recovered(deepest + 1) < @loan)
  }

  first_loss = @points.find_where(point => point.recovered < @loan) else @points.size
  if first_loss == 0 { none } else { first_loss - 1 }
}

// The first discount at which the bank gets nothing. At 100% there's nothing to give.
pub fn Curve.wiped_out_at(self) -> Int {
  @points.find_where(point => point.recovered == 0) else 100
}

// The positions of the companies that pay the bank something at some discount.
pub fn Curve.payers(self) -> List<Size> {
  positions: List<Size> = List.filled_by(@points[0].by_company.size, position => position)
  positions.filter(position => @points.any(point => point.by_company[position] > 0))
}
