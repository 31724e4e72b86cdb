// The group that the analyst is working on, and the sale that's imagined for it.

import ./rules/curve { Curve, curve_of }
import ./rules/examples
import ./rules/group { Discount, Group }

pub var group = examples.holding_company()
pub var discount: Discount = 25

// The bank's recovery before the latest change, to compare with.
pub var earlier_curve: Curve? = none

pub live sale = @group.sell(@discount)
pub live curve = curve_of(@group)

pub fn set_discount(percent: Discount) { @discount = percent }

pub fn change_to(changed: Group) {
  if changed == @group { return }
  @earlier_curve = @curve
  @group = changed
}
