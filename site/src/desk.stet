// The group that the analyst is working on, and the sale that's imagined for it.

import ./rules/curve { curve_of }
import ./rules/examples
import ./rules/group { Discount }

pub var group = examples.holding_company()
pub var discount: Discount = 25

pub live sale = @group.sell(@discount)
pub live curve = curve_of(@group)

pub fn set_discount(percent: Discount) { @discount = percent }
