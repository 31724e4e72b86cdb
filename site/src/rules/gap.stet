// How much guarantors have to pay to close the gap that the borrower leaves.
//
// What a guarantor pays the bank can no longer rise to the borrower, so the gap widens as it's
// filled. The amount is found by trying some, on just the flows between the companies.

import ./flows { pots_if }
import ./money { Cents }
import ./sale { Estate, is_deal }
import ./shares { rounded_up, split }

// A sale in which some guarantors have paid the bank, and the borrower has yet to.
pub type Gap { estates: [Estate], borrower: Size, loan: Cents, paid: List<Cents> }
  claim is_deal(@estates, @borrower) and @paid.size == @estates.size

pub fn Gap.new(estates: [Estate], borrower: Size, loan: Cents, take paid: List<Cents>) -> Gap {
  proved require is_deal(estates, borrower) and paid.size == estates.size

  Gap { estates, borrower, loan, paid }
}

// Whether the borrower can repay the rest of the loan, once guarantors have paid this much more.
fn Gap.is_closed_by(self, shares: [Cents]) -> Bool {
  to_bank: List<Cents> = List.filled_by(@paid.size, at => @paid[at] + shares[at])
  pot = pots_if(to_bank, @estates)[@borrower]
  to_bank.sum() + @estates[@borrower].offer(pot, @loan) >= @loan
}

// Trying each cent is only worth it near the answer, and the page mustn't hang if that's far off.
const max_single_cents = 1000

// The least that guarantors who could pay these `offers` have to share between them. If no amount
// is enough, it's all that's unpaid.
pub fn Gap.least_to_close(self, offers: [Cents]) -> Cents {
  unpaid = @loan - @paid.sum()
  if @is_closed_by(split(0, offers)) { return 0 }
  if not @is_closed_by(split(unpaid, offers)) { return unpaid }

  // One more cent can move others between the guarantors, and so leave the bank with less. Halving
  // alone could then miss the least. Shares that are all rounded up only grow, so it's safe on
  // those, and they show where to start counting.
  start = boundary(0, unpaid, amount => @is_closed_by(rounded_up(amount, offers)))
  end = min(start + max_single_cents, unpaid)
  for amount in start..=end {
    if @is_closed_by(split(amount, offers)) { return amount }
  }

  boundary(end, unpaid, amount => @is_closed_by(split(amount, offers)))
}

// An amount that's enough, where a cent less isn't.
fn boundary(too_little: Cents, enough: Cents, is_enough: fn(Cents) -> Bool) -> Cents {
  var low = too_little, high = enough
  while high - low > 1 {
    middle = low + (high - low) / 2
    if is_enough(middle) { high = middle } else { low = middle }
  }

  high
}
