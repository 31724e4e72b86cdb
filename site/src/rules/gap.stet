// How much guarantors have to pay to close the gap that the borrower leaves.
//
// What a guarantor pays the bank can no longer rise to the borrower, so the gap widens as it's
// filled. The amount is found by trying some, on just the flows between the companies.

import ./estate { Estate, is_deal, paid_on, pays_more_from_more }
import ./flows { pot_falls_no_faster, pot_if, pots_if, takes_more }
import ./money { Cents }
import ./shares { ceilings, ceilings_are_above, rounded_up, split }

// Whether the loan is repaid, if the guarantors pay these amounts and the borrower all that it can.
pub spec fn repays(to_bank: [Int], estates: [Estate], borrower: Size, loan: Cents) -> Bool {
  require borrower < estates.size

  to_bank.sum() + paid_on(loan, pot_if(borrower, to_bank, estates), estates[borrower]) >= loan
}

pub spec fn added(paid: [Int], shares: [Int]) -> [Int] {
  require paid.size == shares.size

  range_list(0, paid.size).map(at => paid[at] + shares[at])
}

// A sale in which the borrower has yet to pay. `paid` is what each company has paid the bank so
// far, and `offers` is what each of the next guarantors could.
pub type Gap {
  estates: [Estate],
  borrower: Size,
  loan: Cents,
  paid: List<Cents>,
  offers: List<Cents>,
}
  claim is_deal(@estates, @borrower) and @paid.sum() <= @loan
  claim @paid.size == @estates.size == @offers.size

pub fn Gap.new(
  estates: [Estate],
  borrower: Size,
  loan: Cents,
  take paid: List<Cents>,
  take offers: List<Cents>,
) -> Gap {
  proved require is_deal(estates, borrower) and paid.sum() <= loan
  proved require paid.size == estates.size == offers.size

  Gap { estates, borrower, loan, paid, offers }
}

pub spec fn Gap.closes_with(self, shares: [Int]) -> Bool {
  shares.size == @paid.size and repays(added(@paid, shares), @estates, @borrower, @loan)
}

type Rounding = as_paid | up

spec fn Gap.closes_at(self, amount: Cents, rounding: Rounding) -> Bool {
  match rounding {
    :as_paid => @closes_with(split(amount, @offers))
    :up => @closes_with(ceilings(amount, @offers))
  }
}

// Whether the borrower can repay the rest of the loan, once the guarantors have shared this amount.
fn Gap.is_closed_by(self, amount: Cents, rounding: Rounding) -> Bool {
  claim result == @closes_at(amount, rounding)

  shares = match rounding {
    :as_paid => split(amount, @offers)
    :up => rounded_up(amount, @offers)
  }

  to_bank: List<Cents> = List.filled_by(@paid.size, at => @paid[at] + shares[at])
  prove to_bank == added(@paid, shares)
  pot = pots_if(to_bank, @estates)[@borrower]
  to_bank.sum() + @estates[@borrower].offer(pot, @loan) >= @loan
}

// Trying each cent is only worth it near the answer, and the page mustn't hang if that's far off.
const max_single_cents = 1000

// The least that the guarantors have to share. If no amount is enough, it's all that's unpaid.
pub fn Gap.least_to_close(self) -> Cents {
  claim result <= @loan - @paid.sum()
  claim result == @loan - @paid.sum() or @closes_with(split(result, @offers))
  claim if @closes_with(split(0, @offers)) { result == 0 }

  // A cent less would leave the loan short.
  claim result == 0 or not @closes_with(split(result - 1, @offers))

  // So would any smaller amount, unless the count gave up before it got that far.
  claim every less in 0..result {
    not @closes_at(less, :as_paid)
      or any lower in 0..less - max_single_cents { @closes_at(lower, :up) }
  }

  unpaid = @loan - @paid.sum()
  if @is_closed_by(0, :as_paid) { return 0 }
  if not @is_closed_by(unpaid, :as_paid) {
    prove every less in 0..unpaid { not @closes_at(less, :as_paid) } by {
      more_never_hurts(self, @offers, split(less, @offers))
    }

    return unpaid
  }

  // One more cent can move others between the guarantors, and so leave the bank with less. Halving
  // alone could then miss the least. Shares that are all rounded up only grow, so it's safe on
  // those, and they show where to start counting.
  start = @boundary(0, unpaid, :up)
  prove every less in 0..start { not @closes_at(less, :as_paid) } by {
    ceilings_are_above(start - 1, less, split(less, @offers), @offers)
    more_never_hurts(self, ceilings(start - 1, @offers), split(less, @offers))
  }

  end = min(start + max_single_cents, unpaid)
  for amount in start..end + 1 {
    invariant every less in 0..amount { not @closes_at(less, :as_paid) }

    if @is_closed_by(amount, :as_paid) { return amount }
  }

  @boundary(end, unpaid, :as_paid)
}

// Halves a range, down to an amount that's enough where a cent less isn't.
fn Gap.boundary(self, too_little: Cents, enough: Cents, rounding: Rounding) -> Cents {
  proved require too_little < enough
  claim too_little < result <= enough
  claim result == enough or @closes_at(result, rounding)
  claim result - 1 == too_little or not @closes_at(result - 1, rounding)

  var low = too_little, high = enough
  while high - low > 1 {
    invariant too_little <= low < high <= enough

    // Once the high end has moved, it's known to be enough.
    invariant high == enough or @closes_at(high, rounding)

    // Once the low end has, it's known to be too little.
    invariant low == too_little or not @closes_at(low, rounding)

    middle = low + (high - low) / 2
    if @is_closed_by(middle, rounding) { high = middle } else { low = middle }
  }

  high
}

// The borrower loses no more than the guarantors add.
proof fn more_never_hurts(gap: Gap, more: [Int], less: [Int]) {
  require takes_more(more, less, gap.estates)
  claim if gap.closes_with(less) { gap.closes_with(more) }

  (high, low) = (added(gap.paid, more), added(gap.paid, less))
  pot_falls_no_faster(gap.borrower, high, low, gap.estates)
  pays_more_from_more(
    gap.loan,
    pot_if(gap.borrower, high, gap.estates),
    pot_if(gap.borrower, low, gap.estates),
    gap.estates[gap.borrower],
  )
}
