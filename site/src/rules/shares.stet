// Dividing money among people who stand level with each other.

import ./money { Cents }

// Whether `paid` is less than a cent from the exact share of `pot` that's due to someone who is
// owed `owed` out of `total`. A pot that's larger than the total pays everyone in full.
pub spec fn is_fair_share(paid: Int, pot: Int, owed: Int, total: Int) -> Bool {
  if pot >= total { paid == owed } else { -total < paid * total - pot * owed < total }
}

pub spec fn rounded_down_share(pot: Int, owed: Int, total: Int) -> Int {
  if pot >= total or total == 0 { owed } else { pot * owed / total }
}

// The share of someone who is listed after others that are owed `earlier`. Those up to any point in
// the list get their exact share between them, rounded down.
pub spec fn carried_share(pot: Int, earlier: Int, owed: Int, total: Int) -> Int {
  rounded_down_share(pot, earlier + owed, total) - rounded_down_share(pot, earlier, total)
}

// Pays what's owed, in proportion if the pot is too small. The fraction of a cent that one share
// loses is carried on to the next, so nothing is lost to rounding.
pub fn split(pot: Cents, owed: [Cents]) -> List<Cents> {
  claim result.size == owed.size
  claim result.sum() == min(pot, owed.sum())
  claim every i in 0..owed.size { result[i] <= owed[i] }
  claim every i in 0..owed.size { is_fair_share(result[i], pot, owed[i], owed.sum()) }
  claim if owed.size > 0 { result[0] == rounded_down_share(pot, owed[0], owed.sum()) }
  claim every i in 0..owed.size {
    result[i] == carried_share(pot, owed[..i].sum(), owed[i], owed.sum())
  }

  total = owed.sum()
  if pot >= total { return owed }

  var shares = List<Cents>(), carried: i128 = 0
  for at, amount in owed {
    invariant 0 <= carried < total and shares.sum() * total + carried == pot * owed[..at].sum()
    invariant shares.size == at and every i in 0..at {
      shares[i] == carried_share(pot, owed[..i].sum(), owed[i], total)
    }

    // Most shares in a round of charges are for nothing, and wide sums are slow in a browser.
    if amount == 0 {
      shares.push(0)
      continue
    }

    proof carrying_rounds_down(shares.sum(), carried, pot, owed[..at].sum(), amount, total)
    due = i128(pot) * amount + carried
    shares.push(Cents(due / total))
    carried = due % total
  }

  shares
}

proof fn carrying_rounds_down(
  paid: Int,
  carried: Int,
  pot: Int,
  earlier: Int,
  owed: Int,
  total: Int,
) {
  require 0 <= pot < total and 0 <= earlier and 0 <= owed and 0 <= carried < total
  require paid * total + carried == pot * earlier
  claim (pot * owed + carried) / total == carried_share(pot, earlier, owed, total)
}

// A share never falls as the pot grows, and gains no more than the pot does.
pub proof fn grows_with_pot(less: Int, more: Int, owed: Int, total: Int) {
  require 0 <= less <= more and 0 <= owed <= total
  claim 0
    <= rounded_down_share(more, owed, total) - rounded_down_share(less, owed, total)
    <= more - less
}

pub proof fn grows_with_claim(pot: Int, less: Int, more: Int, rivals: Int) {
  require 0 <= pot and 0 <= less <= more and 0 <= rivals
  claim 0
    <= rounded_down_share(pot, less, less + rivals)
    <= rounded_down_share(pot, more, more + rivals)
    <= more
}

// Each exact share, rounded up. Unlike those from `split`, none ever falls as the pot grows.
pub spec fn ceilings(pot: Int, owed: [Cents]) -> [Int] {
  total = owed.sum()
  owed.map(amount => if pot >= total or total == 0 {
    amount
  } else {
    (pot * amount + total - 1) / total
  })
}

pub fn rounded_up(pot: Cents, owed: [Cents]) -> List<Cents> {
  claim result == ceilings(pot, owed)

  total = owed.sum()
  if pot >= total { return owed }
  owed.map(amount => Cents((i128(pot) * amount + total - 1) / total))
}

// No share of a pot is above the ceilings of one that's at least as large.
pub proof fn ceilings_are_above(larger: Int, pot: Cents, shares: [Cents], owed: [Cents]) {
  require pot <= larger and shares.size == owed.size
  require every i, share in shares {
    share <= owed[i] and is_fair_share(share, pot, owed[i], owed.sum())
  }

  claim every i, share in shares { share <= ceilings(larger, owed)[i] }
}

pub fn add_each(edit totals: List<Cents>, amounts: [Cents]) {
  proved require totals.size == amounts.size
  claim totals.size == amounts.size and totals.sum() == old totals.sum() + amounts.sum()
  claim every i, amount in amounts { totals[i] == (old totals)[i] + amount }

  for at, amount in amounts { totals[at] += amount }
}
