// Charges on particular assets, which a company pays before any rank.

import ./money { Cents }
import ./round { Pledge, Round, pledged_to }

part proofs/charges

// A pledged asset, once it has been sold. Its holders are positions among the company's creditors.
pub data Lot { price: Cents, first: Size, second: Size? = none }

pub fn total_price(lots: [Lot]) -> Cents {
  claim result == fetched(lots)

  lots.sum(lot => lot.price)
}

pub spec fn fetched(lots: [Lot]) -> Int { lots.sum(lot => lot.price) }

// What the holders take from a company's pledged assets.
pub type Enforcement {
  pub readonly lots: List<Lot>,
  pub readonly first: Round,
  pub readonly second: Round,
}
  claim @first.pledges.size == @lots.size == @second.pledges.size
  claim @first.owed.size == @second.owed.size
  // First charges are on an asset's whole price, and second charges on what's left of it.
  claim every at, lot in @lots {
    @first.pledges[at].worth == lot.price
      and @first.pledges[at].holder == lot.first
      and @second.pledges[at].worth == lot.price - @first.drawn[at]
      and @second.pledges[at].holder == lot.second
  }
  // A second holder claims what it's still owed.
  claim every holder, owed in @first.owed { @second.owed[holder] == owed - @first.taken[holder] }

// `owed` has each creditor's claim.
pub fn enforce(lots: [Lot], take owed: List<Cents>) -> Enforcement {
  claim result.lots == lots and result.first.owed == owed

  first = Round(lots.map(lot => Pledge { worth: lot.price, holder: lot.first }), owed)
  second = Round(
    List.filled_by(lots.size, at => Pledge {
      worth: lots[at].price - first.drawn[at],
      holder: lots[at].second,
    }),
    List.filled_by(first.owed.size, holder => first.owed[holder] - first.taken[holder]),
  )
  Enforcement { lots, first, second }
}

// What one creditor gets by its charges.
pub fn Enforcement.brings(self, holder: Size) -> Cents {
  require holder < @first.owed.size

  @first.taken[holder] + @second.taken[holder]
}

// What it's still owed after that.
pub fn Enforcement.shortfall(self, holder: Size) -> Cents {
  require holder < @first.owed.size
  claim result == @first.owed[holder] - @first.taken[holder] - @second.taken[holder]

  @second.owed[holder] - @second.taken[holder]
}

pub spec fn charged(charges: Enforcement) -> Int {
  charges.first.taken.sum() + charges.second.taken.sum()
}

pub fn Enforcement.total(self) -> Cents {
  claim result == charged(self) and result <= fetched(@lots)

  @first.taken.sum() + @second.taken.sum()
}

// The harm that must never come to a holder, or to those behind it.
pub proof fn holders_come_in_order(charges: Enforcement, at: Size) {
  spec (first, second) = (charges.first, charges.second)

  require at < charges.lots.size

  // The charges on an asset never pay more than it fetched.
  claim first.drawn[at] + second.drawn[at] <= charges.lots[at].price

  // That money reaches the second holder, or anyone else, only once the first one's claim is met.
  claim every holder, owed in first.owed {
    if charges.lots[at].first == holder and first.drawn[at] < charges.lots[at].price {
      first.taken[holder] == owed
    }
  }

  // It reaches anyone else only once the second one's is too.
  claim every holder, owed in first.owed {
    if charges.lots[at].second == holder
        and first.drawn[at] + second.drawn[at] < charges.lots[at].price {
      first.taken[holder] + second.taken[holder] == owed
    }
  }
}
