// One round of charges in a company: all the first charges, or all the second ones.

import ./money { Cents }
import ./shares { add_each, carried_share, is_fair_share, split }

// What an asset has to give in this round, and the position of the creditor who may take it.
pub data Pledge { worth: Cents, holder: Size? }

pub spec fn pledged_to(holder: Int, pledges: [Pledge]) -> Int {
  pledges.sum(pledge => if pledge.holder == holder { pledge.worth } else { 0 })
}

// What a holder with this claim takes from its pledge at `at`.
pub spec fn due_from(at: Int, holder: Int, owed: Int, pledges: [Pledge]) -> Int {
  require 0 <= at < pledges.size

  earlier = pledged_to(holder, pledges[..at])
  carried_share(owed, earlier, pledges[at].worth, pledged_to(holder, pledges))
}

// `owed` and `taken` have an amount for each creditor, and `drawn` has one for each pledge.
pub type Round {
  pub readonly pledges: List<Pledge>,
  pub readonly owed: List<Cents>,
  pub readonly taken: List<Cents>,
  pub readonly drawn: List<Cents>,
}
  claim @taken.size == @owed.size and @drawn.size == @pledges.size
  // Each holder takes its claim, up to what's pledged to it.
  claim every holder, owed in @owed { @taken[holder] == min(owed, pledged_to(holder, @pledges)) }
  // What the holders take is what the assets give, and none gives more than it has.
  claim @taken.sum() == @drawn.sum()
  claim every at, pledge in @pledges { @drawn[at] <= pledge.worth }
  claim every at in 0..@pledges.size { is_drawn(@drawn[at], at, @owed, @pledges) }

// A holder takes from its assets in proportion, with odd cents carried down the list. Nothing is
// taken from an asset that has no holder.
pub spec fn is_drawn(drawn: Int, at: Int, owed: [Cents], pledges: [Pledge]) -> Bool {
  require 0 <= at < pledges.size

  match pledges[at].holder {
    some(holder) if holder < owed.size => drawn == due_from(at, holder, owed[holder], pledges)
      and is_fair_share(drawn, owed[holder], pledges[at].worth, pledged_to(holder, pledges))
    else => drawn == 0
  }
}

pub fn Round.new(take pledges: List<Pledge>, take owed: List<Cents>) -> Round {
  claim result.pledges == pledges and result.owed == owed

  var taken = List<Cents>.filled(owed.size, 0), drawn = List<Cents>.filled(pledges.size, 0)
  for holder, amount in owed {
    // The holders so far have been paid, and the others' assets are untouched.
    invariant every i in 0..owed.size {
      taken[i] == if i < holder { min(owed[i], pledged_to(i, pledges)) } else { 0 }
    }

    invariant every at, pledge in pledges {
      if pledge.holder is some(done) and done < holder {
        drawn[at] <= pledge.worth and is_drawn(drawn[at], at, owed, pledges)
      } else {
        drawn[at] == 0
      }
    }

    if not pledges.any(pledge => pledge.holder == holder) { continue }
    held: List<Cents> =
      pledges.map(pledge => if pledge.holder == holder { pledge.worth } else { 0 })
    prove every n in 0..=pledges.size { held[..n].sum() == pledged_to(holder, pledges[..n]) }
    prove held.sum() == pledged_to(holder, pledges)
    shares = split(amount, held)
    taken[holder] = shares.sum()
    add_each(edit drawn, shares)
  }

  Round { pledges, owed, taken, drawn }
}

// What a creditor takes, or none if it has no charge in this round.
pub fn Round.taken_by(self, creditor: Size) -> Cents? {
  require creditor < @taken.size
  claim (result is not none) == holds(creditor, @pledges) and (result else 0) == @taken[creditor]

  if @pledges.any(pledge => pledge.holder == creditor) { @taken[creditor] } else { none }
}

pub spec fn holds(creditor: Int, pledges: [Pledge]) -> Bool {
  any pledge in pledges { pledge.holder == creditor }
}
