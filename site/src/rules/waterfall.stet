// How the money that a company's charges and costs leave is paid out: rank by rank, and then to its
// owner.

import json { Json }
import ./money { Cents }
import ./shares { add_each, is_fair_share, rounded_down_share, split }

// The ranks, in the order that they're paid.
pub table Rank | label: Str {
  priority     | "Priority"
  secured      | "Secured"
  unsecured    | "Unsecured"
  subordinated | "Subordinated"
}

pub Rank is Json

pub fn Rank.is_ahead_of(self, other: Rank) -> Bool { Int(self) < Int(other) }

// The claims below go by `is_ahead_of`, so this says what that order is.
pub proof fn ranks_are_in_order() {
  claim Rank.priority.is_ahead_of(:secured)
    and Rank.secured.is_ahead_of(:unsecured)
    and Rank.unsecured.is_ahead_of(:subordinated)
}

// What one creditor claims from one company.
pub data Demand { rank: Rank, owed: Cents }

pub spec fn owed_at(demands: [Demand], rank: Rank) -> Int {
  demands.sum(demand => if demand.rank == rank { demand.owed } else { 0 })
}

// What's owed to the first `count` ranks.
pub spec fn owed_to_first(demands: [Demand], count: Int) -> Int {
  demands.sum(demand => if Int(demand.rank) < count { demand.owed } else { 0 })
}

// What's left of a pot once the ranks ahead of this one have been paid.
pub spec fn left_for(rank: Rank, pot: Int, demands: [Demand]) -> Int {
  max(pot - owed_to_first(demands, Int(rank)), 0)
}

// Where a pot went. `paid` has an amount for each of the demands.
pub type Waterfall {
  pub readonly pot: Cents,
  pub readonly demands: List<Demand>,
  pub readonly paid: List<Cents>,
  pub readonly surplus: Cents,
}
  claim @paid.size == @demands.size
  // Every cent is either paid or left over.
  claim @paid.sum() + @surplus == @pot
  // Nobody gets more than they asked for.
  claim every i, demand in @demands { @paid[i] <= demand.owed }
  // Nothing is left for the owner while anyone is unpaid.
  claim every i, demand in @demands { @surplus == 0 or @paid[i] == demand.owed }
  // Nobody is paid while someone of a better rank goes short.
  claim every i, first in @demands {
    every j, later in @demands {
      if first.rank.is_ahead_of(later.rank) and @paid[j] > 0 { @paid[i] == first.owed }
    }
  }
  // Those of one rank share what's left for it, in proportion to what they're owed.
  claim every i, demand in @demands {
    is_fair_share(
      @paid[i],
      left_for(demand.rank, @pot, @demands),
      demand.owed,
      owed_at(@demands, demand.rank),
    )
  }

pub fn pay_by_rank(pot: Cents, take demands: List<Demand>) -> Waterfall {
  claim result.pot == pot and result.demands == demands
  claim if demands.first() is some(first) {
    result.paid[0] == rounded_down_share(
      left_for(first.rank, pot, demands),
      first.owed,
      owed_at(demands, first.rank),
    )
  }

  var paid = List<Cents>.filled(demands.size, 0)
  for done, rank in Rank.all {
    invariant paid.size == demands.size and paid.sum() == min(pot, owed_to_first(demands, done))
    invariant every i, demand in demands {
      if Int(demand.rank) < done { is_due(paid[i], i, pot, demands) } else { paid[i] == 0 }
    }

    owed: List<Cents> = demands.map(demand => if demand.rank == rank { demand.owed } else { 0 })
    prove owed.sum() == owed_at(demands, rank)
    proof one_more_rank(demands, rank)
    shares = split(pot - paid.sum(), owed)
    add_each(edit paid, shares)
  }

  Waterfall { pot, surplus: pot - paid.sum(), demands, paid }
}

// Whether this is what the demand at `i` should get.
spec fn is_due(paid: Int, i: Int, pot: Cents, demands: [Demand]) -> Bool {
  require 0 <= i < demands.size

  demand = demands[i]
  (left, total) = (left_for(demand.rank, pot, demands), owed_at(demands, demand.rank))
  paid <= demand.owed
    and is_fair_share(paid, left, demand.owed, total)
    and (i > 0 or paid == rounded_down_share(left, demand.owed, total))
}

proof fn one_more_rank(demands: [Demand], rank: Rank) {
  claim owed_to_first(demands, Int(rank) + 1)
    == owed_to_first(demands, Int(rank)) + owed_at(demands, rank)
}
