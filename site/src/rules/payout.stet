// How one company's money is paid out: to the charges, to the costs of the sale, by rank, and only
// then to its owner.

import ./charges { Enforcement, Lot, charged, enforce, fetched }
import ./creditors { bank_position }
import ./money { Cents }
import ./shares { rounded_down_share }
import ./waterfall { Demand, Waterfall, left_for, owed_at, pay_by_rank }

// Where a company's pot went. `paid` has the total for each of the demands.
pub type Payout {
  pub readonly pot: Cents,
  pub readonly demands: List<Demand>,
  pub readonly charges: Enforcement,
  pub readonly costs_owed: Cents,
  pub readonly costs_paid: Cents,
  pub readonly ranked: Waterfall,
  pub readonly paid: List<Cents>,
  pub readonly surplus: Cents,
}
  claim @paid.size == @demands.size == @charges.first.owed.size == @ranked.demands.size
  // The costs come first out of what the charges leave, and the ranks share the rest.
  claim @costs_paid == min(@costs_owed, @pot - charged(@charges))
  claim @ranked.pot == @pot - charged(@charges) - @costs_paid and @surplus == @ranked.surplus
  // A creditor's charges secure its whole claim, and it claims only its shortfall at its own rank.
  claim every i, demand in @demands {
    by_charges = @charges.first.taken[i] + @charges.second.taken[i]
    @charges.first.owed[i] == demand.owed
      and @ranked.demands[i].rank == demand.rank
      and @ranked.demands[i].owed == demand.owed - by_charges
      and @paid[i] == by_charges + @ranked.paid[i]
  }
  // Every cent is either paid or left over.
  claim @costs_paid + @paid.sum() + @surplus == @pot
  // Nobody gets more than they asked for.
  claim every i, demand in @demands { @paid[i] <= demand.owed }
  // Nothing is left for the owner while anyone is unpaid.
  claim every i, demand in @demands { @surplus == 0 or @paid[i] == demand.owed }
  // While any costs are unpaid, nobody gets a cent but by a charge.
  claim @costs_paid == @costs_owed or (@surplus == 0 and @ranked.paid.sum() == 0)

// All that a company pays, but for what it passes up.
pub spec fn outlay(payout: Payout) -> Int { payout.costs_paid + payout.paid.sum() }

// The pot includes what the lots fetched.
pub fn pay_out(pot: Cents, lots: [Lot], take demands: List<Demand>, costs: Cents) -> Payout {
  proved require fetched(lots) <= pot
  claim result.pot == pot and result.charges.lots == lots and result.demands == demands
  claim result.costs_owed == costs
  claim if result.ranked.demands.first() is some(first) {
    result.ranked.paid[0] == rounded_down_share(
      left_for(first.rank, result.ranked.pot, result.ranked.demands),
      first.owed,
      owed_at(result.ranked.demands, first.rank),
    )
  }

  charges = enforce(lots, demands.map(demand => demand.owed))
  free = pot - charges.total()
  costs_paid = min(costs, free)
  ranked = pay_by_rank(free - costs_paid, List.filled_by(demands.size, i => Demand {
    rank: demands[i].rank,
    owed: charges.shortfall(i),
  }))

  paid: List<Cents> = List.filled_by(demands.size, i => charges.brings(i) + ranked.paid[i])
  Payout {
    pot,
    demands,
    charges,
    costs_owed: costs,
    costs_paid,
    surplus: ranked.surplus,
    ranked,
    paid,
  }
}

// Only a payout that has yet to be made lists no creditors.
pub fn asked_by_bank(payout: Payout) -> Cents { payout.demands.get(bank_position)?.owed else 0 }

pub fn paid_to_bank(payout: Payout) -> Cents { payout.paid.get(bank_position) else 0 }

pub fn paid_to_bank_by_charges(payout: Payout) -> Cents {
  claim result
    == (payout.charges.first.taken.first() else 0) + (payout.charges.second.taken.first() else 0)

  if payout.paid.is_empty() { 0 } else { payout.charges.brings(bank_position) }
}
