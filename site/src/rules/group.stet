// A corporate group as the analyst outlines it, and what selling it brings.

import json { Json }
import ./charges { Lot, fetched }
import ./creditors { bank_position, debt_position }
import ./estate { Estate, is_deal }
import ./flows
import ./money { Amount, Cents }
import ./payout { asked_by_bank }
import ./sale { Sale, settle }
import ./waterfall { Demand, Rank }

pub type Name = Text where not it.is_blank(), "needs a name"
pub type Discount = Int where 0 <= it <= 100

// What a sale costs, as a percentage of what it fetches.
pub type CostPercent = Int where 0 <= it <= 25

// An id stays with its company, while a position changes as the outline does. The type is distinct,
// so that taking one for the other doesn't compile.
pub type CompanyId = distinct Int where 0 <= it <= 1_000_000

// Who has a charge on an asset. A debt is known by its position among that company's debts.
pub type Holder = bank | debt(Size)

pub Holder is Json

pub data Charges is Json { first: Holder, second: Holder? = none } where second != first

pub data Asset is Json { name: Name, value: Amount, charges: Charges? = none }
pub data Debt is Json { name: Name, amount: Amount, rank: Rank }
pub data Loan is Json { amount: Amount, rank: Rank, borrower: CompanyId }

pub data Company is Json {
  key id: CompanyId,
  name: Name,
  // How many owners are above this company.
  depth: Size,
  assets: List<Asset> = [],
  debts: List<Debt> = [],
  // How the bank ranks under this company's guarantee, if it gives one.
  guarantee: Rank? = none,
  // The rank that its guarantee was switched off at, unless that was the loan's. No sale reads it.
  remembered_rank: Rank? = none,
} where guarantee is none or remembered_rank is none

// The companies are listed as in an outline, where each is followed by all that it owns. So no
// company can own itself, or be cut off from the top.
pub data Group { companies: List<Company>, loan: Loan, cost_percent: CostPercent = 0 }
  where is_outline(companies)
    and has_unique_ids(companies)
    and companies.any(company => company.id == loan.borrower)
    and companies.all(has_its_holders)

// A group without costs is written as it was before there were any.
Group is Json { omits_defaults = true }

fn is_outline(companies: [Company]) -> Bool {
  companies.size > 0
    and companies[0].depth == 0
    and every i in 1..companies.size { 1 <= companies[i].depth <= companies[i - 1].depth + 1 }
}

fn has_unique_ids(companies: [Company]) -> Bool {
  every later in 0..companies.size {
    every earlier in 0..later { companies[earlier].id != companies[later].id }
  }
}

// Whether each charge in a company is held by the bank, or by one of its own debts.
fn has_its_holders(company: Company) -> Bool {
  company.assets.all(
    asset => company.admits(asset.first_holder()) and company.admits(asset.second_holder())
  )
}

fn Company.admits(self, holder: Holder?) -> Bool {
  if holder is some(:debt(at)) { at < @debts.size } else { true }
}

pub fn Group.position_of(self, id: CompanyId) -> Size {
  claim result < @companies.size
  claim every i, company in @companies { (company.id == id) == (i == result) }

  @companies.find_where(company => company.id == id) else panic("there's no such company")
}

pub fn Group.company(self, id: CompanyId) -> read Company { @companies[@position_of(id)] }

// The position of the company that owns the one at `position`.
pub fn Group.owner_of(self, position: Size) -> Size? {
  require position < @companies.size
  claim (result is none) == (position == 0)
  claim if result is some(owner) {
    owner < position
      and @companies[owner].depth == @companies[position].depth - 1
      and every between in owner + 1..position {
        @companies[between].depth > @companies[owner].depth
      }
  }

  depth = @companies[position].depth
  @companies[..position].find_last_where(company => company.depth < depth)
}

// The position just past a company and all that it owns.
pub fn Group.end_of_branch(self, position: Size) -> Size {
  require position < @companies.size
  claim position < result <= @companies.size
  claim every below in position + 1..result { @companies[below].depth > @companies[position].depth }
  claim result == @companies.size or @companies[result].depth <= @companies[position].depth

  below = @companies[position + 1..]
  position
    + 1
    + (below.find_where(other => other.depth <= @companies[position].depth) else below.size)
}

pub fn Group.deepest(self) -> Size {
  claim every company in @companies { company.depth <= result }

  @companies.map(company => company.depth).max() else 0
}

// A borrower's own guarantee adds nothing, but is kept in case the loan moves on.
pub fn Group.bank_rank_at(self, company: Company) -> Rank? {
  if company.id == @loan.borrower { @loan.rank } else { company.guarantee }
}

pub fn Asset.first_holder(self) -> Holder? { @charges?.first }

pub fn Asset.second_holder(self) -> Holder? { (try @charges).second }

pub fn Asset.is_pledged_to(self, holder: Holder) -> Bool {
  @first_holder() == holder or @second_holder() == holder
}

// Where there's no first holder, the second becomes first.
pub fn charges_for(first: Holder?, second: Holder?) -> Charges? {
  if first is some(holder) {
    Charges { first: holder, second }
  } else {
    Charges { first: try second }
  }
}

// A buyer doesn't pay the odd fraction of a cent.
pub fn Asset.price(self, discount: Discount) -> Cents {
  claim result * 100 <= @value * (100 - discount) < (result + 1) * 100

  @value * (100 - discount) / 100
}

// A company's costs are rounded down once, on all that its own assets fetch.
fn costs_on(proceeds: Cents, percent: CostPercent) -> Cents {
  claim are_costs_on(result, proceeds, percent)

  Cents(i128(proceeds) * percent / 100)
}

spec fn are_costs_on(costs: Int, proceeds: Int, percent: Int) -> Bool {
  costs * 100 <= proceeds * percent < (costs + 1) * 100
}

// Where a sale lists this holder among its company's creditors.
pub fn Holder.position(self) -> Size {
  match self {
    :bank => bank_position
    :debt(at) => debt_position(at)
  }
}

// The pledged assets, as they're sold.
fn Company.lots(self, discount: Discount) -> List<Lot> {
  claim are_lots_of(result, @assets, discount)
  claim fetched(result) <= @assets.sum(asset => asset.price(discount))

  var lots = List<Lot>()
  for asset in @assets {
    charges = asset.charges else continue
    lots.push(Lot {
      price: asset.price(discount),
      first: charges.first.position(),
      second: charges.second?.position(),
    })
  }

  lots
}

// Whether there's a lot for each pledged asset, in order, with its price and its holders.
spec fn are_lots_of(lots: [Lot], assets: [Asset], discount: Discount) -> Bool {
  pledged = assets.filter(asset => asset.charges is not none)
  lots.size == pledged.size and every i, asset in pledged {
    lots[i].price == asset.price(discount)
      and stands_for(lots[i].first, asset.first_holder())
      and stands_for(lots[i].second, asset.second_holder())
  }
}

spec fn stands_for(position: Size?, holder: Holder?) -> Bool {
  match holder {
    some(:bank) => position == 0
    some(:debt(at)) => position is some(after_bank) and after_bank == at + 1
    none => position is none
  }
}

// Sells every asset, and pays the creditors.
pub fn Group.sell(self, discount: Discount) -> Sale {
  claim is_sale_of(result, self) and result.estates == @estates(discount)
  claim every i, company in @companies {
    result.estates[i].proceeds == company.assets.sum(asset => asset.price(discount))
      and are_lots_of(result.estates[i].cover.charges.lots, company.assets, discount)
      and are_costs_on(result.estates[i].costs, result.estates[i].proceeds, @cost_percent)
  }

  // However deep the tree, costs never take more than their percentage of the proceeds.
  claim result.payouts.sum(payout => payout.costs_paid) * 100
    <= result.estates.sum(estate => estate.proceeds) * @cost_percent

  // Only a charge can leave them short.
  claim every i, company in @companies {
    if company.assets.all(asset => asset.charges is none) {
      result.payouts[i].costs_paid == result.estates[i].costs
    }
  }

  claim if discount == 100 {
    every estate in result.estates { estate.proceeds == 0 }
  }

  // No guarantor on the borrower's level or above is called, unless the borrower was asked for the
  // whole loan.
  claim every i, borrower in @companies {
    every j, other in @companies {
      if borrower.id == @loan.borrower
          and other.id != @loan.borrower
          and other.depth <= borrower.depth
          and asked_by_bank(result.payouts[j]) > 0 {
        asked_by_bank(result.payouts[i]) == @loan.amount
      }
    }
  }

  sale = settle(@estates(discount), @position_of(@loan.borrower), @loan.amount)
  proof costs_stay_within(@cost_percent, sale.estates.size, sale)
  sale
}

// What holds of each company's costs holds of the first `count` together.
proof fn costs_stay_within(percent: CostPercent, count: Size, sale: Sale) {
  require count <= sale.estates.size
  require every estate in sale.estates { are_costs_on(estate.costs, estate.proceeds, percent) }
  claim sale.payouts[..count].sum(payout => payout.costs_paid) * 100
    <= sale.estates[..count].sum(estate => estate.proceeds) * percent

  if count > 0 { costs_stay_within(percent, count - 1, sale) }
}

// What the bank gets in that sale. The page asks this of many groups at each step of the slider.
pub fn Group.recovery(self, discount: Discount) -> Cents {
  claim if @sell(discount) returns sale { result == sale.recovered() }

  flows.recovery(@estates(discount), @loan.amount)
}

fn Group.estates(self, discount: Discount) -> List<Estate> {
  deepest = @deepest()
  var estates = List<Estate>()
  for at, company in @companies {
    invariant estates.size == at
    invariant every i in 0..at {
      describes(estates[i], self, i)
        and estates[i].proceeds == @companies[i].assets.sum(asset => asset.price(discount))
        and are_lots_of(estates[i].cover.charges.lots, @companies[i].assets, discount)
        and are_costs_on(estates[i].costs, estates[i].proceeds, @cost_percent)
        and estates[i].turn / 2 == deepest - @companies[i].depth
        and (estates[i].turn % 2 == 0) == (@companies[i].id == @loan.borrower)
    }

    // The lowest tier pays first. Within a tier, the borrower pays before any guarantor is called.
    is_borrower = company.id == @loan.borrower
    proceeds = company.assets.sum(asset => asset.price(discount))
    estates.push(
      Estate(
        proceeds,
        costs: costs_on(proceeds, @cost_percent),
        lots: company.lots(discount),
        debts: company.debts.map(debt => Demand { rank: debt.rank, owed: debt.amount }),
        bank_rank: @bank_rank_at(company),
        owner: @owner_of(at),
        turn: 2 * (deepest - company.depth) + if is_borrower { 0 } else { 1 },
      )
    )
  }

  estates
}

// Whether a sale was made of this group, at some discount.
pub spec fn is_sale_of(sale: Sale, group: Group) -> Bool {
  sale.loan == group.loan.amount
    and sale.estates.size == group.companies.size
    and group.companies[sale.borrower].id == group.loan.borrower
    and (every i in 0..group.companies.size { describes(sale.estates[i], group, i) })
    and every i, first in group.companies {
      every j, later in group.companies {
        (sale.estates[i].turn < sale.estates[j].turn) == pays_before(first, later, group.loan)
      }
    }
}

// The deepest companies pay first, and the borrower pays before the others on its level.
pub spec fn pays_before(first: Company, later: Company, loan: Loan) -> Bool {
  first.depth > later.depth
    or (first.depth == later.depth and first.id == loan.borrower and later.id != loan.borrower)
}

// Whether an estate has the debts, the guarantee and the owner of the company at `position`.
spec fn describes(estate: Estate, group: Group, position: Size) -> Bool {
  require position < group.companies.size

  company = group.companies[position]
  estate.owner == group.owner_of(position)
    and estate.bank_rank
      == (if company.id == group.loan.borrower { some(group.loan.rank) } else { company.guarantee })
    and estate.debts.size == company.debts.size
    and every i, debt in company.debts {
      estate.debts[i].rank == debt.rank and estate.debts[i].owed == debt.amount
    }
}
