// Generated groups, which the rules' tests and the page's share.

import ./group { Asset, Charges, Company, CompanyId, CostPercent, Debt, Group, Holder, Loan }
import ./waterfall { Rank }

// The amounts are small, so that ties and odd cents are common.
pub type Small = Int where 1 <= it <= 300

// Nobody, the bank, or one of a company's first three debts. With so few, they often meet.
pub type Pick = Int where 0 <= it <= 4

// A plan for one company. Its id is the first free one from `id` on. Its assets take their first
// and second holders from `holders`, in turn. It only remembers a rank if it gives no guarantee.
pub data Sketch {
  id: u8,
  depth: u8,
  assets: List<Small>,
  debts: List<(Small, Rank)>,
  guarantee: Rank?,
  remembered_rank: Rank? = none,
  holders: List<(Pick, Pick)> = [],
}

// The costs are optional, so that groups without any stay common.
pub data Plan {
  top: Sketch,
  rest: List<Sketch>,
  loan: Small,
  rank: Rank,
  borrower: u8,
  costs: CostPercent?,
}

// A plan that's quick to draw on a page.
pub type ShortPlan = Plan where it.rest.size <= 6 and is_short(it.top) and it.rest.all(is_short)

fn is_short(sketch: Sketch) -> Bool { sketch.assets.size <= 4 and sketch.debts.size <= 4 }

// As in a group that has been edited, the ids are in no order and have a gap. Most are also the
// position of some other company, so that taking one for the other gives a wrong answer. No two
// names are the same.
pub fn group_from(plan: Plan) -> Group {
  var companies = List<Company>()
  sketches: List<Sketch> = [plan.top]
  ids = CompanyId(plan.rest.size + 2)
  for sketch in sketches + plan.rest {
    var id = CompanyId(sketch.id) % ids
    while companies.any(company => company.id == id) { id = (id + 1) % ids }

    var company = Company {
      id,
      name: "Company {id}",
      depth: if companies.last() is some(last) { 1 + sketch.depth % (last.depth + 1) } else { 0 },
      guarantee: sketch.guarantee,
      remembered_rank: if sketch.guarantee is none { sketch.remembered_rank } else { none },
    }

    for at, value in sketch.assets {
      company.assets.push(Asset { name: "Asset {id}.{at}", value, charges: charges_on(at, sketch) })
    }

    for at, (amount, rank) in sketch.debts {
      company.debts.push(Debt { name: "Debt {id}.{at}", amount, rank })
    }

    companies.push(company)
  }

  loan = Loan { amount: plan.loan, rank: plan.rank, borrower: pick(companies, plan.borrower) }
  Group { companies, loan, cost_percent: plan.costs else 0 }
}

fn charges_on(asset: Int, sketch: Sketch) -> Charges? {
  if sketch.holders.is_empty() { return none }
  picks = sketch.holders[asset % sketch.holders.size]
  (first, second) = (try holder_from(picks.0, sketch), holder_from(picks.1, sketch))
  Charges { first, second: if second == first { none } else { second } }
}

fn holder_from(number: Pick, sketch: Sketch) -> Holder? {
  if number == 0 { return none }
  if number == 1 or sketch.debts.is_empty() { return :bank }
  :debt((number - 2) % sketch.debts.size)
}

pub fn unpledged(group: Group) -> Group {
  var companies = group.companies
  for edit company in companies {
    for edit asset in company.assets { asset.charges = none }
  }

  Group { ..group, companies }
}

// The same group with dollars for cents, so that no price is rounded. If it has costs, they're
// hundreds of dollars, so that those aren't rounded either.
pub fn in_dollars(group: Group) -> Group {
  scale = if group.cost_percent == 0 { 100 } else { 100_00 }
  var companies = group.companies
  for edit company in companies {
    for edit asset in company.assets { asset.value *= scale }
    for edit debt in company.debts { debt.amount *= scale }
  }

  Group { ..group, companies, loan: Loan { ..group.loan, amount: group.loan.amount * scale } }
}

pub fn pick(companies: [Company], number: u8) -> CompanyId { companies[number % companies.size].id }

// Guarantors on one level, of which some pass a surplus up to the borrower and some don't. The loan
// is a little more than the borrower has, so nearly every such sale turns on what they pay.
pub data Web { fleets: List<Fleet>, rivals: Small?, gap: Small, costs: CostPercent? }
  where 1 <= fleets.size <= 6

pub data Fleet { has: Small, owes: Small?, rank: Rank, holders: (Pick, Pick)? }

pub fn group_from_web(web: Web) -> Group {
  fleets: List<Sketch> = web.fleets.map(fleet => Sketch {
    id: 0,
    depth: 0,
    assets: [fleet.has],
    debts: unsecured(fleet.owes),
    guarantee: fleet.rank,
    holders: [fleet.holders else (0, 0)],
  })

  top = Sketch { id: 3, depth: 0, assets: [], debts: unsecured(web.rivals), guarantee: none }
  var group =
    group_from(Plan { top, rest: fleets, loan: 1, rank: :unsecured, borrower: 0, costs: web.costs })
  kept = 100 - group.cost_percent
  group.loan.amount =
    web.gap + web.fleets.sum(fleet => max(fleet.has * kept / 100 - (fleet.owes else 0), 0))
  group
}

fn unsecured(amount: Small?) -> List<(Small, Rank)> {
  if amount is some(owed) { [(owed, :unsecured)] } else { [] }
}

// A parent and two subsidiaries, each with three assets and three debts, where most assets are
// pledged. So holders share assets, are first on some and second on others, and often go short.
pub data Tangle { firms: [Firm; 3], loan: Small, rank: Rank, borrower: u8, costs: CostPercent? }

pub data Firm {
  depth: u8,
  assets: [(Small, (Pick, Pick)); 3],
  debts: [(Small, Rank); 3],
  guarantee: Rank?,
}

pub fn group_from_tangle(tangle: Tangle) -> Group {
  sketches: List<Sketch> = tangle.firms.map(firm => Sketch {
    id: 1,
    depth: firm.depth,
    assets: firm.assets.map(asset => asset.0),
    debts: firm.debts[..],
    guarantee: firm.guarantee,
    holders: firm.assets.map(asset => asset.1),
  })

  group_from(Plan {
    top: sketches[0],
    rest: sketches[1..],
    loan: tangle.loan,
    rank: tangle.rank,
    borrower: tangle.borrower,
    costs: tangle.costs,
  })
}
