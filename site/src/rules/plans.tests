// Generated groups, which the rules' tests and the page's share.

import ./examples
import ./group { Asset, Company, CompanyId, Debt, Group, Loan }
import ./outline
import ./waterfall { Rank }

// The amounts are small, so that ties and odd cents are common.
pub type Small = Int where 1 <= it <= 300

// A plan for one company. Its id is the first free one from `id` on.
pub data Sketch {
  id: u8,
  depth: u8,
  assets: List<Small>,
  debts: List<(Small, Rank)>,
  guarantee: Rank?,
}

pub data Plan { top: Sketch, rest: List<Sketch>, loan: Small, rank: Rank, borrower: u8 }

// A plan that's quick to draw on a page.
pub type ShortPlan = Plan where it.rest.size <= 6 and is_short(it.top) and it.rest.all(is_short)

fn is_short(sketch: Sketch) -> Bool { sketch.assets.size <= 4 and sketch.debts.size <= 4 }

// As in a group that has been edited, the ids are in no order and have a gap. Most are also the
// position of some other company, so that taking one for the other gives a wrong answer. No two
// names are the same.
pub fn group_from(plan: Plan) -> Group {
  var companies = List<Company>()
  sketches: List<Sketch> = [plan.top]
  ids = CompanyId(plan.rest.size + 2)
  for sketch in sketches + plan.rest {
    var id = CompanyId(sketch.id) % ids
    while companies.any(company => company.id == id) { id = (id + 1) % ids }

    var company = Company {
      id,
      name: "Company {id}",
      depth: if companies.last() is some(last) { 1 + sketch.depth % (last.depth + 1) } else { 0 },
      guarantee: sketch.guarantee,
    }

    for at, value in sketch.assets {
      company.assets.push(Asset { name: "Asset {id}.{at}", value })
    }

    for at, (amount, rank) in sketch.debts {
      company.debts.push(Debt { name: "Debt {id}.{at}", amount, rank })
    }

    companies.push(company)
  }

  loan = Loan { amount: plan.loan, rank: plan.rank, borrower: pick(companies, plan.borrower) }
  Group { companies, loan }
}

pub fn pick(companies: [Company], number: u8) -> CompanyId { companies[number % companies.size].id }

// Guarantors on one level, of which some pass a surplus up to the borrower and some don't. The loan
// is a little more than the borrower has, so nearly every such sale turns on what they pay.
pub data Web { fleets: List<Fleet>, rivals: Small?, gap: Small } where 1 <= fleets.size <= 6

pub data Fleet { has: Small, owes: Small?, rank: Rank }

pub fn group_from_web(web: Web) -> Group {
  fleets: List<Sketch> = web.fleets.map(fleet => Sketch {
    id: 0,
    depth: 0,
    assets: [fleet.has],
    debts: unsecured(fleet.owes),
    guarantee: fleet.rank,
  })

  top = Sketch { id: 3, depth: 0, assets: [], debts: unsecured(web.rivals), guarantee: none }
  var group = group_from(Plan { top, rest: fleets, loan: 1, rank: :unsecured, borrower: 0 })
  group.loan.amount = web.gap + web.fleets.sum(fleet => max(fleet.has - (fleet.owes else 0), 0))
  group
}

fn unsecured(amount: Small?) -> List<(Small, Rank)> {
  if amount is some(owed) { [(owed, :unsecured)] } else { [] }
}

// "Behind everyone" with four more companies, which make it six branches wide, and one long name.
pub fn six_branches() -> Group {
  var group = examples.holding_company()
  group.companies[2].debts[1].name = "W".repeat(80)
  for name in ["Snacks", "Frozen", "Confectionery"] {
    group = outline.with_subsidiary(name, none, 1, group)
  }

  outline.with_subsidiary("Cheese", none, 3, group)
}
