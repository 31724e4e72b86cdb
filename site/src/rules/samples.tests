// What the tests build their groups from by hand. plans.tests has the generated ones.

import ./examples
import ./group { Asset, Company, CompanyId, Debt, Group }
import ./money { Amount }
import ./outline

pub const million = 1_000_000_00

// A company with one asset and one unsecured debt.
pub fn firm(id: CompanyId, depth: Size, has: Amount, owes: Amount) -> Company {
  Company {
    id,
    name: "Firm {id}",
    depth,
    assets: [Asset { name: "Asset", value: has }],
    debts: [Debt { name: "Debt", amount: owes, rank: :unsecured }],
  }
}

// "Behind everyone" with four more companies, which make it six branches wide, and one long name.
pub fn six_branches() -> Group {
  var group = examples.holding_company()
  group.companies[2].debts[1].name = "W".repeat(80)
  for name in ["Snacks", "Frozen", "Confectionery"] {
    group = outline.with_subsidiary(name, none, 1, group)
  }

  outline.with_subsidiary("Cheese", none, 3, group)
}
