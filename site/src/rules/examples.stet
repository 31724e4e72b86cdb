// Made-up groups to start from. Each shows one way in which a loan's position matters.

import ./group { Asset, Company, Debt, Group, Loan, Name }
import ./waterfall { Rank }

const million = 1_000_000_00

fn asset(name: Name, millions: Int) -> Asset { Asset { name, value: millions * million } }

fn debt(name: Name, millions: Int, rank: Rank) -> Debt {
  Debt { name, amount: millions * million, rank }
}

pub fn holding_company() -> Group {
  Group {
    loan: Loan { amount: 60 * million, rank: :unsecured, borrower: 0 },
    companies: [
      Company {
        id: 0,
        name: "Marlow Holdings",
        depth: 0,
        assets: [asset("Head office", 10)],
        debts: [debt("Founder's loan", 15, :subordinated)],
      },
      Company {
        id: 1,
        name: "Marlow Foods",
        depth: 1,
        assets: [asset("Brands", 30)],
        debts: [debt("Bondholders", 40, :unsecured)],
      },
      Company {
        id: 2,
        name: "Bakeries",
        depth: 2,
        assets: [asset("Ovens", 70), asset("Shops", 50)],
        debts: [debt("Wages", 8, :priority), debt("Flour mills", 52, :unsecured)],
      },
      Company {
        id: 3,
        name: "Dairy",
        depth: 2,
        assets: [asset("Creamery", 60)],
        debts: [debt("Farmers", 36, :unsecured), debt("Packagers", 18, :unsecured)],
      },
      Company {
        id: 4,
        name: "Marlow Property",
        depth: 1,
        assets: [asset("Warehouses", 80)],
        debts: [debt("Mortgage", 44, :secured)],
      },
    ],
  }
}
