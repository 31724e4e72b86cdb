// Made-up groups to start from. Each shows one way in which a loan's position matters.

import ./group { Asset, Charges, Company, Debt, Group, Loan, Name }
import ./waterfall { Rank }

pub table Example | title: Str            | hint: Str {
  holding_company | "Behind everyone"     | "The bank lent to the very top. Drag its gold loan down to Bakeries, or switch on a guarantee."
  trapdoor        | "The trapdoor"        | "The bank looks safe. Now drag the Trademarks into Island IP, which guarantees nothing."
  buyout          | "A leveraged buyout"  | "Each floor of this tower has its own lenders. Drag the loan down, a floor at a time."
  guarantees      | "A web of guarantees" | "Three fleets stand behind an empty borrower. Switch them off to see which one matters."
  second_in_line  | "Second in line"      | "The bank is first on the Stock, but second on the Mill. Ease the discount until that charge pays, or click the Mill to put the bank first."
  blank           | "A blank group"       | "Add assets, debts and subsidiaries from the card, and click the loan to change it."
}

pub fn Example.group(self) -> Group {
  match self {
    :holding_company => holding_company()
    :trapdoor => trapdoor()
    :buyout => buyout()
    :guarantees => guarantees()
    :second_in_line => second_in_line()
    :blank => Group {
      loan: Loan { amount: 10 * million, rank: :unsecured, borrower: 0 },
      companies: [Company { id: 0, name: "Parent company", depth: 0 }],
    }
  }
}

// The example that this group is, if it's one that hasn't been changed.
pub fn matching(group: Group) -> Example? {
  Example.all.first_where(example => example.group() == group)
}

const million = 1_000_000_00

fn asset(name: Name, millions: Int) -> Asset { Asset { name, value: millions * million } }

fn debt(name: Name, millions: Int, rank: Rank) -> Debt {
  Debt { name, amount: millions * million, rank }
}

pub fn holding_company() -> Group {
  Group {
    loan: Loan { amount: 60 * million, rank: :unsecured, borrower: 0 },
    companies: [
      Company {
        id: 0,
        name: "Marlow Holdings",
        depth: 0,
        assets: [asset("Head office", 10)],
        debts: [debt("Founder's loan", 15, :subordinated)],
      },
      Company {
        id: 1,
        name: "Marlow Foods",
        depth: 1,
        assets: [asset("Brands", 30)],
        debts: [debt("Bondholders", 40, :unsecured)],
      },
      Company {
        id: 2,
        name: "Bakeries",
        depth: 2,
        assets: [asset("Ovens", 70), asset("Shops", 50)],
        debts: [debt("Wages", 8, :priority), debt("Flour mills", 52, :unsecured)],
      },
      Company {
        id: 3,
        name: "Dairy",
        depth: 2,
        assets: [asset("Creamery", 60)],
        debts: [debt("Farmers", 36, :unsecured), debt("Packagers", 18, :unsecured)],
      },
      Company {
        id: 4,
        name: "Marlow Property",
        depth: 1,
        assets: [asset("Warehouses", 80)],
        debts: [debt("Mortgage", 44, :secured)],
      },
    ],
  }
}

fn trapdoor() -> Group {
  Group {
    loan: Loan { amount: 150 * million, rank: :secured, borrower: 0 },
    companies: [
      Company {
        id: 0,
        name: "Juniper Apparel",
        depth: 0,
        assets: [asset("Trademarks", 120)],
        debts: [debt("Noteholders", 90, :unsecured)],
      },
      Company {
        id: 1,
        name: "Juniper Stores",
        depth: 1,
        assets: [asset("Stock", 60), asset("Leases", 20)],
        debts: [debt("Wages", 6, :priority), debt("Landlords", 35, :unsecured)],
        guarantee: :secured,
      },
      Company {
        id: 2,
        name: "Juniper Online",
        depth: 1,
        assets: [asset("Warehouse", 40)],
        debts: [debt("Couriers", 12, :unsecured)],
        guarantee: :secured,
      },
      Company { id: 3, name: "Island IP", depth: 1, debts: [debt("Hedge fund", 100, :secured)] },
    ],
  }
}

fn buyout() -> Group {
  Group {
    loan: Loan { amount: 80 * million, rank: :unsecured, borrower: 0 },
    companies: [
      Company {
        id: 0,
        name: "Topco",
        depth: 0,
        debts: [debt("Sponsor's notes", 60, :subordinated)],
      },
      Company { id: 1, name: "Midco", depth: 1, debts: [debt("Mezzanine fund", 50, :unsecured)] },
      Company { id: 2, name: "Bidco", depth: 2, debts: [debt("Term lenders", 120, :secured)] },
      Company {
        id: 3,
        name: "Kestrel Clinics",
        depth: 3,
        assets: [asset("Clinics", 260)],
        debts: [debt("Tax", 10, :priority), debt("Suppliers", 30, :unsecured)],
      },
      Company {
        id: 4,
        name: "Kestrel Labs",
        depth: 3,
        assets: [asset("Laboratories", 100)],
        debts: [debt("Lessors", 40, :secured)],
      },
    ],
  }
}

fn guarantees() -> Group {
  Group {
    loan: Loan { amount: 100 * million, rank: :unsecured, borrower: 0 },
    companies: [
      Company {
        id: 0,
        name: "Tern Shipping",
        depth: 0,
        debts: [debt("Bondholders", 50, :unsecured)],
      },
      Company {
        id: 1,
        name: "Tern Tankers",
        depth: 1,
        assets: [asset("Four tankers", 160)],
        debts: [debt("Ship mortgage", 110, :secured), debt("Fuel sellers", 20, :unsecured)],
        guarantee: :unsecured,
      },
      Company {
        id: 2,
        name: "Tern Ferries",
        depth: 1,
        assets: [asset("Six ferries", 90)],
        debts: [debt("Crews", 6, :priority), debt("Ports", 40, :unsecured)],
        guarantee: :unsecured,
      },
      Company {
        id: 3,
        name: "Tern Tugs",
        depth: 1,
        assets: [asset("Ten tugs", 40)],
        debts: [debt("Shipyard", 25, :unsecured)],
        guarantee: :subordinated,
      },
    ],
  }
}

fn second_in_line() -> Group {
  Group {
    loan: Loan { amount: 50 * million, rank: :unsecured, borrower: 0 },
    companies: [
      Company {
        id: 0,
        name: "Alder Mills",
        depth: 0,
        assets: [
          Asset { ..asset("Mill", 80), charges: Charges { first: :debt(1), second: :bank } },
          Asset { ..asset("Stock", 40), charges: Charges { first: :bank } },
        ],
        debts: [
          debt("Wages", 10, :priority),
          debt("Mortgage", 60, :unsecured),
          debt("Suppliers", 30, :unsecured),
        ],
      },
    ],
  }
}
