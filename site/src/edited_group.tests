// Each control is tried on a group that has been edited, and the whole saved group is read back.

import json
import test_tabs { BrowserTab, css, open_blank_tab }
import ./helpers { lend_to, open_group }
import ./rules/group { Asset, Company, CompanyId, Debt, Group, Loan, Name }
import ./rules/waterfall { Rank }

with test_tabs

// No company's id is its position, and no rank is the one that a form starts with.
const edited = Group {
  loan: Loan { amount: 50_01, rank: :secured, borrower: 3 },
  companies: [
    with_two_of_each(2, "Top", 0, :subordinated),
    with_two_of_each(0, "Middle", 1, :priority),
    with_two_of_each(3, "Bottom", 2, :subordinated),
    Company { ..with_two_of_each(1, "Side", 1, :priority), guarantee: none },
  ],
}

// A guarantor with two assets and two debts, which are named after it.
fn with_two_of_each(id: CompanyId, name: Name, depth: Size, guarantee: Rank) -> Company {
  Company {
    id,
    name,
    depth,
    assets: [
      Asset { name: "{name} land", value: 20_03 },
      Asset { name: "{name} stock", value: 7_05 },
    ],
    debts: [
      Debt { name: "{name} notes", amount: 9_07, rank: :subordinated },
      Debt { name: "{name} tax", amount: 3_09, rank: :priority },
    ],
    guarantee,
  }
}

fn saved(tab: BrowserTab) -> Group? { json.try_decode<Group>(try tab.stored(:local, "group")) }

test "a form that's saved untouched changes nothing" {
  tab = open_group(edited)
  for chip in ["Bank's loan", "Middle stock", "Bottom tax", "Side notes"] {
    tab.click(css(".chip", showing: chip))
    tab.click("Save")
  }

  for company in edited.companies {
    tab.click("Change {company.name}")
    tab.click("Save")
  }

  expect tab.count(css("dialog")) == 0 and tab.is_disabled("Undo") and saved(tab) == edited
}

test "the loan moves with its rank, whichever way it's moved" {
  tab = open_group(edited)
  match each("form", "list", "drag") {
    "form" => {
      tab.click(css(".chip", showing: "Bank's loan"))
      tab.type("Borrower", "Middle")
      tab.click("Save")
    }
    "list" => lend_to(tab, "Middle")
    else => tab.drag(css(".chip", showing: "Bank's loan"), css("#company-0 h2"))
  }

  expect saved(tab) == Group { ..edited, loan: Loan { amount: 50_01, rank: :secured, borrower: 0 } }
}

test "an asset and a debt move unchanged, by their forms or by dragging" {
  tab = open_group(edited)
  is_dragged = each(false, true)
  for (chip, field) in [("Middle stock", "Held by"), ("Middle tax", "Owed by")] {
    if is_dragged {
      tab.drag(css(".chip", showing: chip), css("#company-2 h2"))
    } else {
      tab.click(css(".chip", showing: chip))
      tab.type(field, "Top")
      tab.click("Save")
    }
  }

  var companies = edited.companies
  companies[0].assets.push(companies[1].assets.remove(1))
  companies[0].debts.push(companies[1].debts.remove(1))
  expect saved(tab) == Group { ..edited, companies }
}

test "a company moves with its subsidiaries and all their guarantees" {
  tab = open_group(edited)
  tab.click("Change Middle")
  tab.type("Owned by", "Side")
  tab.click("Save")
  companies: List<Company> = [
    edited.companies[0],
    edited.companies[3],
    with_two_of_each(0, "Middle", 2, :priority),
    with_two_of_each(3, "Bottom", 3, :subordinated),
  ]
  expect saved(tab) == Group { ..edited, companies }
}

test "a card's buttons and its switch change that company alone" {
  tab = open_group(edited)
  tab.click("Side guarantees the loan")
  tab.click("Middle guarantees the loan")
  tab.click("Add an asset to Top")
  tab.type("Asset", "Art")
  tab.type("Book value", "2")
  tab.click("Save")
  tab.click("Add a debt to Bottom")
  tab.type("Creditor", "Bonds")
  tab.type("Amount owed", "3")
  tab.click("Save")
  tab.click("Add a subsidiary to Middle")
  tab.type("Company", "New")
  tab.type("Guarantee's rank", "1. Priority")
  tab.click("Save")

  var companies = edited.companies
  companies[3].guarantee = :secured
  companies[1] = Company { ..companies[1], guarantee: none, remembered_rank: :priority }
  companies[0].assets.push(Asset { name: "Art", value: 2_00 })
  companies[2].debts.push(Debt { name: "Bonds", amount: 3_00, rank: :unsecured })
  companies.insert(3, Company { id: 4, name: "New", depth: 2, guarantee: :priority })
  expect saved(tab) == Group { ..edited, companies }
}

test "a guarantee outlasts a change to the loan, and keeps its own rank" {
  tab = open_group(edited)
  tab.click(css(".chip", showing: "Bank's loan"))
  tab.type("Rank", "3. Unsecured")
  tab.click("Save")
  expect saved(tab)
    == Group { ..edited, loan: Loan { amount: 50_01, rank: :unsecured, borrower: 3 } }
}

test "a remembered rank stays while its company borrows, is changed and is moved" {
  tab = open_group(edited)
  tab.click("Middle guarantees the loan")
  lend_to(tab, "Middle")
  tab.click("Change Middle")
  tab.type("Owned by", "Side")
  tab.click("Save")
  tab.click(css(".chip", showing: "Middle tax"))
  tab.click("Remove")
  tab.click("Change Side")
  tab.click("Remove")
  lend_to(tab, "Bottom")
  tab.click("Middle guarantees the loan")

  var companies: List<Company> = edited.companies[..3]
  _ = companies[1].debts.pop()
  expect saved(tab) == Group { ..edited, companies }
}
