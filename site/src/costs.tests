// The costs of the sale on the page, against figures that were worked out by hand.

import test_tabs { BrowserTab, css, open_tab, wait }
import ./helpers {
  bank_column, change, enter_costs, hold_over, open_example, open_file, open_group, open_with_costs,
  rows, start_from, totals,
}
import ./rules/group { Asset, Charges, Company, Group, Loan }
import ./rules/samples { firm, million }

with test_tabs

fn cost_rows(tab: BrowserTab) -> List<Text> { rows(tab).filter(row => row.contains("Costs")) }

fn has_no_costs(tab: BrowserTab) -> Bool {
  tab.count(css(".chip.costs")) == 0 and cost_rows(tab).is_empty()
}

test "costs of 5% take the bank from $36m to $27m" {
  tab = open_with_costs()
  expect cost_rows(tab) == [
    "Bakeries to Costs of sale, Costs: $4,500,000.00 of $4,500,000.00",
    "Dairy to Costs of sale, Costs: $2,250,000.00 of $2,250,000.00",
    "Marlow Foods to Costs of sale, Costs: $1,125,000.00 of $1,125,000.00",
    "Marlow Property to Costs of sale, Costs: $3m of $3m",
    "Marlow Holdings to Costs of sale, Costs: $375,000.00 of $375,000.00",
  ]
  expect tab.texts(css(".chip.costs b")) == ["$375k", "$1.13m", "$4.5m", "$2.25m", "$3m"]
  expect tab.texts(css("#company-3 .payment .name")) == ["Costs of sale", "Farmers", "Packagers"]
  expect rows(tab)[4..6] == [
    "Dairy to Farmers, Unsecured: $28,500,000.00 of $36m",
    "Dairy to Packagers, Unsecured: $14,250,000.00 of $18m",
  ]
  expect totals(tab) == [
    "Costs of sale $11,250,000.00",
    "Other creditors $186,750,000.00",
    "The bank $27,000,000.00",
    "Shareholders $0.00",
    "Sale proceeds $225,000,000.00",
  ]
  expect tab.attribute(css(".bar .costs"), "style") == "width: 5%;"
  expect tab.texts(css(".headline p")) == ["$27m of $60m", "Down $9m on the last change"]
  expect tab.texts(css(".thresholds dd"))[0] == "Up to 10% off"
  expect tab.is_visible("Lend to Bakeries, for 69%")
  expect tab.texts(css("#company-3 .worth")) == ["would add $22.5m"]
}

test "costs are paid ahead of wages" {
  tab = open_tab("/")
  enter_costs(tab, "10")
  tab.type("Sale discount", "90")
  expect rows(tab).filter(row => row.starts_with("Bakeries")) == [
    "Bakeries to Costs of sale, Costs: $1,200,000.00 of $1,200,000.00",
    "Bakeries to Wages, Priority: $8m of $8m",
    "Bakeries to Flour mills, Unsecured: $2,800,000.00 of $52m",
  ]
  expect tab.is_visible("$900k of $60m")
}

test "costs follow the discount, and a sale that brings nothing has none" {
  tab = open_with_costs()
  tab.type("Sale discount", "0")
  expect tab.texts(css(".totals dd"))
    == ["$15,000,000.00", "$213,000,000.00", "$60,000,000.00", "$12,000,000.00", "$300,000,000.00"]
  tab.type("Sale discount", "100")
  expect has_no_costs(tab) and totals(tab)[0] == "Costs of sale $0.00"
}

test "a guarantor makes up for the costs, and adds nothing to them" {
  tab = open_with_costs()
  tab.click("Bakeries guarantees the loan")
  expect bank_column(tab, :paid_by) == ["Bakeries", "Marlow Holdings"]
  expect bank_column(tab, :paid) == ["$39,875,000.00", "$20,125,000.00"]
  expect totals(tab)[0] == "Costs of sale $11,250,000.00"
}

test "one Undo takes the setting back, even from within its field" {
  tab = open_with_costs()
  uses_keys = each(false, true)
  if uses_keys { tab.press_in("Costs of sale", "control+z") } else { tab.click("Undo") }
  expect tab.value("Costs of sale") == "0" and tab.is_visible("$36m of $60m")
  expect has_no_costs(tab) and totals(tab).size == 4 and tab.is_disabled("Undo")
  if uses_keys { tab.press_in("Costs of sale", "control+shift+z") } else { tab.click("Redo") }
  expect tab.value("Costs of sale") == "5" and tab.is_visible("$27m of $60m")
  tab.reload()
  expect tab.value("Costs of sale") == "5" and tab.is_visible("$27m of $60m")
}

test "the setting is downloaded with its group, and a file with an impossible one is refused" {
  tab = open_with_costs()
  tab.click("Download this group")
  file = tab.downloads()[0].text()
  start_from(tab, "Behind everyone")
  edited = file.replace(`"cost_percent":5`, `"cost_percent":` + each("26", "-1", "2.5"))
  open_file(tab, edited)
  expect tab.is_visible("That file isn't a group from this page, so nothing has changed.")
  expect tab.value("Costs of sale") == "0" and tab.is_visible("$36m of $60m")
  open_file(tab, file)
  expect tab.value("Costs of sale") == "5" and tab.is_visible("$27m of $60m")
  open_file(tab, file.replace(`,"cost_percent":5`, ""))
  expect tab.value("Costs of sale") == "0" and tab.is_visible("$36m of $60m")
}

test "the setting stays when the loan changes or a company is removed" {
  tab = open_with_costs()
  change(tab, "Bank's loan", [("Amount owed", "50m")])
  tab.click("Change Dairy")
  tab.click("Remove")
  expect tab.value("Costs of sale") == "5" and tab.is_visible("$27m of $50m")
}

test "another tab follows the setting" {
  (first, second) = (open_tab("/"), open_tab("/"))
  enter_costs(first, "5")
  wait(1s)
  expect second.value("Costs of sale") == "5" and second.is_visible("$27m of $60m")
}

test "a drag's forecasts count costs, which go with the asset" {
  tab = open_with_costs()
  hold_over(tab, "Shops", 4)

  // Bakeries would pass nothing up. Property would pass up 97.5 - 4.875 - 44, to add to 7.125.
  expect tab.texts(css(".place:has(#company-4) .forecast")) == ["Bank gets 93%"]
  tab.pointer_up()
  expect tab.value("Costs of sale") == "5" and tab.is_visible("$55.8m of $60m")
  expect cost_rows(tab)[0] == "Bakeries to Costs of sale, Costs: $2,625,000.00 of $2,625,000.00"
  expect cost_rows(tab)[3]
    == "Marlow Property to Costs of sale, Costs: $4,875,000.00 of $4,875,000.00"
}

test "the costs on a card can't be dragged" {
  tab = open_with_costs()
  before = rows(tab)

  // Every card has this chip, so it's picked by its company.
  tab.point_at(css("#company-2 .chip.costs"), 30.0, 10.0)
  tab.pointer_down()
  tab.point_at(css("#company-4"), 40.0, 40.0)
  expect tab.count(css(".held, .forecast")) == 0
  tab.pointer_up()
  expect rows(tab) == before and tab.count(css("dialog")) == 0
}

test "costs are rounded down on all that a company's assets fetch" {
  tab = open_with_costs()
  start_from(tab, "A blank group")
  expect tab.value("Costs of sale") == "0"
  for name in ["Pen", "Ink"] {
    tab.click("Add an asset to Parent company")
    tab.type("Asset", name)
    tab.type("Book value", "10.19")
    tab.click("Save")
  }

  enter_costs(tab, "5")
  tab.type("Sale discount", "0")
  expect tab.texts(css(".payment b")) == ["$1.01", "$19.37"]
  expect tab.texts(css(".totals dd")) == ["$1.01", "$0.00", "$19.37", "$0.00", "$20.38"]
}

test "costs take nothing from a holder, and go short where the charges leave too little" {
  tab = open_example("Second in line")
  enter_costs(tab, "5")
  expect tab.is_visible("$30m of $50m") and totals(tab)[0] == "Costs of sale $0.00"
  expect tab.texts(css(".costs.short .share")) == ["0% of $4.5m"]

  // The charges take 110 of the 114 that the assets fetch, and then of all 120.
  tab.type("Sale discount", "5")
  expect rows(tab)[2..5] == [
    "Alder Mills to Bank's loan, Second charge: $12m of $12m",
    "Alder Mills to Costs of sale, Costs: $4m of $5,700,000.00",
    "Alder Mills to Wages, Priority: $0.00 of $10m",
  ]
  tab.type("Sale discount", "0")
  expect rows(tab)[3..5] == [
    "Alder Mills to Costs of sale, Costs: $6m of $6m",
    "Alder Mills to Wages, Priority: $4m of $10m",
  ]
}

test "what a subsidiary passes up pays its owner's costs, which take nothing from a charge" {
  var parent = firm(0, 0, has: 100 * million, owes: 100 * million)
  (parent.assets[0].charges, parent.debts[0].name) = (Charges { first: :debt(0) }, "Mortgage")
  van = Asset { name: "Van", value: 40 * million }
  tab = open_group(Group {
    companies: [parent, Company { id: 1, name: "Firm 1", depth: 1, assets: [van] }],
    loan: Loan { amount: 50 * million, rank: :unsecured, borrower: 0 },
    cost_percent: 10,
  })

  tab.type("Sale discount", "0")
  expect rows(tab)[..4] == [
    "Firm 1 to Costs of sale, Costs: $4m of $4m",
    "Firm 0 to Mortgage, First charge: $100m of $100m",
    "Firm 0 to Costs of sale, Costs: $10m of $10m",
    "Firm 0 to Bank's loan, Unsecured: $26m of $50m",
  ]
  expect tab.texts(css("#company-1 .pays li"))
    == ["Costs of sale $4m Costs 100% of $4m", "No debts"]

  change(tab, "Van", [("Book value", "10m")])
  expect rows(tab)[1..4] == [
    "Firm 0 to Mortgage, First charge: $100m of $100m",
    "Firm 0 to Costs of sale, Costs: $9m of $10m",
    "Firm 0 to Bank's loan, Unsecured: $0.00 of $50m",
  ]
}
