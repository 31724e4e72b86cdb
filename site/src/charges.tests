// Pledged assets on the page, against figures that were worked out by hand.

import json
import test_tabs { BrowserTab, css, open_tab }
import ./helpers {
  bank_total, change, hold_over, lend_to, open_example, open_file, open_form, open_group, rows,
  start_from,
}
import ./rules/examples { Example }
import ./rules/plans

with test_tabs

fn open_alder_mills() -> BrowserTab { open_group(plans.unpledged(Example.second_in_line.group())) }

fn rows_at(tab: BrowserTab, discount: Int) -> List<Text> {
  tab.type("Sale discount", "{discount}")
  rows(tab)
}

fn headline(tab: BrowserTab) -> List<Text> {
  tab.texts(css(".headline .amount, .headline .from-charges"))
}

test "in Second in line, the bank's second charge pays what its first doesn't" {
  tab = open_example("Second in line")
  expect tab.has_text(css(".hint"), "second on the Mill")
  expect tab.texts(css(".charge"))
    == ["1st charge: Mortgage", "2nd charge: The bank", "1st charge: The bank"]
  expect rows_at(tab, 0) == [
    "Alder Mills to Bank's loan, First charge: $40m of $50m",
    "Alder Mills to Mortgage, First charge: $60m of $60m",
    "Alder Mills to Bank's loan, Second charge: $10m of $10m",
    "Alder Mills to Wages, Priority: $10m of $10m",
    "Alder Mills to Suppliers, Unsecured: $0.00 of $30m",
    "Alder Mills to Shareholders, Last: $0.00 of –",
  ]
  expect headline(tab) == ["$50m of $50m", "$50m from charges, $0 by rank"]
  expect rows_at(tab, 20) == [
    "Alder Mills to Bank's loan, First charge: $32m of $50m",
    "Alder Mills to Mortgage, First charge: $60m of $60m",
    "Alder Mills to Bank's loan, Second charge: $4m of $18m",
    "Alder Mills to Wages, Priority: $0.00 of $10m",
    "Alder Mills to Bank's loan, Unsecured: $0.00 of $14m",
    "Alder Mills to Suppliers, Unsecured: $0.00 of $30m",
    "Alder Mills to Shareholders, Last: $0.00 of –",
  ]
  expect tab.texts(css(".payment .from-charges")) == ["$36m from charges", "$60m from charges"]
}

test "a mortgage takes its own asset first, and shares by rank for the rest" {
  tab = open_alder_mills()
  change(tab, "Mill", [("First charge", "Mortgage")])
  expect rows_at(tab, 50) == [
    "Alder Mills to Mortgage, First charge: $40m of $60m",
    "Alder Mills to Wages, Priority: $10m of $10m",
    "Alder Mills to Bank's loan, Unsecured: $5m of $50m",
    "Alder Mills to Mortgage, Unsecured: $2m of $20m",
    "Alder Mills to Suppliers, Unsecured: $3m of $30m",
    "Alder Mills to Shareholders, Last: $0.00 of –",
  ]
  expect tab.texts(css(".payment .name")) == ["Wages", "Bank's loan", "Mortgage", "Suppliers"]
  expect paid_at(tab, 50) == ["$10m", "$5m", "$42m", "$3m"]
  expect tab.texts(css(".from-charges")) == ["$40m from charges"]
  expect paid_at(tab, 90) == ["$4m", "$0", "$8m", "$0"]

  // The Mortgage is now listed ahead of the bank.
  change(tab, "Mortgage", [("Rank", "2. Secured")])
  expect paid_at(tab, 50) == ["$10m", "$50m", "$0", "$0"]
  expect paid_at(tab, 90) == ["$4m", "$8m", "$0", "$0"]
}

fn paid_at(tab: BrowserTab, discount: Int) -> List<Text> {
  tab.type("Sale discount", "{discount}")
  tab.texts(css(".payment b"))
}

// The Mortgage is first on both assets, and the bank is second on the Stock.
fn open_shared_stock() -> BrowserTab {
  tab = open_alder_mills()
  change(tab, "Mill", [("First charge", "Mortgage")])
  change(tab, "Stock", [("First charge", "Mortgage"), ("Second charge", "The bank")])
  tab
}

const shared_stock_rows: List<Text> = [
  "Alder Mills to Mortgage, First charge: $60m of $60m",
  "Alder Mills to Bank's loan, Second charge: $16m of $50m",
  "Alder Mills to Wages, Priority: $10m of $10m",
  "Alder Mills to Bank's loan, Unsecured: $11,687,500.00 of $34m",
  "Alder Mills to Suppliers, Unsecured: $10,312,500.00 of $30m",
  "Alder Mills to Shareholders, Last: $0.00 of –",
]

test "a first holder takes from both its assets, which leaves less for the second" {
  tab = open_shared_stock()
  expect rows_at(tab, 10) == shared_stock_rows
  expect headline(tab) == ["$27.7m of $50m", "$16m from charges, $11.7m by rank"]
}

test "a charge stays with its holder when names are shared, and goes when its holder does" {
  tab = open_shared_stock()
  change(tab, "Mortgage", [("Creditor", "Suppliers")])
  open_form(tab, "Wages")
  tab.click("Remove")
  expect paid_at(tab, 10) == ["$33m", "$60m", "$15m"]
  expect tab.texts(css(".payment .from-charges")) == ["$16m from charges", "$60m from charges"]
  expect tab.texts(css(".holder")) == ["Suppliers ($60m)", "Suppliers ($60m)", "The bank"]

  tab.click(css(".payment", showing: "$60m from charges"))
  tab.click("Remove")
  tab.type("Sale discount", "50")
  expect tab.texts(css(".charge")) == ["1st charge: The bank"]
    and tab.has_text(css(".asset:has(.charge)"), "Stock")
  expect headline(tab) == ["$40m of $50m", "$20m from charges, $20m by rank"]
}

test "charges outlast a reload and a download, and a file with an impossible one is refused" {
  tab = open_shared_stock()
  tab.reload()
  expect rows_at(tab, 10) == shared_stock_rows
  tab.click("Download this group")
  file = tab.downloads()[0].text()
  start_from(tab, "Behind everyone")
  open_file(tab, file)
  expect rows_at(tab, 10) == shared_stock_rows

  saved = tab.stored(:local, "group")
  edited = file.replace(`"second":"bank"`, each(`"second":{"debt":3}`, `"second":{"debt":1}`))
  open_file(tab, edited)
  expect tab.is_visible("That file isn't a group from this page, so nothing has changed.")
  expect rows_at(tab, 10) == shared_stock_rows and tab.stored(:local, "group") == saved
}

fn choices(tab: BrowserTab, label: Str) -> List<Text> {
  tab.texts(css("select[aria-label='{label}'] option"))
}

test "the form gives a first charge and then a second, to two different holders" {
  tab = open_alder_mills()
  open_form(tab, "Mill")
  expect choices(tab, "First charge") == ["None", "The bank", "Wages", "Mortgage", "Suppliers"]
  expect tab.is_disabled("Second charge")
  tab.type("First charge", "Wages")
  expect choices(tab, "Second charge") == ["None", "The bank", "Mortgage", "Suppliers"]
  tab.type("Second charge", "Suppliers")
  tab.type("First charge", "Suppliers")
  tab.click("Save")
  expect tab.texts(css(".charge")) == ["1st charge: Suppliers", "2nd charge: Wages"]

  change(tab, "Mill", [("Asset", "Old mill"), ("Book value", "70m")])
  expect tab.texts(css(".charge")) == ["1st charge: Suppliers", "2nd charge: Wages"]
  change(tab, "Old mill", [("First charge", "None")])
  expect tab.texts(css(".charge")) == ["1st charge: Wages"]
  change(tab, "Old mill", [("First charge", "None")])
  expect tab.count(css(".charge")) == 0
}

test "the form explains a holder that ranks Secured, and a charge that's idle" {
  tab = open_tab("/")
  open_form(tab, "Warehouses")
  tab.type("First charge", "Mortgage")
  tab.type("Second charge", "The bank")
  expect tab.texts(css(".note")).map(note => note.cut(',').0) == [
    "Mortgage ranks Secured",
    "This charge is idle while Marlow Property neither borrows nor guarantees. It keeps its place",
  ]
  tab.click("Cancel")

  open_form(tab, "Head office")
  tab.type("First charge", "The bank")
  expect tab.count(css(".note")) == 0
  tab.click("Save")
  change(tab, "Bank's loan", [("Rank", "2. Secured")])
  open_form(tab, "Head office")
  expect tab.has_text(css(".note"), "The bank ranks Secured")
}

test "the form offers the holders of the company that the asset is going to" {
  tab = open_tab("/")
  if each(true, false) {
    change(tab, "Creamery", [("First charge", "Packagers")])
    open_form(tab, "Creamery")
  } else {
    tab.click("Add an asset to Dairy")
    tab.type("Asset", "Creamery")
    tab.type("Book value", "60m")
    tab.type("First charge", "Packagers")
  }

  tab.type("Held by", "Marlow Property")
  expect choices(tab, "First charge") == ["None", "The bank", "Mortgage"]
  expect tab.value("First charge") == ""
  tab.type("First charge", "Mortgage")
  tab.click("Save")
  expect tab.texts(css("#company-4 .asset .name")) == ["Warehouses", "Creamery"]
  expect tab.texts(css(".charge")) == ["1st charge: Mortgage"]
}

fn open_pledged_creamery() -> BrowserTab {
  tab = open_tab("/")
  change(tab, "Creamery", [("First charge", "The bank")])
  tab
}

test "the bank's charge is idle until Dairy guarantees, and then secures just the gap" {
  tab = open_pledged_creamery()
  expect tab.texts(css(".charge")) == ["1st charge: The bank (idle)"]
  expect headline(tab) == ["$36m of $60m", "$0 from charges, $36m by rank"]
  expect rows_at(tab, 25).all(row => not row.contains("charge"))
  expect tab.texts(css("#company-3 .worth")) == ["would add $24m"]
    and tab.is_visible("Lend to Dairy, for 75%")

  tab.click("Dairy guarantees the loan")
  expect tab.texts(css(".charge")) == ["1st charge: The bank"]
  expect rows_at(tab, 25)[2..5] == [
    "Dairy to Bank's guarantee, First charge: $24m of $24m",
    "Dairy to Farmers, Unsecured: $14m of $36m",
    "Dairy to Packagers, Unsecured: $7m of $18m",
  ]
  expect tab.texts(css(".payer")) == ["Marlow Holdings pays $36m", "Dairy pays $24m"]
  expect rows_at(tab, 0).filter(row => row.contains("Bank's guarantee"))
    == ["Dairy to Bank's guarantee, First charge: $0.00 of $0.00"]
  expect tab.is_visible("$27m is left for shareholders")

  tab.click("Dairy guarantees the loan")
  expect tab.texts(css(".charge")) == ["1st charge: The bank (idle)"]
}

test "what a guarantor could pay includes the bank's charge" {
  tab = open_pledged_creamery()
  tab.click("Dairy guarantees the loan")
  tab.click("Bakeries guarantees the loan")
  expect rows_at(tab, 40).filter(row => row.contains("Bank's")).map(row => row.cut_text(" of ").0)
    == [
      "Bakeries to Bank's guarantee, Unsecured: $24,390,243.90",
      "Dairy to Bank's guarantee, First charge: $25,609,756.10",
      "Marlow Holdings to Bank's loan, Unsecured: $10m",
    ]
}

test "dragging a pledged asset away releases its charge, and one Undo brings that back" {
  tab = open_pledged_creamery()
  tab.click("Dairy guarantees the loan")
  tab.type("Sale discount", "50")
  expect headline(tab) == ["$35m of $60m", "$30m from charges, $5m by rank"]
  hold_over(tab, "Creamery", 2)
  expect tab.texts(css(".place:has(#company-2) .forecast")) == ["Bank gets 17%"]
  expect headline(tab) == ["$10m of $60m", "$0 from charges, $10m by rank"]
  expect tab.count(css(".toast")) == 0

  tab.pointer_up()
  expect headline(tab) == ["$10m of $60m"]
  expect tab.is_visible("The bank lost its charge on Creamery.")
  if each(true, false) {
    tab.click("Undo")
    expect tab.texts(css("#company-3 .charge")) == ["1st charge: The bank"]
    expect headline(tab)[0] == "$35m of $60m"
  } else {
    tab.drag(css(".chip", showing: "Creamery"), css("#company-3 h2"))
    expect tab.texts(css("#company-3 .asset .name")) == ["Creamery"]
    expect tab.count(css(".charge")) == 0 and tab.count(css(".toast")) == 1
  }
}

test "a move by form or by drag says who lost a charge, and one Undo restores them all" {
  tab = open_tab("/")
  change(tab, "Ovens", [("First charge", "Wages"), ("Second charge", "Flour mills")])
  change(tab, "Shops", [("First charge", "The bank"), ("Second charge", "Wages")])
  before = tab.stored(:local, "group")
  expect tab.count(css(".toast")) == 0

  (chip, field, notice, kept): (Str, Str, Str, List<Text>) = each(
    (
      "Ovens",
      "Held by",
      "Wages lost its charge on Ovens. Flour mills lost its charge on Ovens.",
      ["The bank", "Wages"],
    ),
    ("Wages", "Owed by", "Wages lost its charges on Ovens and Shops.", ["Flour mills", "The bank"]),
  )
  if each(true, false) {
    change(tab, chip, [(field, "Dairy")])
  } else {
    tab.drag(css(".chip .name", text: chip), css("#company-3 h2"))
  }

  expect tab.is_visible(notice) and tab.texts(css(".holder")) == kept
  tab.click("Undo")
  expect tab.stored(:local, "group") == before
}

test "a debt that's renamed as it's moved loses its charge under the name that it had" {
  tab = open_tab("/")
  change(tab, "Ovens", [("First charge", "Wages")])
  change(tab, "Wages", [("Creditor", "Staff")])
  expect tab.count(css(".toast")) == 0
  change(tab, "Staff", [("Creditor", "Crew"), ("Owed by", "Dairy")])
  expect tab.is_visible("Staff lost its charge on Ovens.")
  expect tab.texts(css("#company-3 .payment .name")) == ["Crew", "Farmers", "Packagers"]
}

test "a phone has no column for the rank, so it names a charge beside its holder" {
  tab = open_example("Second in line")
  expect tab.texts(css(".payments .by-charge")) == []
  tab.resize(390, 700)
  expect tab.texts(css(".payments .by-charge")) == ["First charge", "First charge", "Second charge"]
  expect not tab.overflows_horizontally(css("html"))
}

test "the bank's charges stay, idle, when the loan moves away, and a guarantee wakes them" {
  tab = open_example("Second in line")
  tab.type("Sale discount", "20")
  tab.click("Add a subsidiary to Alder Mills")
  tab.type("Company", "Shell")
  tab.click("Save")
  lend_to(tab, "Shell")
  expect tab.texts(css(".charge"))
    == ["1st charge: Mortgage", "2nd charge: The bank (idle)", "1st charge: The bank (idle)"]
  expect bank_total(tab) == "$0.00"
  expect rows(tab).has("Alder Mills to Suppliers, Unsecured: $26m of $30m")
  expect tab.texts(css("#company-0 .worth")) == ["would add $36m"]

  tab.click("Alder Mills guarantees the loan")
  expect rows(tab).filter(row => row.contains("Bank's guarantee")) == [
    "Alder Mills to Bank's guarantee, First charge: $32m of $50m",
    "Alder Mills to Bank's guarantee, Second charge: $4m of $18m",
    "Alder Mills to Bank's guarantee, Unsecured: $0.00 of $14m",
  ]
}

test "removing a first holder moves the second up without a message, and one Undo restores it" {
  tab = open_example("Second in line")
  tab.type("Sale discount", "60")
  expect bank_total(tab) == "$16,000,000.00"
  open_form(tab, "Mortgage")
  tab.click("Remove")
  expect tab.count(css(".toast")) == 0 and bank_total(tab) == "$48,000,000.00"
  expect tab.texts(css(".charge")) == ["1st charge: The bank", "1st charge: The bank"]

  tab.click("Undo")
  expect tab.texts(css(".charge"))
    == ["1st charge: Mortgage", "2nd charge: The bank", "1st charge: The bank"]
  expect bank_total(tab) == "$16,000,000.00"
}

test "a switch that remembers a rank counts the charge that it would wake" {
  tab = open_pledged_creamery()
  tab.type("Sale discount", "50")
  tab.click("Change Dairy")
  tab.type("Guarantee's rank", "4. Subordinated")
  tab.click("Save")
  tab.click("Dairy guarantees the loan")
  expect tab.texts(css(".charge")) == ["1st charge: The bank (idle)"]
  expect bank_total(tab) == "$5,000,000.00"
  expect tab.texts(css("#company-3 .worth")) == ["would add $30m, as Subordinated"]

  tab.click("Dairy guarantees the loan")
  expect headline(tab) == ["$35m of $60m", "$30m from charges, $5m by rank"]
}
