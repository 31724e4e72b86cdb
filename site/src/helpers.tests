// The steps that the page's tests share, and their ways of reading the table of payments.

import json
import test_tabs { BrowserTab, css, open_blank_tab, open_tab }
import ./rules/group { Group }

// Opens the page in a browser that has this group saved.
pub fn open_group(group: Group) -> BrowserTab {
  tab = open_blank_tab()
  store_group(tab, group)
  tab.visit("/")
  tab
}

// A page that's already open takes this for another tab's change.
pub fn store_group(tab: BrowserTab, group: Group) { tab.store(:local, "group", json.encode(group)) }

pub fn open_example(title: Str) -> BrowserTab {
  tab = open_tab("/")
  start_from(tab, title)
  tab
}

// "Behind everyone" at 25% off, with costs of 5%.
pub fn open_with_costs() -> BrowserTab {
  tab = open_tab("/")
  enter_costs(tab, "5")
  tab
}

pub fn start_from(tab: BrowserTab, title: Str) {
  tab.click("Start from")
  tab.click(title)
}

pub fn open_file(tab: BrowserTab, text: Str) {
  tab.add_file("group.json", "application/json", text.bytes)
  tab.type(css("input[type=file]"), "group.json")
}

pub fn open_form(tab: BrowserTab, chip: Str) { tab.click(css(".chip .name", text: chip)) }

// Opens the form of the loan, an asset or a debt, fills in these fields, and saves it.
pub fn change(tab: BrowserTab, chip: Str, fields: [(Str, Str)]) {
  open_form(tab, chip)
  for (label, text) in fields { tab.type(label, text) }
  tab.click("Save")
}

pub fn enter_costs(tab: BrowserTab, text: Str) {
  tab.type("Costs of sale", text)
  tab.press_in("Costs of sale", "enter")
}

pub fn lend_to(tab: BrowserTab, company: Str) {
  tab.click(css(".borrowers button", showing: company))
}

// Picks up a chip, and holds it over the company that has this id.
pub fn hold_over(tab: BrowserTab, chip: Str, company: Int) {
  tab.point_at(css(".chip", showing: chip), 30.0, 10.0)
  tab.pointer_down()
  tab.point_at(css("#company-{company}"), 40.0, 40.0)
}

// The table's columns, from left to right.
pub table Column | heading: Str {
  order          | "Order"
  paid_to        | "Paid to"
  paid_by        | "Paid by"
  rank           | "Rank"
  claimed        | "Claimed"
  paid           | "Paid"
  share          | "Share"
}

// A selector for one column's cells, in the rows that `row` selects.
pub fn cells(which: Column, row: Str = "tr") -> Text {
  ".payments tbody {row} td:nth-child({Int(which) + 1})"
}

pub fn column(tab: BrowserTab, which: Column) -> List<Text> { tab.texts(css(cells(which))) }

// The same, for just the bank's rows.
pub fn bank_column(tab: BrowserTab, which: Column) -> List<Text> {
  tab.texts(css(cells(which, row: "tr:has(.to-bank)")))
}

// Each row: who pays whom, at what rank, and how much of what claim. Whole millions are shortened.
pub fn rows(tab: BrowserTab) -> List<Text> {
  (payers, payees, ranks) = (column(tab, :paid_by), column(tab, :paid_to), column(tab, :rank))
  (paid, claimed) = (column(tab, :paid), column(tab, :claimed))
  List.filled_by(payers.size, at => {
    row = "{payers[at]} to {payees[at]}, {ranks[at]}: {paid[at]} of {claimed[at]}"
    row.replace(",000,000.00", "m")
  })
}

// What the bank gets, to the cent.
pub fn bank_total(tab: BrowserTab) -> Text {
  [total] = tab.texts(css(".totals div:has(.bank) dd")) else panic("the bank has one total")
  total
}

// Each of the totals above the table, with its name.
pub fn totals(tab: BrowserTab) -> List<Text> {
  amounts = tab.texts(css(".totals dd"))
  List.filled_by(amounts.size, at => "{tab.texts(css(".totals dt"))[at]} {amounts[at]}")
}
