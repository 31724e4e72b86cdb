// Pledged assets on the page, against figures that were worked out by hand.

import test_tabs { BrowserTab, css, open_tab }

with test_tabs

fn open_second_in_line() -> BrowserTab {
  tab = open_tab("/")
  tab.click("Start from")
  tab.click("Second in line")
  tab
}

// Each row of the table at this discount: who's paid, at what rank, and how much of what claim.
fn rows_at(tab: BrowserTab, discount: Int) -> List<Text> {
  tab.type("Sale discount", "{discount}")
  cells = [2, 4, 5, 6].map(number => tab.texts(css(".payments tbody td:nth-child({number})")))
  List.filled_by(
    cells[0].size,
    at => "{cells[0][at]}, {cells[1][at]}: {cells[3][at]} of {cells[2][at]}".replace(
      ",000,000.00",
      "m",
    ),
  )
}

fn headline(tab: BrowserTab) -> List<Text> {
  tab.texts(css(".headline .amount, .headline .from-charges"))
}

test "in Second in line, the bank's second charge pays what its first doesn't" {
  tab = open_second_in_line()
  expect tab.has_text(css(".hint"), "second on the Mill")
  expect tab.texts(css(".charge"))
    == ["1st charge: Mortgage", "2nd charge: The bank", "1st charge: The bank"]
  expect rows_at(tab, 0) == [
    "Bank's loan, First charge: $40m of $50m",
    "Mortgage, First charge: $60m of $60m",
    "Bank's loan, Second charge: $10m of $10m",
    "Wages, Priority: $10m of $10m",
    "Suppliers, Unsecured: $0.00 of $30m",
    "Shareholders, Last: $0.00 of –",
  ]
  expect headline(tab) == ["$50m of $50m", "$50m from charges, $0 by rank"]
  expect rows_at(tab, 20) == [
    "Bank's loan, First charge: $32m of $50m",
    "Mortgage, First charge: $60m of $60m",
    "Bank's loan, Second charge: $4m of $18m",
    "Wages, Priority: $0.00 of $10m",
    "Bank's loan, Unsecured: $0.00 of $14m",
    "Suppliers, Unsecured: $0.00 of $30m",
    "Shareholders, Last: $0.00 of –",
  ]
  expect tab.texts(css(".payment .from-charges")) == ["$36m from charges", "$60m from charges"]
}
