import test_tabs { BrowserTab, css, open_tab, role }
import ../helpers { Column, cells, column, open_group, start_from, store_group }
import ../rules/examples
import ../rules/group { Charges, Debt, Group }

with test_tabs

test "each column is under its own heading" {
  headings: List<Text> = Column.all.map(which => which.heading)
  expect open_tab("/").texts(css(".payments thead th")) == headings
}

test "the payments are listed from the bottom up, to the cent" {
  tab = open_tab("/")
  tab.click("Dairy guarantees the loan")
  expect column(tab, :paid_to) == [
    "Wages", "Flour mills", "Bank's guarantee", "Farmers", "Packagers", "Bondholders", "Mortgage",
    "Bank's loan", "Founder's loan", "Shareholders",
  ]
  expect column(tab, :paid_by)[1..3] == ["Bakeries", "Dairy"]
    and column(tab, :rank)[..2] == ["Priority", "Unsecured"]

  expect tab.texts(css(".payments .to-bank")) == ["Bank's guarantee", "Bank's loan"]

  // Dairy's 45m is shared 60 : 36 : 18.
  expect column(tab, :claimed)[2..5] == ["$60,000,000.00", "$36,000,000.00", "$18,000,000.00"]
  expect column(tab, :paid)[2..5] == ["$23,684,210.52", "$14,210,526.32", "$7,105,263.16"]
  expect column(tab, :share)[6..] == ["100%", "60%", "0%", "–"]
  expect tab.texts(css(".totals dd"))
    == ["$165,315,789.48", "$59,684,210.52", "$0.00", "$225,000,000.00"]
}

test "claims are sorted as amounts, and the shareholders stay last both ways" {
  tab = open_tab("/")
  heading = css(".payments th button", showing: "Claimed")
  tab.click(heading)
  expect column(tab, :order) == ["1", "8", "4", "3", "5", "6", "2", "7", "9"]
  tab.click(heading)
  expect column(tab, :order) == ["7", "2", "6", "5", "3", "4", "8", "1", "9"]
}

test "what nobody is owed goes to the shareholders" {
  tab = open_tab("/")
  tab.type("Sale discount", "0")
  expect tab.texts(css(".totals dd"))
    == ["$213,000,000.00", "$60,000,000.00", "$27,000,000.00", "$300,000,000.00"]
  expect column(tab, :paid).last() == "$27,000,000.00"
  expect ["others", "bank", "leftover"].map(
    part => tab.attribute(css(".bar .{part}"), "style") else ""
  ) == ["width: 71%;", "width: 20%;", "width: 9%;"]
}

test "a sale that brings nothing pays nobody" {
  tab = open_tab("/")
  tab.type("Sale discount", "100")
  expect tab.texts(css(".totals dd")) == ["$0.00", "$0.00", "$0.00", "$0.00"]
}

test "the largest amounts are still exact" {
  tab = open_tab("/")
  tab.click(css(".chip", showing: "Head office"))
  tab.type("Book value", "999,999,999,999.99")
  tab.click("Save")
  tab.type("Sale discount", "1")
  expect tab.texts(css(".totals dd"))
    == ["$213,000,000.00", "$60,000,000.00", "$990,014,099,999.99", "$990,287,099,999.99"]
}

// The first example has nine payments, and each supplier adds one.
fn with_suppliers(count: Int) -> Group {
  var crowded = examples.holding_company()
  for number in 1..=count {
    crowded.companies[0].debts.push(Debt { name: "Supplier {number}", amount: 1, rank: :unsecured })
  }

  crowded
}

test "a long list of payments is in pages, and none is out of reach" {
  tab = open_group(with_suppliers(20))
  tab.click("Next page")
  expect column(tab, :paid_to) == ["Supplier 19", "Supplier 20", "Founder's loan", "Shareholders"]
  start_from(tab, "A blank group")
  expect column(tab, :paid_to) == ["Bank's loan", "Shareholders"]
}

test "a list that gets shorter keeps its next page" {
  tab = open_group(with_suppliers(17))
  tab.type(css(".payments select"), "10")
  tab.click(css(".chip", showing: "Supplier 17"))
  tab.click("Remove")
  tab.click("Next page")
  expect column(tab, :paid_to).first() == "Supplier 4"
}

// The payees on each page that the table's buttons lead to, from the first page to the last.
fn payees_in_reach(tab: BrowserTab) -> List<Text> {
  if tab.count(role(:button, "Next page")) == 0 { return column(tab, :paid_to) }
  while tab.is_enabled("Previous page") { tab.click("Previous page") }

  var payees = column(tab, :paid_to)
  while tab.is_enabled("Next page") {
    tab.click("Next page")
    payees += column(tab, :paid_to)
  }

  payees
}

test "every payment is in reach, whatever the size of a page and however the list changes" {
  set_time_limit(120s)
  tab = open_group(with_suppliers(50))
  tab.type(css(".payments select"), each("10", "25", "50", "100"))

  first: List<Text> = [
    "Wages", "Flour mills", "Farmers", "Packagers", "Bondholders", "Mortgage", "Bank's loan",
  ]

  // These lengths are on both sides of each size, and each list arrives on the last page.
  for length in [101, 100, 51, 50, 26, 25, 11, 10, 11, 26] {
    store_group(tab, with_suppliers(length - 9))
    suppliers = List.filled_by(length - 9, at => "Supplier {at + 1}")
    expect payees_in_reach(tab) == first + suppliers + ["Founder's loan", "Shareholders"]
  }
}

fn expect_amounts_in_view(tab: BrowserTab) {
  panel = tab.bounding_box(css(".payments"))
  for cell in tab.bounding_boxes(css("{cells(:claimed)}, {cells(:paid)}, {cells(:share)}")) {
    expect panel.x <= cell.x and cell.x + cell.width <= panel.x + panel.width
  }
}

test "a long name without spaces leaves the amounts in view" {
  var group = examples.holding_company()
  group.companies[2].debts[1].name = "W".repeat(80)
  tab = open_group(group)
  tab.resize(1280, 800)
  expect column(tab, :paid_to)[1] == "W".repeat(80)
  expect_amounts_in_view(tab)
}

test "no name, however long, pushes a figure out of view on any screen" {
  set_time_limit(120s)
  var group = examples.holding_company()
  for edit company in group.companies {
    (company.name, company.guarantee) = ("W".repeat(80), :unsecured)
    for edit asset in company.assets { asset.name = company.name }
    for edit debt in company.debts { debt.name = company.name }
  }

  (has_charges, has_costs) = each((false, false), (true, false), (true, true))
  if has_costs { group.cost_percent = 25 }
  if has_charges {
    for edit company in group.companies {
      for edit asset in company.assets {
        asset.charges = Charges { first: :debt(0), second: :bank }
      }
    }
  }

  group.companies[4].assets[0].value = money.max_amount
  group.companies[4].debts[0].amount = money.max_amount
  tab = open_group(group)
  for width in [340, 700, 1000, 1220, 1280, 1920] {
    tab.resize(width, 800)
    expect_amounts_in_view(tab)
    for part in ["html", ".panel.recovery", ".borrowers", "#company-0", "#company-2"] {
      expect not tab.overflows_horizontally(css(part))
    }
  }
}

// A line is about 20 px high.
fn is_on_one_line(tab: BrowserTab, target: Str) -> Bool {
  tab.bounding_boxes(target).all(box => box.height < 28.0)
}

test "a phone shows a claim on one line, even if it's for a trillion dollars" {
  tab = open_tab("/")
  tab.resize(each(340, 360, 375), 700)
  claimed = cells(:claimed, row: "tr:nth-child(2)") + " span"
  expect is_on_one_line(tab, css(claimed, text: "$52,000,000.00"))
  tab.click(css(".chip", showing: "Flour mills"))
  tab.type("Amount owed", "1000bn")
  tab.click("Save")
  expect is_on_one_line(tab, css(claimed, text: "$1,000,000,000,000.00"))
  expect not tab.overflows_horizontally(css("html"))
}

test "every amount in the table and its totals is whole on one line, at any size and width" {
  set_time_limit(120s)
  var group = examples.holding_company()
  amount = each(1, 99_999_99, 123_456_789_00, 99_999_999_999_99, money.max_amount)
  (group.loan.amount, group.cost_percent) = (amount, 5)
  for edit company in group.companies {
    for edit asset in company.assets { asset.value = amount }
    for edit debt in company.debts { debt.amount = amount }
  }

  group.companies[2].assets[0].charges = Charges { first: :debt(1) }
  group.companies[3].name = "W".repeat(80)
  tab = open_group(group)
  tab.type("Sale discount", "0")
  for width in [340, 360, 375, 390, 430, 520, 700, 800, 960, 1000, 1150, 1220, 1280, 1366] {
    tab.resize(width, 700)
    expect is_on_one_line(tab, css(".payments .figure"))
    expect is_on_one_line(tab, css(".totals dd"))
    expect not tab.overflows_horizontally(css("html, .payments, .data-table, .totals dd"))
    expect_amounts_in_view(tab)
  }
}
