// How much of a wide tree can be seen. These tests need real layout, so they run in Chromium.

import json
import test_tabs { BrowserTab, css, open_tab, wait }
import ../helpers { open_group }
import ../rules/group { Asset, Charges, Company, CompanyId, Debt, Group, Loan }
import ../rules/samples { six_branches }

with test_tabs

fn open_on_laptop(group: Group) -> BrowserTab {
  tab = open_group(group)
  tab.resize(1280, 720)
  tab
}

// Whether some card runs past the tree's area, on the left and on the right.
fn cut_sides(tab: BrowserTab) -> (Bool, Bool) {
  (board, cards) = (tab.bounding_box(css(".board")), tab.bounding_boxes(css(".company")))
  (
    cards.any(card => card.x < board.x),
    cards.any(card => card.x + card.width > board.x + board.width),
  )
}

test "one click shows all of a tree with six branches, and the loan can be dragged across it" {
  tab = open_on_laptop(six_branches())
  tab.click("Widen the tree")
  expect tab.count(css(".company")) == 9 and cut_sides(tab) == (false, false)
  tab.drag(css(".chip.bank"), css("#company-4"))
  expect tab.is_visible("$16m of $60m") and tab.count(css("#company-4 .bank")) == 1
}

// A group with companies at these depths. Their names and amounts are on the long side.
fn outlined(depths: [Size]) -> Group {
  companies = List.filled_by(depths.size, at => Company {
    id: CompanyId(at),
    name: "Northern Confectionery {at}",
    depth: depths[at],
    assets: [Asset { name: "Manufacturing plant", value: 987_654_321_00 }],
    debts: [Debt { name: "Convertible noteholders", amount: 876_543_210_00, rank: :subordinated }],
    guarantee: :subordinated,
  })

  Group { companies, loan: Loan { amount: 2_345_678_901_00, rank: :unsecured, borrower: 0 } }
}

test "any tree of six branches fits a window of 1280 px or more, with nothing cut off its cards" {
  set_time_limit(120s)
  depths: List<Size> =
    each([0, 1, 1, 1, 1, 1, 1], [0, 1, 2, 2, 2, 1, 2, 2, 2], [0, 1, 1, 2, 2, 3, 3, 4, 4, 4])
  var group = outlined(depths)
  (has_charges, has_costs) = each((false, false), (true, false), (true, true))
  if has_costs { group.cost_percent = 25 }
  if has_charges {
    for edit company in group.companies {
      company.assets[0].charges = Charges { first: :debt(0), second: :bank }
    }
  }

  tab = open_on_laptop(group)
  tab.click("Widen the tree")

  // The first is what's left of 1280 px beside a scroll bar.
  for width in [1263, 1280, 1366, 1536, 1920, 2560] {
    tab.resize(width, 720)
    expect cut_sides(tab) == (false, false)
    expect not tab.overflows_horizontally(css(".board"))
      and not tab.overflows_horizontally(css("html"))
    for at in 0..depths.size { expect not tab.overflows_horizontally(css("#company-{at}")) }
  }
}

test "the discount and the result stay in reach while the chart is below a widened tree" {
  tab = open_on_laptop(six_branches())
  expect not tab.is_visible(css(".dock"))
  tab.click("Widen the tree")
  expect tab.is_visible(css(".dock"))
  tab.type("Discount", "20")
  expect tab.texts(css(".dock p")) == ["80% recovered at 20% off"]
  tab.click("Bring the chart back")
  expect not tab.is_visible(css(".dock")) and tab.bounding_box(css(".panel.recovery")).y < 100.0
}

// Whether a sign says that there's more on this side. Its frame clips it, and so does the board.
fn is_signed(tab: BrowserTab, side: Str) -> Bool {
  sign = css(".more.{side}", showing: "More to the {side}")
  tab.is_visible(sign)
    and [".beyond", ".board"].all(
      frame => tab.bounding_box(sign).overlaps(tab.bounding_box(css(frame)))
    )
}

test "a sign stands on just the sides where some of the tree is out of sight" {
  set_time_limit(120s)
  (branches, width, is_widened) = each(
    (6, 1280, false),
    (6, 1280, true),
    (9, 1280, true),
    (2, 1280, false),
    (3, 1000, false),
    (6, 700, false),
    (6, 390, false),
  )
  tab = open_on_laptop(outlined(List.filled_by(branches + 1, at => min(at, 1))))
  if is_widened { tab.click("Widen the tree") }
  tab.resize(width, 720)
  for distance in [0.0, 100.0, 5000.0] {
    tab.scroll_by(css(".board"), distance, 0.0)
    wait(1s)
    expect (is_signed(tab, "left"), is_signed(tab, "right")) == cut_sides(tab)
  }

  expect not cut_sides(tab).1
}

test "a switch that names a rank fits the narrowest card, and stays under the pointer" {
  tab = open_on_laptop(outlined(List.filled_by(each(2, 7), at => min(at, 1))))
  tab.click("Widen the tree")
  switch = css("#company-1 [role=switch]")
  before = tab.bounding_box(switch)
  tab.click(switch)
  expect tab.has_text(css("#company-1 .worth"), "as Subordinated")
  expect not tab.overflows_horizontally(css("#company-1 .role"))
  expect tab.bounding_box(switch).x == before.x
  expect (tab.bounding_box(switch).y - before.y).abs() < 1.0
}
