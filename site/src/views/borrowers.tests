// Whether all of the column beside the tree can be reached. These tests run in Chromium.

import test_tabs { BrowserTab, css, open_tab }
import ../helpers { bank_total, open_group }
import ../rules/group { Asset, Company, CompanyId, Debt, Group, Loan }
import ../rules/samples { million }
import ../rules/waterfall { Rank }

with test_tabs

// For each match, whether it's wholly in a window of this height, and clear of the dock. The column
// and its panel each cut off what's outside them.
fn in_view(tab: BrowserTab, panel: Str, target: Str, height: Int) -> List<Bool> {
  var top = 0.0, bottom = F64(height)
  if tab.is_visible(css(".dock")) { bottom = tab.bounding_box(css(".dock")).y }
  for frame in tab.bounding_boxes(css("aside, {panel}")) {
    (top, bottom) = (max(top, frame.y), min(bottom, frame.y + frame.height))
  }

  tab.bounding_boxes(target).map(box => box.y > top - 1.0 and box.y + box.height < bottom + 1.0)
}

test "the last borrower can be reached with the wheel on a small laptop, and chosen" {
  tab = open_tab("/")
  tab.resize(1366, 650)
  for name in ["Marlow Foods", "Bakeries", "Dairy", "Marlow Property"] {
    tab.click("{name} guarantees the loan")
  }

  tab.type("Sale discount", "60")
  expect bank_total(tab) == "$45,260,150.36"
  for _ in 0..5 { tab.scroll_by(css(".thresholds"), 0.0, 100.0) }
  row = css(".borrowers button", showing: "Marlow Property")
  expect in_view(tab, ".borrowers", row, 650) == [true]
  tab.click(row)
  expect bank_total(tab) == "$41,260,150.36"
}

// An empty parent that borrows $200m, and its direct subsidiaries.
fn open_family(subsidiaries: Int, guarantee: Rank?, width: Int, height: Int) -> BrowserTab {
  var companies: List<Company> = [Company { id: 0, name: "Parent", depth: 0 }]
  for number in 1..=subsidiaries {
    companies.push(Company {
      id: CompanyId(number),
      name: "Subsidiary {number}",
      depth: 1,
      assets: [Asset { name: "Plant", value: 10 * million }],
      debts: [Debt { name: "Suppliers", amount: 5 * million, rank: :unsecured }],
      guarantee,
    })
  }

  loan = Loan { amount: 200 * million, rank: :unsecured, borrower: 0 }
  tab = open_group(Group { companies, loan })
  tab.resize(width, height)
  tab
}

test "the wheel brings every part of the chart's panel and every borrower wholly into view" {
  set_time_limit(120s)
  (subsidiaries, guarantee, width, height): (Int, Rank?, Int, Int) = each(
    (29, :unsecured, 1366, 650),
    (29, :unsecured, 1366, 768),
    (29, :unsecured, 1920, 950),
    (29, none, 1366, 768),
    (8, :unsecured, 1000, 500),
  )
  tab = open_family(subsidiaries, guarantee, width, height)
  if each(false, true) { tab.click("Widen the tree") }

  // The column is below a widened tree.
  tab.scroll_by(css(".masthead"), 0.0, max(tab.bounding_box(css("aside")).y - 100.0, 0.0))
  parts = css(".headline, .chart svg, .discount, .setting, .payer, .thresholds div")
  var seen = Set<Int>(), count = 0
  for _ in 0..15 {
    shown = in_view(tab, ".panel.recovery", parts, height)
      + in_view(tab, ".borrowers", css(".borrowers button"), height)
    count = shown.size
    for at, is_shown in shown {
      if is_shown { seen.add(at) }
    }

    tab.scroll_by(css("aside"), 0.0, 150.0)
  }

  expect seen.size == count
}

test "each borrower that Tab reaches comes into view, in both directions" {
  set_time_limit(120s)
  (width, is_widened) = each((1366, false), (1366, true), (390, false))
  tab = open_family(29, :unsecured, width, 650)
  if is_widened { tab.click("Widen the tree") }
  tab.type("Sale discount", "50")
  expect tab.texts(css(".borrowers b")) == List.filled<Text>(30, "71%")
  tab.focus("Costs of sale")
  for step in 0..59 {
    tab.press(if step < 30 { "tab" } else { "shift+tab" })
    expect in_view(tab, ".borrowers", css(".borrowers button:focus"), 650) == [true]
  }
}
