// Whether all of the column beside the tree can be reached. These tests run in Chromium.

import test_tabs { BrowserTab, css, open_tab }

with test_tabs

// Whether this is wholly in a window of this height, clear of the dock and of the column's edges.
fn is_in_view(tab: BrowserTab, target: Str, height: Int) -> Bool {
  (box, column) = (tab.bounding_box(target), tab.bounding_box(css("aside")))
  floor = if tab.is_visible(css(".dock")) { tab.bounding_box(css(".dock")).y } else { F64(height) }
  box.y > max(column.y, 0.0) - 1.0
    and box.y + box.height < min(column.y + column.height, floor) + 1.0
}

test "the last borrower can be reached with the wheel on a small laptop, and chosen" {
  tab = open_tab("/")
  tab.resize(1366, 650)
  for name in ["Marlow Foods", "Bakeries", "Dairy", "Marlow Property"] {
    tab.click("{name} guarantees the loan")
  }

  tab.type("Sale discount", "60")
  expect tab.texts(css(".totals div:has(.bank) dd")) == ["$45,260,150.36"]
  for _ in 0..5 { tab.scroll_by(css(".thresholds"), 0.0, 100.0) }
  row = css(".borrowers button", showing: "Marlow Property")
  expect is_in_view(tab, row, 650)
  tab.click(row)
  expect tab.texts(css(".totals div:has(.bank) dd")) == ["$41,260,150.36"]
}
