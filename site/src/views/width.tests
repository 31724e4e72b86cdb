// How much of a wide tree can be seen. These tests need real layout, so they run in Chromium.

import json
import test_tabs { BrowserTab, css, open_tab, role }
import ../rules/group { Group }
import ../rules/plans

with test_tabs

fn open_on_laptop(group: Group) -> BrowserTab {
  tab = open_tab("/")
  tab.resize(1280, 720)
  tab.store(:local, "group", json.encode(group))
  tab
}

fn widen(tab: BrowserTab) {
  if tab.count(role(:button, "Widen the tree")) > 0 { tab.click("Widen the tree") }
}

// Whether some card runs past the tree's area, on the left and on the right.
fn cut_sides(tab: BrowserTab) -> (Bool, Bool) {
  (board, cards) = (tab.bounding_box(css(".board")), tab.bounding_boxes(css(".company")))
  (
    cards.any(card => card.x < board.x),
    cards.any(card => card.x + card.width > board.x + board.width),
  )
}

test "one click shows all of a tree with six branches, and the loan can be dragged across it" {
  tab = open_on_laptop(plans.six_branches())
  widen(tab)
  expect tab.count(css(".company")) == 9 and cut_sides(tab) == (false, false)
  tab.drag(css(".chip.bank"), css("#company-4"))
  expect tab.is_visible("$16m of $60m") and tab.count(css("#company-4 .bank")) == 1
}
