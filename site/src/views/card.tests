import json
import test_tabs { BrowserTab, css, open_tab }
import ../rules/group { Group }
import ../rules/plans

with test_tabs

const style_sheet: [u8] = embed "../../style.css"

// The color that the style sheet gives to each element that matches.
fn colors(tab: BrowserTab, selector: Str) -> List<Text> {
  var found = List<Text>()
  for line in style_sheet.utf8_lossy().lines() {
    (tint, some(color)) = line.cut_text(" \{ --tint: ") else continue
    found.grow_by(tab.count(css(selector + tint)), color)
  }

  found
}

fn open_group(group: Group) -> BrowserTab {
  tab = open_tab("/")
  tab.store(:local, "group", json.encode(group))
  tab
}

test "nine companies have nine colors" {
  expect Set.of(colors(open_group(plans.six_branches()), ".company")).size == 9
}
