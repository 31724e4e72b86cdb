// The page can change between two clicks, and leave something else under the pointer.

import test_tabs { BrowserTab, css, open_tab }
import ./rules/examples { Example }

with test_tabs

// Clicks each of these in turn, and the last one twice if `is_double`. Gives all that then shows.
fn screen_after(steps: [Text], is_double: Bool) -> Text {
  tab = open_tab("/", browser: "{is_double}")
  tab.resize(1366, 768)
  for at, step in steps {
    if is_double and at == steps.size - 1 { tab.double_click(step) } else { tab.click(step) }
  }

  tab.screen()
}

fn expect_one_click(steps: [Text]) {
  expect screen_after(steps, true) == screen_after(steps, false)
}

test "a double click in Start from does what one click does" {
  set_time_limit(120s)
  expect_one_click(["Start from", Example.all[each(0..Example.all.size)].title])
}

test "a double click that opens or closes a dialog does what one click does" {
  set_time_limit(120s)
  steps: List<Text> = each(
    ["Change Dairy"],
    ["Change Dairy", "Save"],
    ["Change Dairy", "Remove"],
    ["Add an asset to Dairy", "Cancel"],
    ["How it works"],
    ["How it works", "Close"],
    [
      "Lend to Dairy, for 39%",
      "Start from",
      "The trapdoor",
      "Start from",
      "A group that you set aside…",
    ],
  )
  expect_one_click(steps)
}

test "a control that stays takes both clicks" {
  tab = open_tab("/")
  tab.double_click("Dairy guarantees the loan")
  expect not tab.is_checked("Dairy guarantees the loan") and tab.is_enabled("Undo")
  tab.double_click("Undo")
  expect tab.is_disabled("Undo")
}
