// The page can change between two clicks, or in the middle of one, and leave something else under
// the pointer.

import test_tabs { BrowserTab, css, open_tab }
import ./rules/examples { Example }

with test_tabs

// Clicks each of these in turn, and the last one twice if `is_double`. Gives all that then shows.
fn screen_after(steps: [Text], is_double: Bool) -> Text {
  tab = open_tab("/", browser: "{is_double}")
  tab.resize(1366, 768)
  for at, step in steps {
    if is_double and at == steps.size - 1 { tab.double_click(step) } else { tab.click(step) }
  }

  tab.screen()
}

fn expect_one_click(steps: [Text]) {
  expect screen_after(steps, true) == screen_after(steps, false)
}

test "a double click in Start from does what one click does" {
  set_time_limit(120s)
  expect_one_click(["Start from", Example.all[each(0..Example.all.size)].title])
}

test "a double click that opens or closes a dialog does what one click does" {
  set_time_limit(120s)
  steps: List<Text> = each(
    ["Change Dairy"],
    ["Change Dairy", "Save"],
    ["Change Dairy", "Remove"],
    ["Add an asset to Dairy", "Cancel"],
    ["How it works"],
    ["How it works", "Close"],
    [
      "Lend to Dairy, for 39%",
      "Start from",
      "The trapdoor",
      "Start from",
      "A group that you set aside…",
    ],
  )
  expect_one_click(steps)
}

test "a control that stays takes both clicks" {
  tab = open_tab("/")
  tab.double_click("Dairy guarantees the loan")
  expect not tab.is_checked("Dairy guarantees the loan") and tab.is_enabled("Undo")
  tab.double_click("Undo")
  expect tab.is_disabled("Undo")
}

// One of each kind of thing that can be pressed, in an order in which each is there to press.
const controls: List<Text> = [
  "Dairy guarantees the loan",
  css("#company-2 .worth"),
  css(".chip", showing: "Creamery"),
  css(".chip", showing: "Flour mills"),
  css("#company-3 .chip.bank"),
  "Add a debt to Dairy",
  "Change Bakeries",
  css(".borrowers button", showing: "Dairy"),
  "Undo",
  css(".chart svg"),
  "Sale discount",
  css(".payments th button", showing: "Claimed"),
  css(".payments h2"),
  "Start from",
  "Download this group",
  "Widen the tree",
]

// Types costs before pressing each control. Gives what showed after each, and what was downloaded.
fn results_after_typing(by_finger: Bool, presses_enter: Bool) -> List<Text> {
  tab = open_tab("/", browser: "{presses_enter}")
  tab.resize(1366, 768)
  var results = List<Text>()
  for at, control in controls {
    // Each entry adds a line to every card, or takes one away.
    tab.type("Costs of sale", if at % 2 == 0 { "5" } else { "0" })
    if presses_enter { tab.press("enter") }
    if by_finger { tab.tap(control) } else { tab.click(control) }
    results.push(tab.screen())
    tab.press("escape")
  }

  results + tab.downloads().map(file => file.text())
}

test "after typing costs, a click or a tap on anything does what it would after Enter" {
  set_time_limit(120s)
  by_finger = each(false, true)
  (results, expected) =
    (results_after_typing(by_finger, false), results_after_typing(by_finger, true))
  expect results.size == controls.size + 1
  for at, result in results { expect result == expected[at] }
}
