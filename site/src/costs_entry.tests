import test_tabs { BrowserTab, css, open_tab }
import ./helpers { bank_column, enter_costs, hold_over, open_with_costs, totals }

with test_tabs

test "an entry counts once it's finished, and until then Ctrl+Z leaves the group alone" {
  tab = open_with_costs()
  tab.type("Costs of sale", "2")
  tab.press_in("Costs of sale", "control+z")
  tab.type("Costs of sale", " 25 ")
  expect tab.is_visible("$27m of $60m")
  tab.focus("Sale discount")
  expect tab.value("Costs of sale") == "25" and totals(tab)[0] == "Costs of sale $56,250,000.00"
  tab.click("Undo")
  expect tab.value("Costs of sale") == "5"
}

test "anything but a whole number from 0 to 25 is refused" {
  tab = open_with_costs()
  enter_costs(tab, each("26", "-1", "2.5", "2,5", "", "five", "1e1", "99999999999999999999"))
  expect tab.is_visible(
    "Costs of sale have to be a whole number from 0 to 25, so nothing has changed."
  )
  expect tab.value("Costs of sale") == "5" and tab.is_visible("$27m of $60m")
  tab.click("Undo")
  expect tab.value("Costs of sale") == "0" and tab.is_disabled("Undo")
}

// A laptop, on which this has been typed without Enter.
fn type_on_laptop(tab: BrowserTab, text: Str) {
  tab.resize(1366, 768)
  tab.type("Costs of sale", text)
}

test "a click on a switch finishes the entry, and flips the switch" {
  tab = open_tab("/")
  type_on_laptop(tab, "5")
  tab.click("Bakeries guarantees the loan")
  expect totals(tab)[0] == "Costs of sale $11,250,000.00"
  expect tab.texts(css(".payer")) == ["Marlow Holdings pays $20.1m", "Bakeries pays $39.9m"]
  expect bank_column(tab, :paid) == ["$39,875,000.00", "$20,125,000.00"]
}

test "a click on an asset finishes the entry, and opens its form" {
  tab = open_tab("/")
  type_on_laptop(tab, "5")
  tab.click(css(".chip", showing: "Ovens"))
  expect tab.value("Asset") == "Ovens" and tab.value("Costs of sale") == "5"
}

test "a click on a switch finishes an entry that takes the costs away" {
  tab = open_with_costs()
  type_on_laptop(tab, "0")
  tab.click("Dairy guarantees the loan")
  expect totals(tab)[1] == "The bank $59,684,210.52"
}

test "a drag that starts while an entry is unfinished keeps both" {
  tab = open_tab("/")
  tab.type("Costs of sale", "5")
  hold_over(tab, "Shops", 4)
  expect tab.texts(css(".place:has(#company-4) .forecast")) == ["Bank gets 93%"]

  // The costs moved the cards as the piece was lifted.
  tab.point_at(css("#company-4"), 40.0, 40.0)
  tab.pointer_up()
  expect tab.value("Costs of sale") == "5" and tab.is_visible("$55.8m of $60m")
}

test "an entry takes effect as soon as the discount is taken hold of" {
  tab = open_tab("/")
  tab.type("Costs of sale", "5")
  tab.hover(each("Sale discount", css(".chart svg")))
  tab.pointer_down()
  expect totals(tab)[0].starts_with("Costs of sale")
}

test "a click that finishes a refused entry still does its own work" {
  tab = open_tab("/")
  tab.type("Costs of sale", "26")
  tab.click("Dairy guarantees the loan")
  expect tab.has_text(css(".toast"), "have to be a whole number from 0 to 25")
  expect tab.value("Costs of sale") == "0" and tab.is_visible("$59.7m of $60m")
}

test "an entry takes effect even if the press that ends it is let go somewhere else" {
  tab = open_tab("/")
  tab.type("Costs of sale", "5")
  tab.hover("Change Dairy")
  tab.pointer_down()
  tab.point_at(css(".masthead"), -10.0, -10.0)
  tab.pointer_up()
  expect tab.is_visible("$27m of $60m") and tab.count(css("dialog")) == 0
}

// One of each kind of thing that can be pressed, in an order in which each is there to press.
const controls: List<Text> = [
  "Dairy guarantees the loan",
  css("#company-2 .worth"),
  css(".chip", showing: "Creamery"),
  css(".chip", showing: "Flour mills"),
  css("#company-3 .chip.bank"),
  "Add a debt to Dairy",
  "Change Bakeries",
  css(".borrowers button", showing: "Dairy"),
  "Undo",
  css(".chart svg"),
  "Sale discount",
  css(".payments th button", showing: "Claimed"),
  css(".payments h2"),
  "Start from",
  "Download this group",
  "Widen the tree",
]

// Types costs before pressing each control. Gives what showed after each, and what was downloaded.
fn results_after_typing(by_finger: Bool, presses_enter: Bool) -> List<Text> {
  tab = open_tab("/", browser: "{presses_enter}")
  tab.resize(1366, 768)
  var results = List<Text>()
  for at, control in controls {
    // Each entry adds a line to every card, or takes one away.
    tab.type("Costs of sale", if at % 2 == 0 { "5" } else { "0" })
    if presses_enter { tab.press("enter") }
    if by_finger { tab.tap(control) } else { tab.click(control) }
    results.push(tab.screen())
    tab.press("escape")
  }

  results + tab.downloads().map(file => file.text())
}

test "after typing costs, a click or a tap on anything does what it would after Enter" {
  set_time_limit(120s)
  by_finger = each(false, true)
  (results, expected) =
    (results_after_typing(by_finger, false), results_after_typing(by_finger, true))
  expect results.size == controls.size + 1
  for at, result in results { expect result == expected[at] }
}
