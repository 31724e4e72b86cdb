import test_tabs { BrowserTab, css, open_tab }
import ../helpers { open_example, open_file, start_from }

with test_tabs

test "the trapdoor does what its hint says" {
  tab = open_example("The trapdoor")
  expect tab.has_text(css(".hint"), "drag the Trademarks") and tab.is_visible("$150m of $150m")
  expect tab.count(css("polyline.earlier")) == 0
  tab.drag(css(".chip", showing: "Trademarks"), css("#company-3"))

  // That leaves the stores' 60 less 6 in wages, and the warehouse's 30.
  expect tab.is_visible("$84m of $150m")
  expect not tab.has_text(css(".hint"), "drag the Trademarks")
}

test "the loan does better on each lower floor of the buyout" {
  tab = open_example("A leveraged buyout")
  expect tab.texts(css(".borrowers b")) == ["25%", "54%", "88%", "100%", "44%"]
}

test "one guarantee in the web matters far more than the others" {
  tab = open_example("A web of guarantees")

  // Without its guarantee, a fleet's surplus would still bring the bank two thirds of it.
  expect tab.texts(css(".worth")) == ["adds $8.33m", "adds $29.6m", "adds $1.67m"]
}

test "a blank group recovers nothing, and Undo brings back the one before" {
  tab = open_tab("/")
  tab.click("Lend to Dairy, for 39%")
  start_from(tab, "A blank group")
  expect tab.is_visible("Your own group has been set aside. Undo or Start from will bring it back.")
  expect tab.is_visible("$0 of $10m")
  expect tab.texts(css(".thresholds dd")) == ["Never", "Even at full price"]
  tab.click("Undo")
  expect tab.is_visible("$23.7m of $60m")
}

test "a downloaded group opens again, and any other file is refused" {
  tab = open_tab("/")
  tab.click("Lend to Dairy, for 39%")
  tab.click("Download this group")
  tab.click("Undo")

  open_file(tab, `{"companies":[]}`)
  expect tab.is_visible("That file isn't a group from this page, so nothing has changed.")
  expect tab.is_visible("$36m of $60m")
  open_file(tab, tab.downloads()[0].text())
  expect tab.is_visible("$23.7m of $60m")
}

test "a group that an example replaced can be had back after a reload" {
  tab = open_tab("/")
  tab.click("Lend to Dairy, for 39%")
  start_from(tab, "The trapdoor")
  tab.reload()
  start_from(tab, "A group that you set aside…")
  tab.click("Open Marlow Holdings: 5 companies, $60m lent to Dairy")
  expect tab.is_visible("$23.7m of $60m")
}

fn refusal_of(key: Str) -> Text {
  "That file has a key that this page doesn't know, \"{key}\", so nothing has changed."
}

const dairy_debts = `"debts":[{"name":"Farmers","amount":3600000000,"rank":"unsecured"},`
  + `{"name":"Packagers","amount":1800000000,"rank":"unsecured"}]`

test "a file with a misspelled key is refused, and the key is named" {
  tab = open_tab("/")
  tab.click("Download this group")
  (key, edited) = each(
    ("debt", dairy_debts.replace("debts", "debt")),
    ("guarantees", dairy_debts + `,"guarantees":"unsecured"`),
  )
  open_file(tab, tab.downloads()[0].text().replace(dairy_debts, edited))
  expect tab.is_visible("$36m of $60m") and tab.is_disabled("Undo")
  expect tab.is_visible(refusal_of(key))
}

test "a file that leaves out a company's debts opens" {
  tab = open_tab("/")
  tab.click("Download this group")
  open_file(tab, tab.downloads()[0].text().replace("," + dairy_debts, each("", `,"debts":null`)))
  expect tab.is_visible("$60m of $60m") and tab.is_visible("No debts")
}

test "a long key stays within its message" {
  tab = open_tab("/")
  open_file(tab, `{"` + "W".repeat(80) + `":1}`)
  expect tab.is_visible(refusal_of("W".repeat(80)))
    and not tab.overflows_horizontally(css(".toast"))
}
