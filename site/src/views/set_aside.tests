import test_tabs { BrowserTab, css, open_tab, wait }

with test_tabs

const dairy = "Marlow Holdings: 5 companies, $60m lent to Dairy"
const island = "Juniper Apparel: 4 companies, $150m lent to Island IP"

fn start_from(tab: BrowserTab, title: Str) {
  tab.click("Start from")
  tab.click(title)
}

fn lend_to(tab: BrowserTab, company: Str) { tab.click(css(".borrowers button", showing: company)) }

// Sets aside `dairy` and then `island`, and opens the list.
fn open_shelf() -> BrowserTab {
  tab = open_tab("/")
  lend_to(tab, "Dairy")
  start_from(tab, "The trapdoor")
  lend_to(tab, "Island IP")
  start_from(tab, "A blank group")
  start_from(tab, "A group that you set aside…")
  tab
}

test "opening a group that was set aside swaps it with the one on show" {
  tab = open_shelf()
  expect tab.texts(css(".shelf .loan")) == ["$150m", "$60m"]
  tab.click("Open {dairy}")
  start_from(tab, "A group that you set aside…")
  expect tab.texts(css(".shelf .loan")) == ["$150m"]
  tab.click("Open {island}")
  tab.reload()
  expect tab.texts(css(".company h2"))[0] == "Juniper Apparel"
  start_from(tab, "A group that you set aside…")
  expect tab.texts(css(".shelf .loan")) == ["$60m"]
}

test "a group can be discarded, and that can be taken back" {
  tab = open_shelf()
  tab.click("Discard {dairy}")
  expect tab.texts(css(".shelf .loan")) == ["$150m"]
  tab.click("Keep it")
  tab.click("Discard {island}")
  expect tab.texts(css(".shelf .loan")) == ["$60m"]
  tab.click("Discard {dairy}")
  expect tab.is_visible("There are none left.")
}

test "two tabs share what's set aside" {
  (first, second) = (open_shelf(), open_tab("/"))
  start_from(second, "A group that you set aside…")
  first.click("Discard {island}")
  second.click("Open {dairy}")
  start_from(second, "A leveraged buyout")
  first.click("Keep it")
  wait(1s)
  expect first.texts(css(".shelf .loan")) == ["$150m", "$60m"]
}

test "the page says so when a group can't be set aside" {
  tab = open_tab("/")
  lend_to(tab, "Dairy")
  tab.set_storage_full(true)
  start_from(tab, "A blank group")
  wait(1m)
  expect tab.is_visible(
    "Your own group couldn't be set aside. Undo will bring it back, until the page is reloaded."
  )
  tab.click("Undo")
  expect tab.is_visible("$23.7m of $60m")
}

test "a group stays set aside if opening it can't be saved" {
  tab = open_shelf()
  tab.set_storage_full(true)
  tab.click("Open {dairy}")
  tab.reload()
  start_from(tab, "A group that you set aside…")
  expect tab.texts(css(".shelf .loan")) == ["$150m", "$60m"]
}
