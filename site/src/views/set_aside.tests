import json
import test_tabs { BrowserTab, css, open_tab, wait }
import ../helpers { lend_to, start_from }
import ../rules/examples { Example }
import ../rules/group { Group }

with test_tabs

const dairy = "Marlow Holdings: 5 companies, $60m lent to Dairy"
const island = "Juniper Apparel: 4 companies, $150m lent to Island IP"

// Sets aside `dairy` and then `island`, and opens the list.
fn open_shelf() -> BrowserTab {
  tab = open_tab("/")
  lend_to(tab, "Dairy")
  start_from(tab, "The trapdoor")
  lend_to(tab, "Island IP")
  start_from(tab, "A blank group")
  start_from(tab, "A group that you set aside…")
  tab
}

test "opening a group that was set aside swaps it with the one on show" {
  tab = open_shelf()
  expect tab.texts(css(".shelf .loan")) == ["$150m", "$60m"]
  tab.click("Open {dairy}")
  start_from(tab, "A group that you set aside…")
  expect tab.texts(css(".shelf .loan")) == ["$150m"]
  tab.click("Open {island}")
  tab.reload()
  expect tab.texts(css(".company h2"))[0] == "Juniper Apparel"
  start_from(tab, "A group that you set aside…")
  expect tab.texts(css(".shelf .loan")) == ["$60m"]
}

test "a group can be discarded, and that can be taken back" {
  tab = open_shelf()
  tab.click("Discard {dairy}")
  expect tab.texts(css(".shelf .loan")) == ["$150m"]
  tab.click("Keep it")
  tab.click("Discard {island}")
  expect tab.texts(css(".shelf .loan")) == ["$60m"]
  tab.click("Discard {dairy}")
  expect tab.is_visible("There are none left.")
}

test "two tabs share what's set aside" {
  (first, second) = (open_shelf(), open_tab("/"))
  start_from(second, "A group that you set aside…")
  first.click("Discard {island}")
  second.click("Open {dairy}")
  start_from(second, "A leveraged buyout")
  first.click("Keep it")
  wait(1s)
  expect first.texts(css(".shelf .loan")) == ["$150m", "$60m"]
}

test "the page says so when a group can't be set aside" {
  tab = open_tab("/")
  lend_to(tab, "Dairy")
  tab.set_storage_full(true)
  start_from(tab, "A blank group")
  wait(1m)
  expect tab.is_visible(
    "Your own group couldn't be set aside. Undo will bring it back, until the page is reloaded."
  )
  tab.click("Undo")
  expect tab.is_visible("$23.7m of $60m")
}

test "a group stays set aside if opening it can't be saved" {
  tab = open_shelf()
  tab.set_storage_full(true)
  tab.click("Open {dairy}")
  tab.reload()
  start_from(tab, "A group that you set aside…")
  expect tab.texts(css(".shelf .loan")) == ["$150m", "$60m"]
}

// A shelf of groups whose top companies are G1 and so on, with these numbers.
fn store_shelf(tab: BrowserTab, numbers: [Int]) {
  groups: List<Group> = numbers.map(number => {
    var group = Example.blank.group()
    group.companies[0].name = "G{number}"
    group
  })

  tab.store(:local, "shelf", json.encode(groups))
}

fn down_from(count: Int) -> List<Int> { List.filled_by(count, at => count - at) }

// Opens the list with this many groups in it. The last to be set aside is first.
fn open_shelf_of(count: Int, width: Int = 1366) -> BrowserTab {
  tab = open_tab("/")
  tab.resize(width, 768)
  store_shelf(tab, down_from(count))
  start_from(tab, "A group that you set aside…")
  tab
}

fn discard_button(number: Int) -> Text { "Discard G{number}: 1 company, $10m lent to G{number}" }

fn expect_listed(tab: BrowserTab, numbers: [Int]) {
  expect tab.texts(css(".shelf small"))
    == numbers.map(number => "1 company, $10m lent to G{number}")
}

test "a double click discards one group" {
  tab = open_shelf_of(12)
  tab.double_click(discard_button(12))
  expect_listed(tab, down_from(11))
  tab.reload()
  start_from(tab, "A group that you set aside…")
  expect_listed(tab, down_from(11))
}

test "pressing Enter twice discards one group, and the keyboard can then discard the next" {
  tab = open_shelf_of(2)
  tab.press_in(discard_button(2), "enter")
  tab.press("enter")
  expect_listed(tab, [1])
  for key in ["tab", "tab", "enter"] { tab.press(key) }
  expect tab.is_visible("There are none left.")
}

type Twice = click | tap | enter | space | held_enter

fn press_twice(tab: BrowserTab, button: Str, way: Twice) {
  match way {
    :click => tab.double_click(button)
    :tap => {
      tab.focus(button)
      (aim, frame) = (tab.bounding_box(button), tab.bounding_box(css("dialog")))
      tab.tap(button)
      now = tab.bounding_box(css("dialog"))
      tab.finger_down(
        css("dialog"),
        aim.x + aim.width / 2.0 - frame.x,
        aim.y + aim.height / 2.0 - now.y,
      )
      tab.finger_up()
    }
    :enter | :space => {
      tab.press_in(button, way.name)
      tab.press(way.name)
    }
    :held_enter => {
      tab.focus(button)
      tab.key_down("enter")
      tab.key_repeat("enter")
      tab.key_up("enter")
    }
  }
}

// A short list closes up from both ends, and a long one scrolls, so different things move in.
test "however Discard is pressed twice, just the chosen group goes, and the next one can follow" {
  set_time_limit(120s)
  way = each(Twice.click, :tap, :enter, :space, :held_enter)
  tab = open_shelf_of(13, width: if way == :tap { 390 } else { 1366 })
  var left = down_from(13)
  for chosen in [13, 12, 1, 7, 11, 2, 6, 10, 3] {
    press_twice(tab, discard_button(chosen), way)
    left.retain(number => number != chosen)
    expect_listed(tab, left)
    wait(1m)
  }
}

test "the focus stays with its group while another tab changes the list" {
  tab = open_shelf_of(3)
  tab.focus(discard_button(2))
  changed: List<Int> = each([4, 3, 2, 1], [2, 1], [2, 3, 1], [3, 1])
  store_shelf(tab, changed)
  tab.press("enter")
  expect_listed(tab, changed.filter(number => number != 2))
}

test "the keyboard keeps its place in the list, to discard several in turn" {
  tab = open_shelf_of(5)
  tab.press_in(discard_button(3), "enter")
  for _ in 0..3 {
    for key in ["tab", "tab", "enter"] { tab.press(key) }
  }

  expect_listed(tab, [5])
}

test "a list that has a group twice, after an edit by hand, still shows" {
  tab = open_shelf_of(1)
  store_shelf(tab, [2, 1, 2])
  tab.click(discard_button(1))
  expect_listed(tab, [2, 2])
}
