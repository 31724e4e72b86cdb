import test_tabs { BrowserTab, css, open_tab, wait }
import ./helpers { hold_over }

with test_tabs

fn recovery(tab: BrowserTab) -> Text { tab.texts(css(".headline strong"))[0] }

test "dragging the loan shows what it would recover everywhere, and dropping it moves it" {
  tab = open_tab("/")
  hold_over(tab, "Bank's loan", 2)

  // Foods would have 52.5 for claims of 100, Bakeries 82 for 112, Dairy 45 for 114, and Property
  // 16 for 60.
  expect tab.texts(css(".forecast"))
    == ["Bank gets 53%", "Bank gets 73%", "Bank gets 39%", "Bank gets 27%"]
  expect tab.texts(css(".forecast.better")) == ["Bank gets 73%"]
    and tab.count(css(".forecast.worse")) == 3
  expect recovery(tab) == "73%" and tab.texts(css(".payer")) == ["Bakeries pays $43.9m"]
  expect tab.is_visible("Up $7.93m if dropped here")
  expect tab.count(css("#company-0 .bank")) == 1

  tab.pointer_up()
  expect tab.texts(css("#company-2 .payment .name")) == ["Wages", "Bank's loan", "Flour mills"]
  expect tab.count(css("#company-0 .bank")) == 0 and tab.count(css(".forecast, .held, dialog")) == 0
  expect tab.is_visible("Up $7.93m on the last change")
  expect tab.texts(css(".thresholds dd")) == ["Only at full price", "From 94% off"]
}

test "the chart keeps the earlier curve beside the new one" {
  tab = open_tab("/")
  first = tab.attribute(css("polyline.recovery"), "points")
  expect tab.count(css("polyline.earlier")) == 0
  hold_over(tab, "Bank's loan", 4)
  previewed = tab.attribute(css("polyline.recovery"), "points")
  tab.pointer_up()
  expect previewed != first and tab.attribute(css("polyline.recovery"), "points") == previewed
  expect tab.attribute(css("polyline.earlier"), "points") == first
}

test "an asset that's moved into an insolvent company pays its creditors first" {
  tab = open_tab("/")
  hold_over(tab, "Head office", 3)
  tab.pointer_up()
  expect tab.texts(css("#company-3 .asset .name")) == ["Creamery", "Head office"]
  expect tab.is_visible("$28.5m of $60m")
  expect tab.is_visible("Down $7.5m on the last change")
}

test "a debt can be dragged too" {
  tab = open_tab("/")
  hold_over(tab, "Bondholders", 0)
  tab.pointer_up()

  // Holdings now has 76, and the bank has 60 of its 100 in unsecured claims.
  expect tab.is_visible("$45.6m of $60m")
}

test "a held asset or debt is named, and each forecast is for that piece" {
  tab = open_tab("/")
  (chip, percents) = each(
    // The shops fetch 37.5, of which Bakeries passes up 30 now. Holdings would have 61 with them,
    // Foods would pass up 20, Dairy 28.5 and so Foods 11, and Property 53.5.
    ("Shops", [100, 73, 58, 100]),
    // Without the packagers' 18, Dairy passes up 9. Holdings would have 45 for claims of 78, Foods
    // would pass up 3.5 if it or Bakeries owed them, and Property would pass up nothing.
    ("Packagers", [58, 45, 45, 48]),
  )
  hold_over(tab, chip, 0)
  expect tab.texts(css(".held")) == [chip]
  expect tab.texts(css(".forecast")) == percents.map(percent => "Bank gets {percent}%")
}

test "a drag that's given up changes nothing" {
  tab = open_tab("/")
  hold_over(tab, "Bank's loan", 2)
  match each("escape", "outside", "home") {
    "escape" => tab.press("escape")
    "outside" => tab.point_at(css("h1"), 5.0, 5.0)
    else => tab.point_at(css("#company-0"), 40.0, 40.0)
  }

  expect recovery(tab) == "60%"
  tab.pointer_up()
  expect recovery(tab) == "60%" and tab.count(css("#company-0 .bank")) == 1
  expect tab.count(css(".forecast, .held, dialog")) == 0
}

test "a finger lifts a piece by resting on it" {
  tab = open_tab("/")
  tab.finger_down(css(".chip", showing: "Bank's loan"), 30.0, 10.0)
  wait(1s)
  tab.finger_move(css("#company-4"), 40.0, 40.0)
  tab.finger_up()
  expect tab.count(css("#company-4 .bank")) == 1
}

test "holding a piece at the window's edge scrolls to the companies beyond it" {
  tab = open_tab("/")
  tab.resize(390, 700)
  tab.point_at(css(".chip.bank"), 30.0, 10.0)
  tab.pointer_down()
  expect tab.bounding_box(css("#company-4")).y > 700.0
  tab.point_at(css(".dock"), 100.0, 35.0)
  wait(3s)
  expect tab.bounding_box(css("#company-4")).y < 700.0
}

test "a drag that ends on its own chip doesn't open the form" {
  tab = open_tab("/")
  hold_over(tab, "Ovens", 3)
  if each(false, true) { tab.press("escape") }
  tab.point_at(css(".chip", showing: "Ovens"), 30.0, 10.0)
  tab.pointer_up()
  expect tab.count(css("dialog")) == 0 and tab.is_disabled("Undo")
}

test "a card that's hidden behind the chart takes no drop" {
  tab = open_tab("/")
  tab.resize(1000, 800)
  (shown, card) = (tab.bounding_box(css(".board")), tab.bounding_box(css("#company-4")))
  hidden_x = shown.x + shown.width + 4.0
  expect card.x < hidden_x < card.x + card.width
  hold_over(tab, "Bank's loan", 4)
  expect recovery(tab) == "27%"
  tab.point_at(css("#company-4"), hidden_x - card.x, 40.0)
  expect recovery(tab) == "60%"
}
