import test_tabs { css, open_tab }

with test_tabs

test "the headline follows the discount" {
  tab = open_tab("/")
  expect tab.texts(css(".headline strong")) == ["60%"]
  expect tab.is_visible("$36m of $60m")
  expect tab.texts(css(".thresholds dd")) == ["Up to 15% off", "Only at 100% off"]
  tab.type("Sale discount", "45")
  expect tab.texts(css(".headline strong")) == ["9%"]
  expect tab.texts(css(".payer")) == ["Marlow Holdings pays $5.5m"]
}

test "the chart draws the recovery at each discount, and marks the chosen one" {
  tab = open_tab("/")
  corners = (tab.attribute(css("polyline.recovery"), "points") else "").split(' ').list()

  // These are 100%, 100%, 80%, 60% and none of the loan.
  expect [0, 15, 20, 25, 100].map(discount => corners[discount])
    == ["38,10.0", "83,10.0", "98,50.0", "113,90.0", "338,210.0"]
  expect tab.attribute(css(".marker"), "cx") == "113"
  expect tab.attribute(css(".marker"), "cy") == "90"
}

test "dragging across the chart sets the discount, until the pointer is let go" {
  tab = open_tab("/")
  chart = css(".chart svg")
  tab.point_at(chart, 188.0, 50.0)
  tab.pointer_down()
  expect tab.value("Sale discount") == "50"
  tab.point_at(chart, 2.0, 50.0)
  tab.pointer_up()
  tab.point_at(chart, 188.0, 50.0)
  expect tab.value("Sale discount") == "0"
}
