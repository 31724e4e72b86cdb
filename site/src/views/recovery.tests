import test_tabs { css, open_tab }
import ../helpers { open_group }
import ../rules/group { Asset, Charges, Company, Debt, Loan }
import ../rules/money { Amount }

with test_tabs

test "the headline follows the discount" {
  tab = open_tab("/")
  expect tab.texts(css(".headline strong")) == ["60%"]
  expect tab.is_visible("$36m of $60m")
  expect tab.texts(css(".thresholds dd")) == ["Up to 15% off", "Only at 100% off"]
  tab.type("Sale discount", "45")
  expect tab.texts(css(".headline strong")) == ["9%"]
  expect tab.texts(css(".payer")) == ["Marlow Holdings pays $5.5m"]
}

test "the chart draws the recovery at each discount, and marks the chosen one" {
  tab = open_tab("/")
  corners = (tab.attribute(css("polyline.recovery"), "points") else "").split(' ').list()

  // These are 100%, 100%, 80%, 60% and none of the loan.
  expect [0, 15, 20, 25, 100].map(discount => corners[discount])
    == ["38,10.0", "83,10.0", "98,50.0", "113,90.0", "338,210.0"]
  expect tab.attribute(css(".marker"), "cx") == "113"
  expect tab.attribute(css(".marker"), "cy") == "90"
}

test "dragging across the chart sets the discount, until the pointer is let go" {
  tab = open_tab("/")
  chart = css(".chart svg")
  tab.point_at(chart, 188.0, 50.0)
  tab.pointer_down()
  expect tab.value("Sale discount") == "50"
  tab.point_at(chart, 2.0, 50.0)
  tab.pointer_up()
  tab.point_at(chart, 188.0, 50.0)
  expect tab.value("Sale discount") == "0"
}

test "a finger sets the discount by tapping the chart, or sliding across it" {
  tab = open_tab("/")
  chart = css(".chart svg")
  tab.finger_down(chart, 188.0, 50.0)
  tab.finger_up()
  expect tab.value("Sale discount") == "50"
  tab.finger_down(chart, 98.0, 50.0)
  tab.finger_move(chart, 278.0, 50.0)
  tab.finger_up()
  expect tab.value("Sale discount") == "80"
}

test "the thresholds stay true where a deeper discount brings the bank an odd cent" {
  (values, owed, thresholds): ([Amount; 3], Amount, List<Text>) = each(
    // The bank gets its cent at full price, and again from 26% to 33% off.
    ([4, 2, 3], 3, ["Up to 0% off", "From 34% off"]),
    // It gets it only from 1% to 11% off.
    ([1, 2, 9], 8, ["Not at full price", "From 12% off"]),
  )

  var top = Company { id: 0, name: "Top", depth: 0 }
  top.debts.push(Debt { name: "Notes", amount: owed, rank: :unsecured })
  top.debts.push(Debt { name: "Tax", amount: 99, rank: :priority })
  for at, value in values {
    charges = Charges { first: :debt(0), second: if at == 1 { :bank } else { none } }
    top.assets.push(Asset { name: "Pen", value, charges })
  }

  group = Group { companies: [top], loan: Loan { amount: 1, rank: :unsecured, borrower: 0 } }
  tab = open_group(group)
  expect tab.texts(css(".thresholds dd")) == thresholds
}
