import test_tabs { css, open_tab }

with test_tabs

test "each card shows what its company has, and who gets it" {
  tab = open_tab("/")
  expect tab.texts(css(".has h3 b")) == ["$36m", "$52.5m", "$90m", "$45m", "$60m"]
  expect tab.texts(css(".pays h3 b")) == ["$36m", "$40m", "$60m", "$45m", "$44m"]
  expect tab.texts(css(".received b")) == ["$28.5m", "$30m"]
  expect tab.texts(css("#company-2 .asset b")) == ["$52.5m", "$37.5m"]
  expect tab.texts(css("#company-0 .payment .name")) == ["Bank's loan", "Founder's loan"]
  expect tab.texts(css("#company-0 .share")) == ["60% of $60m", "0% of $15m"]
  expect tab.texts(css("#company-3 .payment b")) == ["$30m", "$15m"]
}

test "the pipes run dry as the discount deepens" {
  tab = open_tab("/")
  expect tab.texts(css(".outflow")) == [
    "Nothing is left for shareholders",
    "$12.5m passes up",
    "$30m passes up",
    "Nothing passes up",
    "$16m passes up",
  ]
  expect tab.count(css(".pipe.dry")) == 1
  tab.type("Sale discount", "0")
  expect tab.texts(css(".outflow"))[0] == "$27m is left for shareholders"
  expect tab.count(css(".pipe.dry")) == 0
  tab.type("Sale discount", "50")
  expect tab.count(css(".pipe.dry")) == 4
}

test "the rules of the sale can be read" {
  tab = open_tab("/")
  tab.click("How it works")
  expect tab.count(css("dialog li")) == 5
  tab.click("Close")
  expect tab.count(css("dialog")) == 0
}

test "the page fits a phone, where the result stays in view" {
  tab = open_tab("/")
  tab.resize(each(340, 800), 700)
  expect not tab.overflows_horizontally(css("html"))
  tab.type("Discount", "20")
  expect tab.texts(css(".dock p")) == ["80% recovered at 20% off"]
}
