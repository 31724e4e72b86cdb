import test_tabs { css, open_tab }

with test_tabs

test "each card shows what its company has, and who gets it" {
  tab = open_tab("/")
  expect tab.texts(css(".has h3 b")) == ["$36m", "$52.5m", "$90m", "$45m", "$60m"]
  expect tab.texts(css(".pays h3 b")) == ["$36m", "$40m", "$60m", "$45m", "$44m"]
  expect tab.texts(css(".received b")) == ["$28.5m", "$30m"]
  expect tab.texts(css("#company-2 .asset small")) == ["$70m →", "$50m →"]
  expect tab.texts(css("#company-2 .asset b")) == ["$52.5m", "$37.5m"]
  expect tab.texts(css("#company-0 .payment .name")) == ["Bank's loan", "Founder's loan"]
  expect tab.texts(css("#company-0 .share")) == ["60% of $60m", "0% of $15m"]
  expect tab.texts(css("#company-3 .payment b")) == ["$30m", "$15m"]
}

test "README.md's example runs as it's shown" {
  tab = open_tab("/")
  expect tab.is_visible("$36m of $60m")
  tab.drag(css(".chip", showing: "Bank's loan"), css("#company-2 h2"))
  expect tab.is_visible("$43.9m of $60m")
  tab.click("Undo")
  tab.click("Dairy guarantees the loan")
  expect tab.is_visible("$59.7m of $60m")
  expect tab.texts(css(".payer")) == ["Marlow Holdings pays $36m", "Dairy pays $23.7m"]
}

test "the pipes run dry as the discount deepens" {
  tab = open_tab("/")
  expect tab.texts(css(".outflow")) == [
    "Nothing is left for shareholders",
    "$12.5m passes up",
    "$30m passes up",
    "Nothing passes up",
    "$16m passes up",
  ]
  expect tab.count(css(".pipe.dry")) == 1
  tab.type("Sale discount", "0")
  expect tab.texts(css(".outflow"))[0] == "$27m is left for shareholders"
  expect tab.count(css(".pipe.dry")) == 0
  tab.type("Sale discount", "50")
  expect tab.count(css(".pipe.dry")) == 4
}

test "the rules of the sale can be read" {
  tab = open_tab("/")
  tab.click("How it works")
  expect tab.count(css("dialog li")) == 8
  expect tab.has_text(css("dialog"), "Charges are paid before any rank.")
  expect tab.has_text(css("dialog"), "The costs of the sale come next.")
  expect tab.has_text(css("dialog"), "Guarantors pay only what the borrower can't.")
  tab.click("Close")
  expect tab.count(css("dialog")) == 0
}

test "the page fits a phone, where the result stays in view" {
  tab = open_tab("/")
  tab.resize(each(340, 800), 700)
  expect not tab.overflows_horizontally(css("html"))
  tab.type("Discount", "20")
  expect tab.texts(css(".dock p")) == ["80% recovered at 20% off"]
}

test "a pipe runs to its company's owner, and is as wide as its flow" {
  tab = open_tab("/")

  // At full price, 60 leaves Bakeries, which is the most anywhere. It's 30 now, and then 15.6.
  bakeries = css(`.pipe[d="M0.5 1 C0.5 0.35 0.65 0.65 0.65 0"]`)
  expect tab.attribute(bakeries, "stroke-width") == "17.5"
  tab.type("Sale discount", "37")
  expect tab.attribute(bakeries, "stroke-width") == "11.5"
}

test "a debt's chip fills as far as it's paid" {
  tab = open_tab("/")
  expect tab.attribute(css(".chip.bank.short"), "style") == "--filled: 60%;"
  expect tab.texts(css(".short .name")) == ["Bank's loan", "Founder's loan", "Farmers", "Packagers"]
}

test "no run of clicks and typing breaks the page" {
  set_time_limit(120s)
  tab = open_tab("/")
  tab.run_random_steps(150)
}

test "a phone has no pipes, so it names the owner that a surplus passes to" {
  tab = open_tab("/")
  tab.resize(390, 700)
  expect tab.texts(css(".outflow .owner"))
    == ["to Marlow Holdings", "to Marlow Foods", "to Marlow Foods", "to Marlow Holdings"]
}

test "the rules open at their top on a short screen" {
  tab = open_tab("/")
  tab.resize(1280, 600)
  tab.click("How it works")
  expect tab.bounding_box(css("dialog h2")).y > 0.0
}
