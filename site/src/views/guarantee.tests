import test_tabs { css, open_tab }

with test_tabs

test "each switch says what its guarantee would add, and then adds that" {
  tab = open_tab("/")

  // Bakeries would pay 43.93 of its 82, and the 12.5 that Foods passes up would be lost. Property
  // has only the 16 that reaches the bank anyway.
  expect tab.texts(css(".worth"))
    == ["would add $19m", "would add $24m", "would add $23.7m", "would add nothing"]
  tab.click("Dairy guarantees the loan")
  expect tab.is_visible("$59.7m of $60m")
  expect tab.texts(css("#company-3 .worth")) == ["adds $23.7m"]
  expect tab.texts(css("#company-3 .share")) == ["39% of $60m", "39% of $36m", "39% of $18m"]
  expect tab.texts(css(".payer")) == ["Marlow Holdings pays $36m", "Dairy pays $23.7m"]
  tab.click("Dairy guarantees the loan")
  expect tab.is_visible("$36m of $60m")
}

test "with every guarantee, the bank is repaid and no more" {
  tab = open_tab("/")
  for name in ["Marlow Foods", "Bakeries", "Dairy", "Marlow Property"] {
    tab.click("{name} guarantees the loan")
  }

  expect tab.is_visible("$60m of $60m")

  // Holdings is left with its own 7.5 and Property's 16. Bakeries could pay 43.93 and Dairy 23.68,
  // so they share the other 36.5 in that proportion.
  expect tab.texts(css(".bank b")) == ["$23.5m", "$0", "$23.7m", "$12.8m", "$0"]
  expect tab.texts(css("#company-0 .bank .share")) == ["39% of $60m"]
  expect tab.texts(css("#company-4 .bank .share")) == ["not needed"]
  expect tab.texts(css("#company-3 .share"))
    == ["60% of $21.4m claimed", "60% of $36m", "60% of $18m"]
}

test "the chart stacks what each company pays" {
  tab = open_tab("/")
  tab.click("Dairy guarantees the loan")

  // At 50% off, Dairy pays 15.79 and Holdings pays 5 on top of that.
  expect (tab.attribute(css(".layer.tint-3"), "points") else "").split(' ')
      .filter(corner => corner.starts_with("188,"))
    == ["188,157.4", "188,210.0"]
  expect (tab.attribute(css(".layer.tint-0"), "points") else "").split(' ')
      .filter(corner => corner.starts_with("188,"))
    == ["188,140.7", "188,157.4"]
}

test "the table and the chart's bands show a guarantor paying only the gap" {
  tab = open_tab("/")
  tab.click("Dairy guarantees the loan")
  tab.type("Sale discount", "20")
  expect tab.texts(css(".payments tr:has(.to-bank) td:nth-child(5)"))
    == ["$18,000,000.00", "$60,000,000.00"]
  expect tab.texts(css(".payments tr:has(.to-bank) td:nth-child(6)"))
    == ["$12,000,000.00", "$48,000,000.00"]

  // Dairy's band has no height up to 15% off, and is a fifth of the loan at 20%.
  corners = (tab.attribute(css(".layer.tint-3"), "points") else "").split(' ').list()
  expect [0, 15, 20].map(discount => corners[discount]) == ["38,210.0", "83,210.0", "98,170.0"]
}

test "a guarantor that borrows is paid once, and is a guarantor again when the loan moves on" {
  tab = open_tab("/")
  expect tab.texts(css(".borrowers b")) == ["60%", "53%", "73%", "39%", "27%"]
  expect tab.attribute(css(".borrowers [aria-pressed=true] .track span"), "style") == "width: 60%;"
  tab.click("Dairy guarantees the loan")
  tab.click("Lend to Dairy, for 39%")
  expect tab.texts(css(".bank .name")) == ["Bank's loan"] and tab.is_visible("$23.7m of $60m")
  tab.click("Lend to Marlow Property, for 66%")
  expect tab.texts(css(".bank .name")) == ["Bank's guarantee", "Bank's loan"]
}

test "a new guarantee ranks as the loan does" {
  tab = open_tab("/")
  tab.click(css(".chip.bank"))
  tab.type("Rank", "4. Subordinated")
  tab.click("Save")
  expect tab.texts(css("#company-3 .worth")) == ["would add nothing"]
  tab.click("Dairy guarantees the loan")
  expect tab.texts(css("#company-3 .bank .rank")) == ["Subordinated"]
}

test "a guarantor is asked for nothing when the borrower can repay the loan" {
  tab = open_tab("/")
  tab.type("Sale discount", "0")
  tab.click("Dairy guarantees the loan")
  expect tab.texts(css(".outflow"))[0] == "$27m is left for shareholders"
  expect tab.texts(css(".outflow"))[3] == "$6m passes up" and tab.count(css(".pipe.dry")) == 0
  expect tab.texts(css("#company-3 .payment b")) == ["$0", "$36m", "$18m"]
  expect tab.texts(css("#company-3 .bank .share")) == ["not needed"]
  expect tab.texts(css("#company-0 .payment b")) == ["$60m", "$15m"]
  expect tab.texts(css(".payer")) == ["Marlow Holdings pays $60m", "Dairy pays $0"]
}
