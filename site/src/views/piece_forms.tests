import test_tabs { css, open_tab }

with test_tabs

test "an asset is added, changed, moved and removed" {
  tab = open_tab("/")
  tab.click("Add an asset to Marlow Holdings")
  tab.type("Asset", " Art ")
  tab.type("Book value", "8m")
  expect tab.texts(css(".reading")) == ["$8,000,000.00"]
  tab.press_in("Book value", "enter")
  expect tab.texts(css("#company-0 .asset .name")) == ["Head office", "Art"]
  expect tab.is_visible("$42m of $60m")

  tab.click(css(".chip", showing: "Art"))
  expect tab.value("Book value") == "8m"
  tab.type("Book value", "20m")
  tab.type("Held by", "Dairy")
  tab.click("Save")

  // Dairy now has 60, of which 6 passes up.
  expect tab.texts(css("#company-3 .asset b")) == ["$45m", "$15m"]
  expect tab.texts(css("#company-0 .asset .name")) == ["Head office"]
    and tab.is_visible("$42m of $60m")

  tab.click(css(".chip", showing: "Creamery"))
  tab.click("Remove")
  expect tab.texts(css("#company-3 .asset .name")) == ["Art"]
}

test "a debt's form is for that debt, though the card lists them by rank" {
  tab = open_tab("/")
  tab.click("Add a debt to Dairy")
  tab.type("Creditor", "Tax")
  tab.type("Amount owed", "18m")
  tab.type("Rank", "1. Priority")
  tab.click("Save")
  expect tab.texts(css("#company-3 .payment .name")) == ["Tax", "Farmers", "Packagers"]
  expect tab.texts(css("#company-3 .payment b")) == ["$18m", "$18m", "$9m"]

  tab.click(css(".chip", showing: "Tax"))
  expect tab.value("Creditor") == "Tax" and tab.value("Rank") == "priority"
  tab.type("Owed by", "Marlow Holdings")
  tab.click("Save")
  expect tab.is_visible("$18m of $60m")
  tab.click(css(".chip", showing: "Packagers"))
  tab.click("Remove")
  expect tab.texts(css("#company-3 .payment .name")) == ["Farmers"]
}

test "the loan's amount, rank and borrower can be changed" {
  tab = open_tab("/")
  tab.click(css(".chip.bank"))
  tab.type("Amount owed", "50m")
  tab.type("Rank", "2. Secured")
  tab.type("Borrower", "Dairy")
  tab.click("Save")
  expect tab.is_visible("$45m of $50m")
  expect tab.texts(css("#company-3 .payment b")) == ["$45m", "$0", "$0"]
}

test "a form with a mistake stays open, and says what's wrong" {
  tab = open_tab("/")
  tab.click("Add an asset to Dairy")
  expect tab.count(css(".problem")) == 0
  tab.type("Book value", each("", "lots", "-4", "1,5m", "2000bn"))
  tab.click("Save")
  expect tab.texts(css(".problem"))
    == ["Give it a name.", "Enter from $0.01 to $1,000bn, as in 25m or 1,250.50."]
  expect tab.count(css("#company-3 .asset")) == 1
}

test "a form that's left half filled changes nothing, and starts afresh" {
  tab = open_tab("/")
  tab.click(css(".chip", showing: "Ovens"))
  tab.type("Book value", "1")
  if each(true, false) { tab.click("Cancel") } else { tab.press("escape") }
  expect tab.count(css("dialog")) == 0 and tab.is_visible("$36m of $60m")
  tab.click(css(".chip", showing: "Ovens"))
  expect tab.value("Book value") == "70m"
}
