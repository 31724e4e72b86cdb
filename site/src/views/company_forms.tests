import test_tabs { css, open_tab }

with test_tabs

test "a new subsidiary starts empty, under its owner" {
  tab = open_tab("/")
  tab.click("Add a subsidiary to Dairy")
  tab.click("Save")
  expect tab.texts(css(".problem")) == ["Give it a name."]
  tab.type("Company", "Cheese")
  tab.click("Save")
  expect tab.texts(css(".company h2"))
    == ["Marlow Holdings", "Marlow Foods", "Bakeries", "Dairy", "Cheese", "Marlow Property"]
  expect tab.texts(css("#company-5 .nothing")) == ["No assets", "No debts"]
  expect tab.texts(css("#company-3 .received b")) == ["$0"]
}

test "a company can move, but not under itself" {
  tab = open_tab("/")
  tab.click("Change Marlow Foods")
  expect tab.texts(css("select[aria-label='Owned by'] option"))
    == ["Marlow Holdings", "Marlow Property"]
  tab.click("Cancel")

  // Out from under the bondholders, all of Bakeries' 30 reaches the top.
  tab.click("Change Bakeries")
  tab.type("Company", "Bread")
  tab.type("Owned by", "Marlow Holdings")
  tab.click("Save")
  expect tab.texts(css(".company h2")).last() == "Bread"
  expect tab.is_visible("$53.5m of $60m")
}

test "a guarantee has a rank of its own" {
  tab = open_tab("/")
  tab.click("Dairy guarantees the loan")
  tab.click(css(".chip", showing: "Bank's guarantee"))
  tab.type("Guarantee's rank", "4. Subordinated")
  tab.click("Save")
  expect tab.texts(css("#company-3 .payment b")) == ["$30m", "$15m", "$0"]
  expect tab.texts(css("#company-3 .worth")) == ["adds nothing"]
}

test "when the borrower is removed, its owner takes over its loan and its subsidiaries" {
  tab = open_tab("/")
  tab.click("Lend to Marlow Foods, for 53%")
  tab.click("Change Marlow Foods")
  tab.click("Remove")
  expect tab.is_visible("The loan has moved up to Marlow Holdings.")
  expect tab.texts(css(".received b")) == ["$46m"] and tab.is_visible("$53.5m of $60m")
}

test "the top company can be renamed, but not removed" {
  tab = open_tab("/")
  tab.click("Change Marlow Holdings")
  expect tab.texts(css("dialog button")) == ["Cancel", "Save"]
  tab.type("Company", "Topco")
  tab.click("Save")
  expect tab.texts(css(".payer")) == ["Topco pays $36m"]
}
