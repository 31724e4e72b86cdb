import test_tabs { BrowserTab, css, open_tab }
import ../helpers {
  bank_column, bank_total, change, open_example, open_file, open_group, rows, start_from,
}
import ../rules/group { Company, Group, Loan }
import ../rules/samples { firm, million }

with test_tabs

test "each switch says what its guarantee would add, and then adds that" {
  tab = open_tab("/")

  // Bakeries would pay 43.93 of its 82, and the 12.5 that Foods passes up would be lost. Property
  // has only the 16 that reaches the bank anyway.
  expect tab.texts(css(".worth"))
    == ["would add $19m", "would add $24m", "would add $23.7m", "would add nothing"]
  tab.click("Dairy guarantees the loan")
  expect tab.is_visible("$59.7m of $60m")
  expect tab.texts(css("#company-3 .worth")) == ["adds $23.7m"]
  expect tab.texts(css("#company-3 .share")) == ["39% of $60m", "39% of $36m", "39% of $18m"]
  expect tab.texts(css(".payer")) == ["Marlow Holdings pays $36m", "Dairy pays $23.7m"]
  tab.click("Dairy guarantees the loan")
  expect tab.is_visible("$36m of $60m")
}

test "with every guarantee, the bank is repaid and no more" {
  tab = open_tab("/")
  for name in ["Marlow Foods", "Bakeries", "Dairy", "Marlow Property"] {
    tab.click("{name} guarantees the loan")
  }

  expect tab.is_visible("$60m of $60m")

  // Holdings is left with its own 7.5 and Property's 16. Bakeries could pay 43.93 and Dairy 23.68,
  // so they share the other 36.5 in that proportion.
  expect tab.texts(css(".bank b")) == ["$23.5m", "$0", "$23.7m", "$12.8m", "$0"]
  expect tab.texts(css("#company-0 .bank .share")) == ["39% of $60m"]
  expect tab.texts(css("#company-4 .bank .share")) == ["not needed"]
  expect tab.texts(css("#company-3 .share"))
    == ["60% of $21.4m claimed", "60% of $36m", "60% of $18m"]
}

test "the chart stacks what each company pays" {
  tab = open_tab("/")
  tab.click("Dairy guarantees the loan")

  // At 50% off, Dairy pays 15.79 and Holdings pays 5 on top of that.
  expect (tab.attribute(css(".layer.tint-3"), "points") else "").split(' ')
      .filter(corner => corner.starts_with("188,"))
    == ["188,157.4", "188,210.0"]
  expect (tab.attribute(css(".layer.tint-0"), "points") else "").split(' ')
      .filter(corner => corner.starts_with("188,"))
    == ["188,140.7", "188,157.4"]
}

test "the table and the chart's bands show a guarantor paying only the gap" {
  tab = open_tab("/")
  tab.click("Dairy guarantees the loan")
  tab.type("Sale discount", "20")
  expect bank_column(tab, :claimed) == ["$18,000,000.00", "$60,000,000.00"]
  expect bank_column(tab, :paid) == ["$12,000,000.00", "$48,000,000.00"]

  // Dairy's band has no height up to 15% off, and is a fifth of the loan at 20%.
  corners = (tab.attribute(css(".layer.tint-3"), "points") else "").split(' ').list()
  expect [0, 15, 20].map(discount => corners[discount]) == ["38,210.0", "83,210.0", "98,170.0"]
}

test "a guarantor that borrows is paid once, and is a guarantor again when the loan moves on" {
  tab = open_tab("/")
  expect tab.texts(css(".borrowers b")) == ["60%", "53%", "73%", "39%", "27%"]
  expect tab.attribute(css(".borrowers [aria-pressed=true] .track span"), "style") == "width: 60%;"
  tab.click("Dairy guarantees the loan")
  tab.click("Lend to Dairy, for 39%")
  expect tab.texts(css(".bank .name")) == ["Bank's loan"] and tab.is_visible("$23.7m of $60m")
  tab.click("Lend to Marlow Property, for 66%")
  expect tab.texts(css(".bank .name")) == ["Bank's guarantee", "Bank's loan"]
}

test "a new guarantee ranks as the loan does" {
  tab = open_tab("/")
  rank_loan(tab, "4. Subordinated")
  expect tab.texts(css("#company-3 .worth")) == ["would add nothing"]
  tab.click("Dairy guarantees the loan")
  expect tab.texts(css("#company-3 .bank .rank")) == ["Subordinated"]
}

test "a guarantor is asked for nothing when the borrower can repay the loan" {
  tab = open_tab("/")
  tab.type("Sale discount", "0")
  tab.click("Dairy guarantees the loan")
  expect tab.texts(css(".outflow"))[0] == "$27m is left for shareholders"
  expect tab.texts(css(".outflow"))[3] == "$6m passes up" and tab.count(css(".pipe.dry")) == 0
  expect tab.texts(css("#company-3 .payment b")) == ["$0", "$36m", "$18m"]
  expect tab.texts(css("#company-3 .bank .share")) == ["not needed"]
  expect tab.texts(css("#company-0 .payment b")) == ["$60m", "$15m"]
  expect tab.texts(css(".payer")) == ["Marlow Holdings pays $60m", "Dairy pays $0"]
}

fn rank_loan(tab: BrowserTab, rank: Str) { change(tab, "Bank's loan", [("Rank", rank)]) }

fn rank_guarantee(tab: BrowserTab, company: Str, rank: Str) {
  tab.click("Change {company}")
  tab.type("Guarantee's rank", rank)
  tab.click("Save")
}

test "a guarantee comes back at the rank that it was switched off at" {
  tab = open_example("A web of guarantees")
  expect bank_total(tab) == "$57,261,904.75"
  tab.click("Tern Tugs guarantees the loan")
  match each("nothing", "reload", "file", "rename") {
    "reload" => tab.reload()
    "file" => {
      tab.click("Download this group")
      start_from(tab, "A blank group")
      open_file(tab, tab.downloads()[0].text())
    }
    "rename" => {
      tab.click("Change Tern Tugs")
      tab.type("Company", "Harbor Tugs")
      tab.click("Save")
    }
    else => {}
  }

  expect bank_total(tab) == "$55,595,238.08"
  promise = tab.texts(css("#company-3 .worth"))
  tab.click(css("#company-3 [role=switch]"))
  expect bank_total(tab) == "$57,261,904.75"
  expect promise == ["would add $1.67m, as Subordinated"]
  expect tab.texts(css("#company-3 .bank .rank")) == ["Subordinated"]
  expect tab.texts(css("#company-3 .worth")) == ["adds $1.67m"]
  tab.type("Sale discount", "10")
  expect bank_total(tab) == "$92,904,761.90"
}

test "a file that remembers a rank that doesn't exist is refused" {
  tab = open_example("A web of guarantees")
  tab.click("Tern Tugs guarantees the loan")
  tab.click("Download this group")
  tab.click("Undo")
  open_file(tab, tab.downloads()[0].text().replace("subordinated", "mezzanine"))
  expect tab.is_visible("That file isn't a group from this page, so nothing has changed.")
  expect bank_total(tab) == "$57,261,904.75"
}

test "choosing No guarantee does the same as the switch" {
  tab = open_example("A web of guarantees")
  rank_guarantee(tab, "Tern Ferries", "2. Secured")
  expect bank_total(tab) == "$74,833,333.33"
  rank_guarantee(tab, "Tern Ferries", "No guarantee")
  expect bank_total(tab) == "$27,666,666.66"
  expect tab.texts(css("#company-2 .worth")) == ["would add $47.2m, as Secured"]
  tab.click("Tern Ferries guarantees the loan")
  expect bank_total(tab) == "$74,833,333.33"
}

test "choosing a rank replaces the one that's remembered" {
  tab = open_example("A web of guarantees")
  tab.click("Tern Tugs guarantees the loan")
  rank_guarantee(tab, "Tern Tugs", "3. Unsecured")
  tab.click("Tern Tugs guarantees the loan")
  expect tab.texts(css("#company-3 .worth")) == ["would add $20.7m"]
}

test "a remembered rank outlasts a change to the loan's" {
  tab = open_example("A web of guarantees")
  tab.click("Tern Tugs guarantees the loan")

  // It stays even if the loan has had that same rank meanwhile.
  if each(false, true) { rank_loan(tab, "4. Subordinated") }
  rank_loan(tab, "2. Secured")
  expect tab.texts(css("#company-3 .worth")) == ["would add nothing, as Subordinated"]
  tab.click("Tern Tugs guarantees the loan")
  expect bank_total(tab) == "$57,261,904.75"
}

test "a guarantee that's switched off at the loan's rank goes on following the loan" {
  tab = open_tab("/")
  tab.click("Dairy guarantees the loan")
  tab.click("Dairy guarantees the loan")
  rank_loan(tab, "4. Subordinated")
  tab.click("Dairy guarantees the loan")
  expect tab.texts(css("#company-3 .bank .rank")) == ["Subordinated"]
  expect bank_total(tab) == "$28,800,000.00"
}

test "the deepest guarantor is called first, even where that costs the guarantors more in all" {
  tab = open_group(Group {
    loan: Loan { amount: 100 * million, rank: :unsecured, borrower: 0 },
    companies: [
      Company { id: 0, name: "Parent", depth: 0 },
      Company { ..firm(1, 1, has: 200 * million, owes: 200 * million), guarantee: :unsecured },
      Company { id: 2, name: "Empty", depth: 1 },
      firm(3, 2, has: 60 * million, owes: 20 * million),
    ],
  })

  tab.type("Sale discount", "0")
  expect bank_column(tab, :paid_by) == ["Firm 1", "Parent"]
  expect bank_column(tab, :paid) == ["$60,000,000.00", "$40,000,000.00"]
  expect tab.texts(css("#company-3 .worth")) == ["would add nothing"]

  tab.click("Firm 3 guarantees the loan")
  expect bank_column(tab, :paid_by) == ["Firm 3", "Firm 1", "Parent"]
  expect bank_column(tab, :paid) == ["$50,000,000.00", "$50,000,000.00", "$0.00"]
  expect rows(tab).has("Firm 3 to Debt, Unsecured: $10m of $20m")
}
