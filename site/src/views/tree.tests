// The page is read back for generated groups, whose ids aren't their positions, and compared with
// the plain model. Their amounts are small enough for the cards to show every cent.

import test_tabs { BrowserTab, css, open_blank_tab }
import ../helpers { open_group }
import ../rules/group { Company, Discount, Group }
import ../rules/model
import ../rules/money
import ../rules/plans { ShortPlan, group_from }
import ../rules/tints { tints_of }

with test_tabs

test "the page shows the model's figures" (plan: ShortPlan, discount: Discount) {
  group = group_from(plan)
  tab = open_group(group)
  tab.type("Sale discount", "{discount}")
  expect_cards(tab, group, discount)
  expect_payers(tab, group, discount)
  expect_choices(tab, group, discount)
}

fn recovered(group: Group, discount: Discount) -> Int {
  model.books_of(group, discount).sum(books => books.to_bank)
}

// Each card shows its own company's figures.
fn expect_cards(tab: BrowserTab, group: Group, discount: Discount) {
  (all_books, all_rows) = (model.books_of(group, discount), model.rows_of(group, discount))
  for position, company in group.companies {
    (books, rows) = (all_books[position], all_rows.filter(row => row.position == position))
    card = "#company-{company.id}"
    expect tab.texts(css("{card} h2")) == [company.name]
    expect tab.count(css("{card} .borrower"))
      == if company.id == group.loan.borrower { 1 } else { 0 }
    expect tab.texts(css("{card} h3 b"))
      == [money.brief(books.pot), money.brief(books.pot - books.surplus)]
    prices: List<Int> = company.assets.map(asset => asset.value * (100 - discount) / 100)
    expect tab.texts(css("{card} .asset b")) == prices.map(price => money.brief(price))
    expect tab.texts(css("{card} .received b"))
      .all(shown => shown == money.brief(books.pot - prices.sum()))
    expect tab.texts(css("{card} .payment .name")) == rows.map(row => row.payee)
    expect tab.texts(css("{card} .payment .rank")) == rows.map(row => row.rank)
    expect tab.texts(css("{card} .payment b")) == rows.map(row => money.brief(row.paid))
    expect tab.texts(css("{card} .from-charges"))
      == rows
        .filter(row => row.by_first is not none or row.by_second is not none)
        .map(row => "{money.brief((row.by_first else 0) + (row.by_second else 0))} from charges")
    expect tab.texts(css("{card} .charge")) == charges_of(company, group)
    expect tab.texts(css(".outflow"))[position]
      .starts_with(if books.surplus == 0 { "Nothing " } else { "{money.brief(books.surplus)} " })
  }
}

fn charges_of(company: Company, group: Group) -> List<Text> {
  is_idle = company.id != group.loan.borrower and company.guarantee is none
  var lines = List<Text>()
  for asset in company.assets {
    charges = asset.charges else continue
    for (order, holder) in [("1st", some(charges.first)), ("2nd", charges.second)] {
      lines.push(match holder else continue {
        :bank => "{order} charge: The bank{if is_idle { " (idle)" } else { "" }}"
        :debt(at) => "{order} charge: {company.debts[at].name}"
      })
    }
  }

  lines
}

// The headline and the chart's legend say who pays the bank.
fn expect_payers(tab: BrowserTab, group: Group, discount: Discount) {
  expect tab.texts(css(".headline .amount"))
    == ["{money.brief(recovered(group, discount))} of {money.brief(group.loan.amount)}"]

  by_charges = model.books_of(group, discount).sum(books => books.by_first[0] + books.by_second[0])
  by_rank = recovered(group, discount) - by_charges
  expect tab.texts(css(".headline .from-charges"))
    == if tab.count(css(".charge.to-bank")) == 0 {
      List<Text>()
    } else {
      ["{money.brief(by_charges)} from charges, {money.brief(by_rank)} by rank"]
    }

  var legend = List<Text>()
  for position, books in model.books_of(group, discount) {
    if books.to_bank > 0 {
      // Its band and its line in the legend have the color of its card.
      company = group.companies[position]
      tint = "tint-{tints_of(group).get(company.id) else panic("every company has a tint")}"
      expect tab.count(css("#company-{company.id}.{tint}")) == 1
      expect tab.count(css(".layer.{tint}")) == 1
        and tab.has_text(css(".payer.{tint}"), company.name)
      legend.push("{company.name} pays {money.brief(books.to_bank)}")
    }
  }

  expect tab.texts(css(".payer")).filter(payer => not payer.ends_with(" pays $0")) == legend
}

// Each borrower and each switch shows what choosing it would bring.
fn expect_choices(tab: BrowserTab, group: Group, discount: Discount) {
  var shares = List<Text>(), worths = List<Text>()
  for position, company in group.companies {
    var lent = copy group, switched = copy group
    lent.loan.borrower = company.id
    shares.push(money.percent(recovered(lent, discount), group.loan.amount))
    if company.id == group.loan.borrower { continue }

    is_given = company.guarantee is not none
    rank = company.remembered_rank else group.loan.rank
    switched.companies[position] = Company {
      ..company,
      guarantee: if is_given { none } else { rank },
      remembered_rank: none,
    }

    worth = (recovered(switched, discount) - recovered(group, discount)).abs()
    verb = if is_given { "adds" } else { "would add" }
    amount: Text = if worth == 0 { "nothing" } else { money.brief(worth) }
    named: Text = if company.remembered_rank is none { "" } else { ", as {rank.label}" }
    worths.push("{verb} {amount}{named}")
  }

  expect tab.texts(css(".borrowers b")) == shares
  expect tab.texts(css(".worth")) == worths
}
