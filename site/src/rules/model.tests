// A slow, plain model of a whole sale, written from "How a sale works" in README.md. It calls none
// of the real code, and has to stay that way, or one slip would change both.

import ./group { Asset, Company, Group, Holder }
import ./waterfall { Rank }

// What one company has, and who gets it. `to_debts` is in the order of the company's debts.
// `by_first` and `by_second` have the part that came from charges, for the bank and then each debt.
pub data Books {
  pot: Int = 0,
  costs: Int = 0,
  to_costs: Int = 0,
  asked_by_bank: Int = 0,
  to_bank: Int = 0,
  to_debts: List<Int> = [],
  by_first: List<Int> = [],
  by_second: List<Int> = [],
  surplus: Int = 0,
}

const ranks_in_order: List<Rank> = [:priority, :secured, :unsecured, :subordinated]

// Each company's books, in the group's order. It tries every amount that the guarantors might pay.
pub fn books_of(group: Group, discount: Int) -> List<Books> {
  loan = group.loan.amount
  for amount in 0..=loan {
    if books_if(group, discount, amount, loan).sum(books => books.to_bank) >= loan {
      return books_if(group, discount, amount, loan - amount)
    }
  }

  books_if(group, discount, loan, loan)
}

// The books if the bank takes up to these amounts from the guarantors and from the borrower.
fn books_if(group: Group, discount: Int, from_guarantors: Int, from_borrower: Int) -> List<Books> {
  var books = List.filled(group.companies.size, Books {}), wanted = from_guarantors
  for together in paying_order(group) {
    pots: List<Int> = together.map(position => pot_of(position, group, discount, books))
    offers: List<Int> = List.filled_by(
      together.size,
      at => pay(
        group.companies[together[at]],
        group,
        discount,
        pots[at],
        group.loan.amount,
      ).to_bank,
    )

    is_borrower = together.any(position => group.companies[position].id == group.loan.borrower)
    loads = share(if is_borrower { from_borrower } else { wanted }, offers)
    for at, position in together {
      company = group.companies[position]
      var asked: Int = if is_borrower or (wanted > 0 and company.guarantee is not none) {
        group.loan.amount
      } else {
        0
      }

      if loads[at] < offers[at] {
        asked = loads[at]
        while pay(company, group, discount, pots[at], asked).to_bank < loads[at] { asked += 1 }
      }

      books[position] = pay(company, group, discount, pots[at], asked)
    }

    if not is_borrower { wanted -= loads.sum() }
  }

  books
}

// All that the company at `position` pays one creditor. A part is none if it has no such charge.
pub data Row {
  position: Int,
  payee: Text,
  rank: Text,
  asked: Int,
  paid: Int,
  by_first: Int?,
  by_second: Int?,
  is_to_bank: Bool,
}

// Every payment, from first to last. The bank is listed first in its rank.
pub fn rows_of(group: Group, discount: Int) -> List<Row> {
  all_books = books_of(group, discount)
  var rows = List<Row>()
  for position in paying_order(group).flatten() {
    (company, books) = (group.companies[position], all_books[position])
    (firsts, seconds) = (company.assets.map(first_holder), company.assets.map(second_holder))
    if books.costs >= 1 {
      rows.push(Row {
        position,
        payee: "Costs of sale",
        rank: "Costs",
        asked: books.costs,
        paid: books.to_costs,
        by_first: none,
        by_second: none,
        is_to_bank: false,
      })
    }

    for rank in ranks_in_order {
      for creditor in 0..=company.debts.size {
        if rank_of(creditor, company, group) != rank { continue }
        (payee, asked, paid): (Str, Int, Int) = if creditor > 0 {
          debt = company.debts[creditor - 1]
          (debt.name, debt.amount, books.to_debts[creditor - 1])
        } else if company.id == group.loan.borrower {
          ("Bank's loan", books.asked_by_bank, books.to_bank)
        } else {
          ("Bank's guarantee", books.asked_by_bank, books.to_bank)
        }

        rows.push(Row {
          position,
          payee,
          rank: rank.label,
          asked,
          paid,
          by_first: if firsts.has(creditor) { books.by_first[creditor] } else { none },
          by_second: if seconds.has(creditor) { books.by_second[creditor] } else { none },
          is_to_bank: creditor == 0,
        })
      }
    }
  }

  rows
}

// The table's rows, each with what it shows as the rank.
pub fn table_of(group: Group, discount: Int) -> List<(Row, Text)> {
  all_rows = rows_of(group, discount)
  var lines = List<(Row, Text)>()
  for position in paying_order(group).flatten() {
    var firsts = List<(Row, Text)>(), seconds = List<(Row, Text)>(), ranked = List<(Row, Text)>()
    for row in all_rows.filter(row => row.position == position) {
      var rest = copy row
      if row.by_first is some(paid) {
        firsts.push((Row { ..rest, paid }, "First charge"))
        rest = Row { ..rest, asked: rest.asked - paid, paid: rest.paid - paid }
        if rest.asked == 0 { continue }
      }

      if row.by_second is some(paid) {
        seconds.push((Row { ..rest, paid }, "Second charge"))
        rest = Row { ..rest, asked: rest.asked - paid, paid: rest.paid - paid }
        if rest.asked == 0 { continue }
      }

      ranked.push((rest, row.rank))
    }

    lines += firsts + seconds + ranked
  }

  lines
}

// The positions of the companies that pay at the same time, from the first to pay to the last.
fn paying_order(group: Group) -> List<List<Int>> {
  var order = List<List<Int>>()
  for depth in reverse 0..group.companies.size {
    var borrowers = List<Int>(), others = List<Int>()
    for position, company in group.companies {
      if company.depth != depth { continue }
      if company.id == group.loan.borrower {
        borrowers.push(position)
      } else {
        others.push(position)
      }
    }

    order.push(borrowers)
    order.push(others)
  }

  order.filter(together => not together.is_empty())
}

fn bank_rank(company: Company, group: Group) -> Rank? {
  if company.id == group.loan.borrower { group.loan.rank } else { company.guarantee }
}

fn pot_of(position: Int, group: Group, discount: Int, books: [Books]) -> Int {
  company = group.companies[position]
  var pot = company.assets.sum(asset => asset.value * (100 - discount) / 100)
  for below in position + 1..group.companies.size {
    depth = group.companies[below].depth
    if depth <= company.depth { break }
    if depth == company.depth + 1 { pot += books[below].surplus }
  }

  pot
}

fn pay(company: Company, group: Group, discount: Int, pot: Int, asked: Int) -> Books {
  // Where the bank has no claim, its charges are idle.
  var claims: List<Int> = [if bank_rank(company, group) is none { 0 } else { asked }]
  for debt in company.debts { claims.push(debt.amount) }

  var owed = copy claims
  var worth: List<Int> = company.assets.map(asset => asset.value * (100 - discount) / 100)
  costs = worth.sum() * group.cost_percent / 100
  by_first = take_charges(company.assets.map(first_holder), edit worth, edit owed)
  by_second = take_charges(company.assets.map(second_holder), edit worth, edit owed)

  var left = pot - by_first.sum() - by_second.sum()
  to_costs = min(costs, left)
  left -= to_costs
  for rank in ranks_in_order {
    in_line: List<Int> = List.filled_by(owed.size, at => if rank_of(at, company, group) == rank {
      owed[at]
    } else {
      0
    })

    for at, paid in share(left, in_line) {
      owed[at] -= paid
      left -= paid
    }
  }

  Books {
    pot,
    costs,
    to_costs,
    asked_by_bank: asked,
    to_bank: claims[0] - owed[0],
    to_debts: List.filled_by(company.debts.size, at => claims[at + 1] - owed[at + 1]),
    by_first,
    by_second,
    surplus: left,
  }
}

// A company's creditors are numbered from the bank, which is 0.
fn rank_of(creditor: Int, company: Company, group: Group) -> Rank? {
  if creditor == 0 { bank_rank(company, group) } else { company.debts[creditor - 1].rank }
}

fn number_of(holder: Holder) -> Int {
  if holder is :debt(at) { at + 1 } else { 0 }
}

fn first_holder(asset: Asset) -> Int? { number_of(try asset.charges?.first) }

fn second_holder(asset: Asset) -> Int? { number_of(try (try asset.charges).second) }

// What each creditor takes from the assets that it holds, which then comes off both lists.
fn take_charges(holders: [Int?], edit worth: List<Int>, edit owed: List<Int>) -> List<Int> {
  var taken = List<Int>()
  for creditor in 0..owed.size {
    held = List.filled_by(holders.size, at => at).filter(at => holders[at] == creditor)
    parts = share(owed[creditor], held.map(at => worth[at]))
    for at, part in parts { worth[held[at]] -= part }
    owed[creditor] -= parts.sum()
    taken.push(parts.sum())
  }

  taken
}

// The first few in line get their exact share between them, rounded down.
fn share(pot: Int, owed: [Int]) -> List<Int> {
  total = owed.sum()
  if pot >= total { return owed }
  List.filled_by(
    owed.size,
    at => pot * owed[..at + 1].sum() / total - pot * owed[..at].sum() / total,
  )
}
