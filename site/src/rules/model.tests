// A slow, plain model of a whole sale, written from "How a sale works" in README.md. It calls none
// of the real code, and has to stay that way, or one slip would change both.

import ./group { Company, Group }
import ./waterfall { Rank }

// What one company has, and who gets it. `to_debts` is in the order of the company's debts.
pub data Books {
  pot: Int = 0,
  asked_by_bank: Int = 0,
  to_bank: Int = 0,
  to_debts: List<Int> = [],
  surplus: Int = 0,
}

const ranks_in_order: List<Rank> = [:priority, :secured, :unsecured, :subordinated]

// Each company's books, in the group's order. It tries every amount that the guarantors might pay.
pub fn books_of(group: Group, discount: Int) -> List<Books> {
  loan = group.loan.amount
  for amount in 0..=loan {
    if books_if(group, discount, amount, loan).sum(books => books.to_bank) >= loan {
      return books_if(group, discount, amount, loan - amount)
    }
  }

  books_if(group, discount, loan, loan)
}

// The books if the bank takes up to these amounts from the guarantors and from the borrower.
fn books_if(group: Group, discount: Int, from_guarantors: Int, from_borrower: Int) -> List<Books> {
  var books = List.filled(group.companies.size, Books {}), wanted = from_guarantors
  for together in paying_order(group) {
    pots: List<Int> = together.map(position => pot_of(position, group, discount, books))
    offers: List<Int> = List.filled_by(
      together.size,
      at => pay(group.companies[together[at]], group, pots[at], group.loan.amount).to_bank,
    )

    is_borrower = together.any(position => group.companies[position].id == group.loan.borrower)
    loads = share(if is_borrower { from_borrower } else { wanted }, offers)
    for at, position in together {
      company = group.companies[position]
      var asked: Int = if is_borrower or (wanted > 0 and company.guarantee is not none) {
        group.loan.amount
      } else {
        0
      }

      if loads[at] < offers[at] {
        asked = loads[at]
        while pay(company, group, pots[at], asked).to_bank < loads[at] { asked += 1 }
      }

      books[position] = pay(company, group, pots[at], asked)
    }

    if not is_borrower { wanted -= loads.sum() }
  }

  books
}

// One payment by the company at `position`.
pub data Row { position: Int, payee: Text, rank: Rank, asked: Int, paid: Int, is_to_bank: Bool }

// Every payment to a creditor, from first to last. The bank is listed first in its rank.
pub fn rows_of(group: Group, discount: Int) -> List<Row> {
  all_books = books_of(group, discount)
  var rows = List<Row>()
  for position in paying_order(group).flatten() {
    (company, books) = (group.companies[position], all_books[position])
    for rank in ranks_in_order {
      if bank_rank(company, group) == rank {
        payee = if company.id == group.loan.borrower { "Bank's loan" } else { "Bank's guarantee" }
        rows.push(Row {
          position,
          payee,
          rank,
          asked: books.asked_by_bank,
          paid: books.to_bank,
          is_to_bank: true,
        })
      }

      for at, debt in company.debts {
        if debt.rank != rank { continue }
        rows.push(Row {
          position,
          payee: debt.name,
          rank,
          asked: debt.amount,
          paid: books.to_debts[at],
          is_to_bank: false,
        })
      }
    }
  }

  rows
}

// The positions of the companies that pay at the same time, from the first to pay to the last.
fn paying_order(group: Group) -> List<List<Int>> {
  var order = List<List<Int>>()
  for depth in reverse 0..group.companies.size {
    var borrowers = List<Int>(), others = List<Int>()
    for position, company in group.companies {
      if company.depth != depth { continue }
      if company.id == group.loan.borrower {
        borrowers.push(position)
      } else {
        others.push(position)
      }
    }

    order.push(borrowers)
    order.push(others)
  }

  order.filter(together => not together.is_empty())
}

fn bank_rank(company: Company, group: Group) -> Rank? {
  if company.id == group.loan.borrower { group.loan.rank } else { company.guarantee }
}

fn pot_of(position: Int, group: Group, discount: Int, books: [Books]) -> Int {
  company = group.companies[position]
  var pot = company.assets.sum(asset => asset.value * (100 - discount) / 100)
  for below in position + 1..group.companies.size {
    depth = group.companies[below].depth
    if depth <= company.depth { break }
    if depth == company.depth + 1 { pot += books[below].surplus }
  }

  pot
}

fn pay(company: Company, group: Group, pot: Int, asked: Int) -> Books {
  var books = Books { pot, asked_by_bank: asked, to_debts: company.debts.map(_ => 0), surplus: pot }
  for rank in ranks_in_order {
    var owed: List<Int> = [if bank_rank(company, group) == rank { asked } else { 0 }]
    for debt in company.debts {
      owed.push(if debt.rank == rank { debt.amount } else { 0 })
    }

    paid = share(books.surplus, owed)
    books.to_bank += paid[0]
    for at in 0..company.debts.size { books.to_debts[at] += paid[at + 1] }
    books.surplus -= paid.sum()
  }

  books
}

// The first few in line get their exact share between them, rounded down.
fn share(pot: Int, owed: [Int]) -> List<Int> {
  total = owed.sum()
  if pot >= total { return owed }
  List.filled_by(
    owed.size,
    at => pot * owed[..at + 1].sum() / total - pot * owed[..at].sum() / total,
  )
}
