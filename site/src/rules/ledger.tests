import ./group { Discount, Group }
import ./model
import ./plans { Plan, Tangle, group_from, group_from_tangle }

test "the ledger lists the model's payments in order, and then the shareholders" (
  plan: Plan,
  tangle: Tangle,
  discount: Discount,
) {
  expect_as_in_model(group_from(plan), discount)
  expect_as_in_model(group_from_tangle(tangle), discount)
}

fn expect_as_in_model(group: Group, discount: Discount) {
  var expected = List<Entry>()
  for at, (row, rank) in model.table_of(group, discount) {
    expected.push(Entry {
      number: at + 1,
      payer: group.companies[row.position].name,
      payee: row.payee,
      rank,
      asked: row.asked,
      paid: row.paid,
      is_to_bank: row.is_to_bank,
      is_by_charge: rank.ends_with(" charge"),
    })
  }

  expected.push(Entry {
    number: expected.size + 1,
    payer: group.companies[0].name,
    payee: "Shareholders",
    rank: none,
    asked: none,
    paid: model.books_of(group, discount)[0].surplus,
  })

  expect entries(Outcome(group, discount)) == expected
}

test "the ledger adds up to what the assets sold for" (plan: Plan, discount: Discount) {
  group = group_from(plan)
  proceeds = group.companies.sum(company => company.assets.sum(asset => asset.price(discount)))
  expect entries(Outcome(group, discount)).sum(entry => entry.paid) == proceeds
}
