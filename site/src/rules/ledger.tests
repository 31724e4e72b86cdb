import ./group { Discount }
import ./model
import ./plans { Plan, group_from }

test "the ledger lists the model's payments in order, and then the shareholders" (
  plan: Plan,
  discount: Discount,
) {
  group = group_from(plan)
  var expected = List<Entry>()
  for at, row in model.rows_of(group, discount) {
    expected.push(Entry {
      number: at + 1,
      payer: group.companies[row.position].name,
      payee: row.payee,
      rank: row.rank.label,
      asked: row.asked,
      paid: row.paid,
      is_to_bank: row.is_to_bank,
    })
  }

  expected.push(Entry {
    number: expected.size + 1,
    payer: group.companies[0].name,
    payee: "Shareholders",
    rank: none,
    asked: none,
    paid: model.books_of(group, discount)[0].surplus,
  })

  expect entries(Outcome(group, discount)) == expected
}
