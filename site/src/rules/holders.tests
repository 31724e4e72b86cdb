import ./group { Debt, Name }
import ./money { Amount }

test "holders that share a name are told apart" {
  debts: List<(Name, Amount)> = [
    ("Tax", 1_00), ("Notes", 2_00), ("Notes", 3_00), ("Notes", 3_00), ("The bank", 4_00),
  ]
  company = Company {
    id: 0,
    name: "Top",
    depth: 0,
    debts: debts.map(((name, amount)) => Debt { name, amount, rank: :unsecured }),
  }

  expect name_of(:bank, company) == "The bank"
  expect List.filled_by(debts.size, at => name_of(:debt(at), company))
    == ["Tax", "Notes ($2)", "Notes ($3, debt 3)", "Notes ($3, debt 4)", "The bank ($4)"]
}
