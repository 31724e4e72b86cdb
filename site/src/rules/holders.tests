import ./examples { Example }
import ./group { Charges, Debt, Name }
import ./money { Amount }
import ./pieces { Place }

test "holders that share a name are told apart" {
  debts: List<(Name, Amount)> = [
    ("Tax", 1_00), ("Notes", 2_00), ("Notes", 3_00), ("Notes", 3_00), ("The bank", 4_00),
  ]
  company = Company {
    id: 0,
    name: "Top",
    depth: 0,
    debts: debts.map(((name, amount)) => Debt { name, amount, rank: :unsecured }),
  }

  expect name_of(:bank, company) == "The bank"
  expect List.filled_by(debts.size, at => name_of(:debt(at), company))
    == ["Tax", "Notes ($2)", "Notes ($3, debt 3)", "Notes ($3, debt 4)", "The bank ($4)"]
}

test "a move's losses name each holder, and each asset" {
  var group = Example.second_in_line.group()
  expect losses(:asset(Place { company: 0, at: 0 }), group)
    == ["Mortgage lost its charge on Mill.", "The bank lost its charge on Mill."]
  expect losses(:loan, group) == [] and losses(:debt(Place { company: 0, at: 0 }), group) == []

  for name in ["Van", "Shed"] {
    charges = Charges { first: :debt(2), second: :debt(1) }
    group.companies[0].assets.push(Asset { name, value: 1, charges })
  }

  expect losses(:debt(Place { company: 0, at: 1 }), group)
    == ["Mortgage lost its charges on Mill, Van and Shed."]
}
