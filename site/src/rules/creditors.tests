test "the bank's item and each debt's are at their positions" (bank: Int, debts: List<Int>) {
  items = by_position(bank, debts)
  expect items.size == debts.size + 1 and items[bank_position] == bank
  for at, debt in debts { expect items[debt_position(at)] == debt }
}
