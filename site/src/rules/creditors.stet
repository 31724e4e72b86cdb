// How a sale numbers one company's creditors: the bank first, even where it claims nothing, and
// then the debts. The spec functions spell this out for themselves, so that they check it.

pub const bank_position = 0

// `at` is the debt's position among the company's debts.
pub fn debt_position(at: Size) -> Size { at + 1 }

// A list that has an item for each creditor, at its position.
pub fn by_position<T: Copy + Owned>(take bank: T, debts: [T]) -> List<T> {
  first: List<T> = [bank]
  first + debts
}
