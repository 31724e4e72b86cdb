// Where each company goes in the drawing of the tree.

import ./group { Group }

// Each company that owns nothing has a column, and an owner spans those of its branch.
pub data Span { first: Int, columns: Int, is_leaf: Bool }

pub fn Span.middle(self) -> F64 { F64(@first) + F64(@columns) / 2.0 }

pub fn spans(group: Group) -> List<Span> {
  count = group.companies.size
  is_leaf = List.filled_by(count, at => group.end_of_branch(at) == at + 1)
  List.filled_by(count, at => Span {
    first: is_leaf[..at].count(leaf => leaf),
    columns: is_leaf[at..group.end_of_branch(at)].count(leaf => leaf),
    is_leaf: is_leaf[at],
  })
}
