import ./examples
import ./plans { Plan, group_from }

test "an owner is drawn over all that it owns" {
  expect spans(examples.holding_company()).map(span => (span.first, span.columns))
    == [(0, 3), (0, 2), (0, 1), (1, 1), (2, 1)]
}

test "a company's subsidiaries fill its columns from left to right" (plan: Plan) {
  group = group_from(plan)
  drawn = spans(group)
  for owner, span in drawn {
    var next = span.first
    for position, below in drawn {
      if group.owner_of(position) != owner { continue }
      expect below.first == next and not span.is_leaf
      next += below.columns
    }

    expect span.columns == if span.is_leaf { 1 } else { next - span.first }
  }
}
