import ./examples

test "an owner is drawn over all that it owns" {
  expect spans(examples.holding_company()).map(span => (span.first, span.columns))
    == [(0, 3), (0, 2), (0, 1), (1, 1), (2, 1)]
}
