fn span(first: u64, last: u64) -> Span {
  Span { first: U128 { low: first }, last: U128 { low: last } }
}

const everything: Span = Span { first: u128.zero, last: u128.max_value }

test "spans that overlap or touch are joined, in whatever order they come" {
  expect difference([span(20, 29), span(0, 9), span(5, 7), span(10, 12), span(0, 9)], [])
    == [span(0, 12), span(20, 29)]
}

test "an exclusion can split a span, trim several or miss them all" {
  expect difference([span(0, 9)], [span(4, 4)]) == [span(0, 3), span(5, 9)]
  expect difference([span(0, 9), span(20, 29)], [span(9, 20)]) == [span(0, 8), span(21, 29)]
  expect difference([span(0, 9)], [span(10, 19)]) == [span(0, 9)]
  expect difference([], [span(10, 19)]).is_empty()
}

test "the lowest and highest addresses are handled like any other" {
  highest = Span { first: u128.max_value, last: u128.max_value }
  expect difference([everything], []) == [everything]
  expect difference([everything], [everything]).is_empty()
  expect difference([highest, span(0, 0)], []) == [span(0, 0), highest]
  expect difference([everything], [highest, span(0, 0)])
    == [Span { first: one, last: u128.max_value.wrapping_sub(one) }]
}
