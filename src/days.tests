fn span(first: Day, last: Day) -> Span { Span { first, last } }

test "spans that touch or overlap are merged, and one missing day keeps them apart" {
  expect merge([]).is_empty()
  expect merge([span(11, 12), span(4, 9), span(1, 3), span(5, 6)]) == [span(1, 9), span(11, 12)]
}
