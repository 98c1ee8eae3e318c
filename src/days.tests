fn span(first: Day, last: Day) -> Span { Span { first, last } }

test "spans that touch or overlap are merged, and one missing day keeps them apart" {
  expect merge([]).is_empty()
  expect merge([span(11, 12), span(4, 9), span(1, 3), span(5, 6)]) == [span(1, 9), span(11, 12)]
}

test "free days are found around the taken ones" {
  expect first_free(5, from: 2, taken: [span(6, 8), span(0, 3), span(20, 30)])
    == [span(4, 5), span(9, 11)]
  expect first_free(5, from: 0, taken: [span(2, end_of_calendar)]) == [span(0, 1)]
}
