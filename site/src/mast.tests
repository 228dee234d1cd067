const shared = Mast {
  name: "Hill",
  height: 30,
  price: 100,
  taken: [Span { from: 29, to: 40 }, Span { from: 10, to: 12 }],
}

test "both ends of a taken stretch are taken, and the mast ends at its top" {
  expect [0, 1, 9, 10, 12, 13, 28, 29, 41].filter(height => shared.is_free(height))
    == [1, 9, 13, 28]
}

test "the lowest free position skips what's taken" {
  expect shared.lowest_free(-4) == 1
  expect shared.lowest_free(9) == 9
  expect shared.lowest_free(10) == 13
  expect shared.lowest_free(29) is none
}
