const upward = Scale { low: -30.0, high: 170.0, start: 400.0, end: 0.0 }

test "a scale maps both ways" {
  expect upward.pixel(20.0) == 300.0 and upward.value(100.0) == 120.0
}

test "ticks are round numbers inside the range, with room between them" {
  expect upward.ticks(60.0) == [0, 50, 100, 150]
  expect upward.ticks(40.0) == [-20, 0, 20, 40, 60, 80, 100, 120, 140, 160]
}
