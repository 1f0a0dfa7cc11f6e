test "a share that would round up to the threshold misses it" {
  expect not Share { covered: 199, total: 200 }.meets(100)
  expect not Share { covered: 99_999, total: 100_000 }.meets(100)
  expect not Share { covered: 2, total: 3 }.meets(66.67)
  expect Share { covered: 2, total: 3 }.meets(66.66)
}

test "a share that's exactly the threshold meets it" {
  expect Share { covered: 7, total: 100 }.meets(7)
  expect Share { covered: 4_294_967_295, total: 4_294_967_295 }.meets(100)
}

test "part of a room can't be fitted, so the rooms needed are rounded up" {
  expect rooms_needed(41, 50) == 21
  expect rooms_needed(40, 50) == 20
  expect rooms_needed(3, 0.01) == 1
}

test "a share is shown rounded down" {
  expect Share { covered: 2, total: 3 }.percent() == 66.66
  expect Share { covered: 99_999, total: 100_000 }.percent() == 99.99
}
