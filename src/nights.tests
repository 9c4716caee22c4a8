fn stay(arrival: Str, departure: Str) -> Stay? {
  Stay.between(try Date.parse(arrival), try Date.parse(departure))
}

test "a stay has 1 to 366 nights" {
  expect stay("2028-02-28", "2028-03-01").map(it => it.nights().size) == 2
  expect stay("2028-01-01", "2029-01-01").map(it => it.nights().size) == 366
  expect stay("2028-01-01", "2029-01-02") is none
  expect stay("2028-01-01", "2028-01-01") is none
  expect stay("2028-01-02", "2028-01-01") is none
}

expect nights_of([Stay { check_in: 5, check_out: 7 }, Stay { check_in: 3, check_out: 6 }])
  == [3, 4, 5, 6]
