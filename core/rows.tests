expect through(0) == 1 and through(63) == u64.max_value()
expect span(0b10_0100) == 0b11_1100 and span(only(63)) == only(63)
expect spread_up(only(9) | only(63)) == 0xff00_0000_0000_03fc
expect spread_down(only(1) | only(60)) == 0xf000_0000_0000_01fe
expect first_run(0b1101_1100) == 0b1_1100 and first_run(u64.max_value()) == u64.max_value()

test "a set's rows are visited from the top" {
  var visited = List<Int>()
  each_in(only(63) | only(0) | only(5), row => visited.push(row))
  expect visited == [0, 5, 63]
}
