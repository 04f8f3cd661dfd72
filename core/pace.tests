import ./profile { Rate }

test "a rate that doesn't divide a second doesn't drift" {
  var pace = Pace.new(Rate.per_second(3))
  pace.forfeit(0)
  pace.charge(1)
  expect pace.tag() == 333_334
  for _ in 1..3_000 { pace.charge(1) }
  expect pace.tag() == 1_000_000_000
}

test "the slowest and the fastest rates work at the end of time" {
  var slow = Pace.new(Rate.per_hour(1)), fast = Pace.new(Rate.per_second(0xffff_ffff))
  slow.forfeit(1 << 60)
  slow.charge(0xffff_ffff)
  expect slow.tag() == (i128(1) << 60) + i128(0xffff_ffff) * 3_600_000_000
  fast.forfeit(1 << 60)
  fast.charge(0xffff_ffff)
  expect fast.tag() == (1 << 60) + 1_000_000
}

test "the units of a rate agree" {
  expect Rate.per_minute(60) == Rate.per_second(1) and Rate.per_hour(60) == Rate.per_minute(1)
}
