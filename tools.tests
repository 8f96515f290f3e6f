fn honed(wear: Wear, passes: Passes) -> Int {
  var kit = Toolkit.new([wear; tool_count])
  kit.hone(1, passes)
  kit.wear(1)
}

test honed {
  1_000_000_000, 0   => 1_000_000_000
  1_000_000_000, 11  => 450_000_000
  50_000_001, 1      => 1

  // It stops at keen.
  49_999_999, 1      => 0
  1_000_000_000, 100 => 0
}

test "honing one tool leaves the others, and honing tool 0 does nothing" {
  tool = each(0..=8)
  var kit = Toolkit.new([1, 2, 3, 4, 5, 6, 7, 8])
  kit.hone(tool, 1)
  for other in 0..=8 {
    expect kit.wear(other) == (if other == tool { 0 } else { other })
  }
}

test return_cost {
  -1_000_000, 12.0     => 6000
  -1_000_000, 0.0      => 0
  -999, 1.0            => 0
  -1000, 1.0           => 1
  -(1 << 42), 10_000.0 => 1_000_000_000
}

test "the largest gouge costs a whole edge" {
  shavings = List.filled(200 * 72, Shaving { ring: 0, sector: 0, inner: 0, outer: 1_000_000 })
  expect cutting_cost(shavings, true) == blunt
}
