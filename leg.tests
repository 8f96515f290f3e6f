import ./shapes { cylinder }

test "only wood that stands above the edge comes off" {
  var leg = Leg.new(cylinder(5, 20_000), 8000)
  expect leg.shave(Edge { first_ring: 1, radii: [21_000, 19_500, 20_000] }, [7])
    == [Shaving { ring: 2, sector: 7, inner: 19_500, outer: 20_000 }]

  var expected = cylinder(5, 20_000)
  expected[2].radii[7] = 19_500
  expect leg.rings == expected
}

test "a leg holds at its breaking thickness, and snaps one cell below it" {
  sector = each(0, 35, 36, 71)
  var leg = Leg.new(cylinder(3, 5000), 8000)
  _ = leg.shave(Edge { first_ring: 1, radii: [3000] }, [sector])
  expect leg.snapped_at is none
  _ = leg.shave(Edge { first_ring: 1, radii: [2999] }, [sector])
  expect leg.snapped_at == 1
}

test "nothing is cut after the snap" {
  var leg = Leg.new(cylinder(3, 5000), 8000)
  expect leg.shave(Edge { first_ring: 0, radii: [4000, 0, 0] }, [0]).map(shaving => shaving.ring)
    == [0, 1]
  expect leg.shave(Edge { first_ring: 0, radii: [0, 0, 0] }, [1]).is_empty()
  expect leg.snapped_at == 1
}

test "a blank that's empty or already too thin is refused" {
  expect Leg.new([], 8000) fails :empty
  expect Leg.new(cylinder(2, 4000) + cylinder(2, 3999), 8000) fails :too_thin(2)
}
