import ./shapes { cylinder }

test "a round leg dries oval, and stays widest toward the bark" {
  dry = Drying { radial: 0.04, tangential: 0.08, bark_sector: 10 }.apply(cylinder(3, 25_000))
  expect dry.size == 3
  for ring in dry {
    expect [10, 28, 46, 64].map(sector => ring.radii[sector]) == [24_000, 23_000, 24_000, 23_000]
  }
}

test "a section loses as much area as the two shrinkages say" (drying: Drying) {
  radii = drying.apply(cylinder(1, 100_000))[0].radii
  share = F64(radii.sum(radius => radius * radius)) / 72e10
  expect share.is_near((1.0 - drying.radial) * (1.0 - drying.tangential), 2e-5)
}

test "swelling the dried oval again gives back the circle" (drying: Drying) {
  for sector, radius in drying.apply(cylinder(1, 1_000_000))[0].radii {
    from_bark = F64(5 * (sector - drying.bark_sector)).to_radians()
    across = F64(radius) * from_bark.cos() / (1.0 - drying.radial)
    along = F64(radius) * from_bark.sin() / (1.0 - drying.tangential)
    expect across.hypot(along).is_near(1e6, 1.001)
  }
}

test "wood that doesn't shrink keeps its shape" (ring: Ring, bark_sector: Sector) {
  expect Drying { radial: 0.0, tangential: 0.0, bark_sector }.apply([ring]) == [ring]
}

test "a scar is still there after drying" {
  var rings = cylinder(2, 25_000)
  rings[1].radii[0] = 20_000
  expect Drying.ash().apply(rings).map(ring => ring.radii[0]) == [24_125, 19_300]
}
