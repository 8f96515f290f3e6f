import ./shapes { cylinder }

test "a round leg dries oval, and stays widest toward the bark" {
  drying = Drying { radial: 0.04, tangential: 0.08, bark_sector: 10 }
  dry = drying.apply(cylinder(3, 25_000), green_to_indoors)
  expect dry.size == 3
  for ring in dry {
    expect [10, 28, 46, 64].map(sector => ring.radii[sector]) == [24_000, 23_000, 24_000, 23_000]
  }
}

test "a section loses as much area as the two shrinkages say" (drying: Drying) {
  radii = drying.apply(cylinder(1, 100_000), green_to_indoors)[0].radii
  share = F64(radii.sum(radius => radius * radius)) / 72e10
  expect share.is_near((1.0 - drying.radial) * (1.0 - drying.tangential), 2e-5)
}

test "swelling the dried oval again gives back the circle" (drying: Drying) {
  for sector, radius in drying.apply(cylinder(1, 1_000_000), green_to_indoors)[0].radii {
    from_bark = F64(5 * (sector - drying.bark_sector)).to_radians()
    across = F64(radius) * from_bark.cos() / (1.0 - drying.radial)
    along = F64(radius) * from_bark.sin() / (1.0 - drying.tangential)
    expect across.hypot(along).is_near(1e6, 1.001)
  }
}

test "wood that doesn't shrink keeps its shape" (ring: Ring, bark_sector: Sector) {
  drying = Drying { radial: 0.0, tangential: 0.0, bark_sector }
  expect drying.apply([ring], green_to_indoors) == [ring]
}

test "a scar is still there after drying" {
  var rings = cylinder(2, 25_000)
  rings[1].radii[0] = 20_000
  dry = Drying.ash().apply(rings, green_to_indoors)
  expect dry.map(ring => ring.radii[0]) == [24_125, 19_300]
}

// Dries a leg 50 mm thick, and checks each ring's radii at 0°, 45° and 90° from the bark.
fn expect_oval(drying: Drying, readings: Readings, radii: [Int]) {
  dry = drying.apply(cylinder(400, 25_000), readings)
  expect dry.size == 400
  for ring in dry {
    expect [0, 9, 18].map(offset => Int(ring.radii[drying.bark_sector + offset])) == radii
  }
}

test "drying from green to indoors is from 30 to 10, and a reading above 30 counts as 30" {
  readings = Readings { turned: each(30.0, 60.0), later: 10.0 }
  green = cylinder(400, 25_000)
  expect Drying.ash().apply(green, readings) == Drying.ash().apply(green, green_to_indoors)
  expect_oval(Drying.ash(), readings, [24_125, 23_741, 23_375])
}

test "the same fall in moisture shrinks a leg alike, wherever it starts" {
  (turned, later) = each((60.0, 18.0), (22.0, 10.0), (18.0, 6.0), (24.5, 12.5))
  drying = Drying { ..Drying.ash(), bark_sector: each(0, 9) }
  expect_oval(drying, Readings { turned, later }, [24_475, 24_247, 24_025])
}

test "a kiln shrinks a leg further than drying indoors does" {
  expect_oval(Drying.ash(), Readings { turned: 60.0, later: 6.0 }, [23_950, 23_487, 23_050])
}

test "wood may lose more than half its width" {
  drying = Drying { radial: 0.5, tangential: 0.4, bark_sector: 0 }
  expect_oval(drying, Readings { turned: 30.0, later: 0.0 }, [6250, 7495, 10_000])
}

test "wood keeps its size down to 30%, and between equal readings" {
  (turned, later) = each((200.0, 30.0), (80.0, 45.0), (16.0, 16.0), (0.0, 0.0))
  green = cylinder(400, 25_000)
  expect Drying.ash().apply(green, Readings { turned, later }) == green
}

test "wood that gets wetter isn't shown any thicker" {
  (turned, later) = each((10.0, 18.0), (0.0, 200.0), (29.9, 30.0), (45.0, 80.0))
  green = cylinder(3, each(25_000, 1_000_000))
  expect Drying.ash().apply(green, Readings { turned, later }) == green
}

// Most of the meter's range is too wet to shrink, so this draws from the dry end.
type Damp = F64 where 0.0 <= it <= 35.0

test "swelling the oval from the later reading to the turned one gives back the circle" (
  drying: Drying,
  one: Damp,
  other: Damp,
) {
  readings = Readings { turned: max(one, other), later: min(one, other) }
  fall = min(readings.turned, 30.0) - min(readings.later, 30.0)
  for sector, radius in drying.apply(cylinder(1, 1_000_000), readings)[0].radii {
    from_bark = F64(5 * (sector - drying.bark_sector)).to_radians()
    across = F64(radius) * from_bark.cos() / (1.0 - drying.radial * fall / 20.0)
    along = F64(radius) * from_bark.sin() / (1.0 - drying.tangential * fall / 20.0)

    // A radius is rounded by up to half a micrometer, and may swell to four times its size.
    expect across.hypot(along).is_near(1e6, 2.001)
  }
}
