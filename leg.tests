import random
import ./shapes { cylinder }

test "only wood that stands above the edge comes off" {
  var leg = Leg.new(cylinder(5, 20_000), 8000)
  expect leg.shave(Edge { first_ring: 1, radii: [21_000, 19_500, 20_000] }, [7])
    == [Shaving { ring: 2, sector: 7, inner: 19_500, outer: 20_000 }]

  var expected = cylinder(5, 20_000)
  expected[2].radii[7] = 19_500
  expect leg.rings == expected
}

test "a leg holds at its breaking thickness, and snaps one cell below it" {
  sector = each(0, 35, 36, 71)
  var leg = Leg.new(cylinder(3, 5000), 8000)
  _ = leg.shave(Edge { first_ring: 1, radii: [3000] }, [sector])
  expect leg.snapped_at is none
  _ = leg.shave(Edge { first_ring: 1, radii: [2999] }, [sector])
  expect leg.snapped_at == 1
}

test "nothing is cut after the snap" {
  var leg = Leg.new(cylinder(3, 5000), 8000)
  expect leg.shave(Edge { first_ring: 0, radii: [4000, 0, 0] }, [0]).map(shaving => shaving.ring)
    == [0, 1]
  expect leg.shave(Edge { first_ring: 0, radii: [0, 0, 0] }, [1]).is_empty()
  expect leg.snapped_at == 1
}

test "a blank that's empty or already too thin is refused" {
  expect Leg.new([], 8000) fails :empty
  expect Leg.new(cylinder(2, 4000) + cylinder(2, 3999), 8000) fails :too_thin(2)
}

// A plain model of thickness: the least sum of two opposite radii, in one ring or in two that are
// neighbors. Returns the first ring by which that's too little.
fn first_too_thin(rings: [Ring], thickness: Thickness) -> Int? {
  for at, ring in rings {
    for other in rings[max(at - 1, 0)..=at] {
      for sector in 0..72 {
        if ring.radii[sector] + other.radii[(sector + 36) % 72] < thickness { return at }
      }
    }
  }

  none
}

// The nicks are in few sectors and near half the breaking thickness, so they often face each other.
test "a nicked leg snaps, and is refused as a blank, just where a plain model says" (seed: u32) {
  var rng = random.new(seed)
  var rings = cylinder(1 + rng.below(5), 5000)
  var leg = Leg.new(rings, 8000)
  start = rng.below(sectors)
  while leg.snapped_at is none {
    ring = rng.below(rings.size)
    sector = (start + rng.below(2) + 36 * rng.below(2)) % sectors
    inner = 3998 + rng.below(5)
    rings[ring].radii[sector] = min(rings[ring].radii[sector], inner)
    _ = leg.shave(Edge { first_ring: ring, radii: [inner] }, [sector])

    if first_too_thin(rings, 8000) is some(first) {
      expect leg.snapped_at == ring
      expect (Leg.new(rings, 8000).snapped_at catch :too_thin(at) { at }) == first
    } else {
      expect leg == Leg.new(rings, 8000)
    }
  }
}
