import random
import ./shapes { cylinder }

const ash = Timber.green_ash()

const flat = Chisel {
  blade: Blade { width: 20_000, sweep: 0 },
  along: 20_000,
  distance: 0,
  angle: 15.0,
  pressure: 36.0,
}

fn cut_by(
  chisel: Chisel,
  rings: [Ring],
  ahead: [Sector],
  timber: Timber = ash,
  wear: Wear = 0,
) -> Cut {
  chisel.plan(rings, timber, wear, ahead) else panic("the chisel should touch the wood")
}

fn cut_in_cylinder(chisel: Chisel, timber: Timber = ash, wear: Wear = 0) -> Cut {
  cut_by(chisel, cylinder(40, 25_000), [0], timber, wear)
}

fn depth_of_cut(angle: F64, pressure: Newtons, distance: Radius) -> (Int, Bool) {
  cut = cut_in_cylinder(Chisel { ..flat, angle, pressure, distance })
  (25_000 - cut.edge.radius(0, 0), cut.gouges([0]))
}

test depth_of_cut {
  15.0, 36.0, 0       => (300, false)
  15.0, 72.0, 0       => (600, false)
  15.0, 0.0, 0        => (0, false)

  // The bevel has to be lifted before the edge bites.
  0.0, 500.0, 0       => (0, false)
  -20.0, 500.0, 0     => (0, false)

  // Past 45° it bites less again.
  75.0, 36.0, 0       => (300, false)
  90.0, 500.0, 0      => (0, false)

  // However hard it's pushed, the edge stops where it's held.
  15.0, 500.0, 24_900 => (100, false)

  // One cell too deep and it catches, which happens sooner at a steep angle.
  20.0, 500.0, 24_250 => (750, false)
  20.0, 500.0, 24_249 => (2751, true)
  45.0, 36.0, 0       => (2600, true)
}

test "resistance comes from the shaving's section and the bevel's friction" {
  Drag { forward, backward } = cut_in_cylinder(flat).drag
  expect forward.arm == 0.025
  expect forward.cutting.is_near(20.0 * 0.3 * 12.0 * 1.067, 0.01)
  expect forward.rubbing.is_near(10.8, 1e-9)
  expect backward == Load { ..forward, cutting: 0.0 }

  held_short = cut_in_cylinder(Chisel { ..flat, distance: 24_900 })
  expect held_short.drag.forward.rubbing.is_near(3.6, 1e-9)
}

test "harder wood takes more force for the same shaving" {
  (hardness, force) = each((3.0, 6.402), (12.0, 25.608), (30.0, 64.019))
  held = Chisel { ..flat, distance: 24_900 }
  cut = cut_in_cylinder(held, Timber { density: 850.0, hardness })
  expect cut.edge.radii == List.filled(20, 24_900)
  expect cut.drag.forward.cutting.is_near(force, 0.001)
}

test "the drag grows with the leg's radius, and as the edge gets steeper" {
  radius = each(4000, 25_000, 90_000)
  (angle, scraping) = each((30.0, 1.25), (45.0, 1.5), (60.0, 1.75))
  pressure = each(5.0, 20.0)
  cut = cut_by(Chisel { ..flat, angle, pressure }, cylinder(40, radius), [0])
  section = 20.0 * F64(radius - cut.edge.radii[0]) / 1000.0
  expect cut.drag.forward.arm == F64(radius) / 1e6 and section > 0.0
  expect cut.drag.forward.cutting.is_near(section * 12.0 * scraping, 1e-9)
  expect cut.drag.forward.rubbing.is_near(0.3 * pressure, 1e-9)
}

test "harder wood gives a thinner shaving for the same pressure" {
  (hardness, depth) = each((6.0, 600), (36.0, 100), (1000.0, 4))
  cut = cut_in_cylinder(flat, Timber { density: 850.0, hardness })
  expect cut.edge.radii == List.filled(20, 25_000 - depth)
}

test "a wider blade gives a thinner shaving for the same pressure" {
  (width, depth) = each((10_000, 600), (40_000, 150), (200_000, 30))
  cut = cut_in_cylinder(Chisel { ..flat, blade: Blade { width, sweep: 0 } })
  expect cut.edge.radii[0] == 25_000 - depth
}

test "a curved blade is deepest in the middle" {
  cut = cut_in_cylinder(Chisel {
    ..flat,
    blade: Blade { width: 5000, sweep: 625 },
    along: 10_500,
    distance: 24_700,
  })

  expect cut.edge == Edge { first_ring: 8, radii: [25_100, 24_800, 24_700, 24_800, 25_100] }
}

test "a shaving from wood of two radii drags as its parts would" {
  // The middle ring loses 300 µm, and the one beside it 100 µm.
  var rings = cylinder(3, 8000)
  rings[1].radii = [20_000; sectors]
  rings[2].radii = [23_800; sectors]
  blade = Blade { width: 3000, sweep: 9000 }
  cut = cut_by(Chisel { ..flat, blade, along: 1500, distance: 19_700, angle: 30.0 }, rings, [0])
  load = cut.drag.forward
  expect (load.cutting * load.arm).is_near(12.0 * 1.25 * (0.3 * 0.02 + 0.1 * 0.0238), 1e-9)
}

test "any blade drags on any profile at the radius of the wood that it meets" (seed: u32) {
  var rng = random.new(seed)
  var rings = List<Ring>(), radius = 60_000
  for _ in 0..40 {
    radius += rng.below(1001) - 500
    rings.push(Ring { radii: [radius; sectors] })
  }

  chisel = Chisel {
    ..flat,
    blade: Blade { width: 1000 + rng.below(40_000), sweep: rng.below(20_000) },
    along: i32(rng.below(40_000)),
    angle: each(0.0, 30.0),
    pressure: 50.0 * rng.float(),
  }

  // It meets the wood that it cuts, and the wood that's nearest to its edge if it cuts none.
  cut = cut_by(chisel, rings, [0])
  gaps = List.filled_by(cut.edge.radii.size, at => {
    wood = rings[cut.edge.first_ring + at].radii[0]
    (cut.edge.radius(at, 0) - wood, wood)
  })

  nearest = gaps.map(((gap, _)) => gap).min() else panic("the blade is over the leg")
  met = gaps.filter(((gap, _)) => gap < 0 or gap == nearest).map(((_, wood)) => F64(wood) / 1e6)
  arm = cut.drag.forward.arm
  expect met.any(wood => wood <= arm) and met.any(wood => wood >= arm)

  section = F64(gaps.sum(((gap, _)) => max(-gap, 0))) / 1000.0
  expect cut.drag.forward.cutting.is_near(section * 12.0 * 1.25, 1e-9)
  expect cut.drag.forward.rubbing.is_near(0.3 * chisel.pressure, 1e-9)
}

test "the bevel rides on a corner, so the low side isn't cut" {
  var rings = cylinder(40, 25_000)
  rings[15].radii[9] = 28_000
  expect cut_by(flat, rings, [8]).drag.forward.cutting == 0.0
  expect cut_by(flat, rings, [9]).edge.radii == List.filled(20, 27_700)
  expect cut_by(flat, rings, [8, 9]).drag.forward.cutting
    == cut_by(flat, rings, [9]).drag.forward.cutting / 2.0
}

test "a blade that overhangs an end cuts only the rings that are there" {
  start = cut_in_cylinder(Chisel { ..flat, along: -8000 }).edge
  end = cut_in_cylinder(Chisel { ..flat, along: 49_000 }).edge
  expect start == Edge { first_ring: 0, radii: [24_700, 24_700] }
  expect end == Edge { first_ring: 39, radii: [24_700] }
}

test "a chisel that's held back, or is off the end, is clear of the wood" {
  chisel = each(
    Chisel { ..flat, distance: 25_000 },
    Chisel { ..flat, along: 50_000 },
    Chisel { ..flat, along: i32.min_value() },
    Chisel { ..flat, along: i32.max_value() },
  )
  expect chisel.plan(cylinder(40, 25_000), ash, 0, [0]) is none
}

test dulled {
  333, 0                    => 333
  333, 499_999_999          => 208
  333, 1_000_000_000        => 83
  1, 1_000_000_000          => 0
  40_000_000, 1_000_000_000 => 10_000_000

  // A half rounds up, and one more point of wear tips it down.
  2, 1_000_000_000          => 1
  4, 500_000_000            => 3
  4, 500_000_001            => 2
}

test "the deepest bite that the ranges allow is dulled too" {
  blade = Blade { width: 1000, sweep: 0 }
  chisel = Chisel { ..flat, blade, angle: 45.0, pressure: 10_000.0 }
  (wear, bite) = each((0, 40_000_000), (500_000_000, 25_000_000), (blunt, 10_000_000))
  expect chisel.bite(Timber { density: 850.0, hardness: 1.0 }, wear) == bite
}

test "a dull edge drags more in the same shaving, and its bevel has no such factor" {
  // Each pressure gives a bite of 300 µm.
  (wear, pressure, factor) = each((500_000_000, 57.6, 1.5), (blunt, 144.0, 2.0))
  keen = cut_in_cylinder(flat)
  dull = cut_in_cylinder(Chisel { ..flat, pressure }, wear: wear)
  expect dull.edge == keen.edge
  expect dull.drag.forward.cutting.is_near(keen.drag.forward.cutting * factor, 1e-9)
  expect dull.drag.forward.rubbing.is_near(0.3 * pressure, 1e-9) and dull.drag.forward.arm == 0.025
}

test "a dull edge that's held short of its bite bears that share of the pressure" {
  // The blunt bite is 75 µm.
  (distance, share) = each((24_950, 50.0 / 75.0), (24_900, 1.0))
  cut = cut_in_cylinder(Chisel { ..flat, distance }, wear: blunt)
  expect cut.drag.forward.rubbing.is_near(10.8 * share, 1e-9)
}

test "a blunt edge gouges at the same depth as a keen one, and by as much" {
  (distance, depth) = each((24_250, 750), (24_249, 2751))
  cut = cut_in_cylinder(Chisel { ..flat, angle: 20.0, pressure: 500.0, distance }, wear: blunt)
  expect 25_000 - cut.edge.radius(0, 0) == depth
}
