// The helpers that several subjects share come first, and then the tests of each subject.

import math { pi }
import random
import ./chisel { Blade }
import ./shapes { cylinder }
import ./tools { blunt }

// ---- Legs ----

fn short_leg() -> List<Ring> { cylinder(20, 25_000) }
fn long_leg() -> List<Ring> { cylinder(400, 25_000) }

// Raises sector 40 of some rings to a radius. By default they're the middle ten of the long leg.
fn knotted(
  take rings: List<Ring>,
  radius: leg.Radius,
  first: Size = 195,
  width: Size = 10,
) -> List<Ring> {
  for ring in first..first + width { rings[ring].radii[40] = radius }
  rings
}

// Returns a short leg whose radii are 20 mm, and up to this much more.
fn rough_leg(edit rng: random.Rng, roughness: leg.Radius) -> List<Ring> {
  var rings = cylinder(20, 20_000)
  for edit ring in rings {
    for sector in 0..sectors { ring.radii[sector] += rng.below(roughness) }
  }

  rings
}

// Returns the long leg, with its first few sectors cut down under the wide blade.
fn shaved_leg(sector_count: Size, depth: leg.Radius) -> List<Ring> {
  var rings = long_leg()
  for ring in 190..210 {
    for sector in 0..sector_count { rings[ring].radii[sector] -= depth }
  }

  rings
}

// ---- Chisels ----
// Each is named for what the learner does with it, and is tool 0 unless a test says otherwise.

// This is over the middle of the short leg.
const light_cut = Chisel {
  blade: Blade { width: 10_000, sweep: 0 },
  along: 10_000,
  distance: 0,
  angle: 15.0,
  pressure: 18.0,
}

// This is over the middle of the long leg, from ring 190 to ring 209.
const wide_cut = Chisel {
  blade: Blade { width: 20_000, sweep: 0 },
  along: 200_000,
  distance: 0,
  angle: 15.0,
  pressure: 40.0,
}

const jab = Chisel { ..wide_cut, pressure: 150.0 }
const lifted = Chisel { ..light_cut, distance: 100_000 }

fn Chisel.with_tool(self, tool: Tool) -> Chisel { Chisel { ..self, tool } }

// ---- Running a lathe ----

fn mount(
  rings: [Ring],
  breaking_thickness: Thickness = 10_000,
  cord_ring: Size = 0,
  timber: Timber = Timber.green_ash(),
  rig: Rig = Rig.typical(),
  wear: [Wear; tool_count]? = none,
) -> Lathe {
  blank = Blank { rings, timber, breaking_thickness, cord_ring }
  if wear is some(points) { Lathe.with_wear(blank, rig, points) } else { Lathe.new(blank, rig) }
}

// Returns the wear of a kit in which only tool 1 is worn.
fn first_worn(wear: Wear) -> [Wear; tool_count] { [wear, 0, 0, 0, 0, 0, 0, 0] }

fn Lathe.run(edit self, steps: Size, pedal_force: Newtons, chisel: Chisel) -> List<Report> {
  var reports = List<Report>()
  for _ in 0..steps { reports.push(@step(pedal_force, chisel)) }
  reports
}

fn Lathe.stroke(edit self, down: Chisel, up: Chisel) -> List<Report> {
  treading = @run(500, 400.0, down)
  treading + @run(500, 0.0, up)
}

// ---- Reading reports ----

fn shavings_of(reports: [Report]) -> List<Shaving> { reports.flat_map(report => report.shavings) }

fn cells_of(reports: [Report]) -> Int {
  shavings_of(reports).sum(shaving => shaving.outer - shaving.inner)
}

fn turn_of(reports: [Report]) -> Int { reports.sum(report => report.turn) }
fn wear_of(reports: [Report]) -> Int { reports.sum(report => report.wear) }
fn degrees(turn: Int) -> F64 { F64(turn) / 1e6 }

// Returns each activity in turn, with how many steps it lasted.
fn spells(reports: [Report]) -> List<(Activity, Int)> {
  reports.chunks_by(report => report.activity).map(spell => (spell[0].activity, spell.size))
}

// Checks that a step took one sector down to a radius, right across the wide blade.
fn expect_scar(report: Report, sector: Sector, radius: leg.Radius) {
  expect report.shavings.map(shaving => (Int(shaving.ring), shaving.sector, shaving.inner))
    == List.filled_by(20, at => (190 + at, sector, radius))
}

// ---- Mounting ----

test "the cord has to be on the blank" {
  expect mount(short_leg(), cord_ring: 20) fails :cord_off_end
}

test "a blank is refused for a joint that's too thin, and mounted at exactly the thickness" {
  var rings = long_leg()
  rings[100].radii[0] = 5000
  rings[101].radii[36] = 4999
  expect mount(rings) fails :too_thin(101)

  rings[101].radii[36] = 5000
  expect mount(rings).shape() == rings
}

test "a blank that's too thin or empty is refused for that, and not for its cord" {
  var rings = long_leg()
  rings[100].radii[0] = 5000
  rings[101].radii[36] = 4999
  expect mount(rings, cord_ring: 400) fails :too_thin(101)
  expect mount([], cord_ring: 400) fails :empty
}

// ---- The pedal and the cord ----

test "a lifted chisel leaves the wood to spin" {
  var lathe = mount(short_leg())
  reports = lathe.run(100, 400.0, lifted)
  expect reports.all(
    report => report.activity == :clear and report.turn > 0 and report.resistance == 0.0
  )
  expect lathe.shape() == short_leg()
}

test "the pose follows the wood down a stroke and back" {
  var lathe = mount(short_leg())
  expect lathe.pose() == Pose { angle: 0, pedal: 0.0, spring_pull: 50.0 }

  var turned = 0
  for step in 0..1000 {
    turned += lathe.step(if step < 500 { 400.0 } else { 0.0 }, lifted).turn
    pose = lathe.pose()
    expect pose.angle == turned.floor_mod(360_000_000)

    // A whole stroke is 18 radians, and bends the pole by 45 N.
    expect pose.pedal.is_near(degrees(turned).to_radians() / 18.0, 1e-6)
    expect pose.spring_pull.is_near(50.0 + 45.0 * pose.pedal, 1e-9)
    if step == 499 { expect pose.angle / 1000 == 311_324 }
  }

  expect lathe.pose().pedal == 0.0
}

test "a cord on thinner wood gives more turns" {
  var lathe = mount(cylinder(10, 25_000) + cylinder(10, 12_500), cord_ring: 15)
  expect turn_of(lathe.run(500, 400.0, lifted)) / 1_000_000 == 2062
}

test "a cord on a rough ring winds at its mean radius" {
  var rings = cylinder(3, 24_900)
  rings[0].radii[each(0, 17, 71)] += 7200
  var lathe = mount(rings)
  expect turn_of(lathe.run(500, 400.0, lifted)) / 1000 == 1_031_324
}

test "denser wood is slower to start" {
  // The cord feels half of a cylinder's mass, and in the first step the damping adds 50 g.
  density = each(400.0, 1200.0, 10_000.0)
  mass = 2.05 + density * pi * 0.025.powi(2) * 0.4 / 2.0
  radians = 150.0 / mass * 1e-6 / 0.025

  var lathe = mount(long_leg(), timber: Timber { density, hardness: 12.0 })
  expect F64(lathe.step(400.0, lifted).turn).is_near(radians.to_degrees() * 1e6, 0.5)
}

test "the leg's inertia starts as a cylinder's, and falls as it's cut" {
  timber = Timber { density: each(400.0, 850.0, 1200.0, 10_000.0), hardness: 12.0 }
  var lathe = mount(short_leg(), timber: timber)
  expect lathe.inertia.is_near(timber.density * pi * 0.025.powi(4) * 0.02 / 2.0, 1e-15)
  _ = lathe.run(500, 400.0, light_cut)
  expect lathe.inertia.is_near(timber.inertia(lathe.shape()), 1e-15)
}

// Rounding in the huge log's inertia used to leave the twig with less than none, and then the
// pedal worked backward. Whittling it by `step` would take three million steps.
test "the pedal still works when a huge log has been cut down to a twig" {
  (length, blade_rings) = each((4000, 200), (2000, 1))
  timber = Timber { density: 10_000.0, hardness: 1.0 }
  rig = Rig { ..Rig.typical(), moving_mass: 0.1, damping: 0.0 }
  var lathe = mount(cylinder(length, 1_000_000), 1000, 0, timber, rig)
  for place in 0..length / blade_rings {
    edge = Edge { first_ring: place * blade_rings, radii: List.filled(blade_rings, 500) }
    for sector in 0..sectors { _ = lathe.shave(edge, [sector]) }
  }

  expect lathe.step(0.0, lifted).turn == 0
  expect lathe.step(400.0, lifted).turn > 0
}

// ---- Energy ----

// How far down the pedal got, how far the wood ran on, and the cells that came off.
data Coast { pedal: F64, degrees: F64, cells: Int }

// Spins up a leg with the cord on a tenon, and lets it run on against the chisel with the foot off.
fn coast_on_tenon(chisel: Chisel) -> Coast {
  var lathe = mount(cylinder(6, 7000) + cylinder(394, 30_000))
  _ = lathe.run(250, 400.0, lifted)

  var turn = 0, cut = 0
  loop {
    pedal = lathe.pose().pedal
    report = lathe.step(0.0, chisel)
    if report.turn <= 0 { return Coast { pedal, degrees: degrees(turn), cells: cut } }
    turn += report.turn
    cut += cells_of([report])
  }
}

test "with the foot off, a cut under the cord doesn't drive the pedal further" {
  blade = Blade { width: 3000, sweep: 0 }
  chisel = Chisel { blade, along: 1500, distance: 5000, angle: 15.0, pressure: 15.0 }
  expect coast_on_tenon(lifted).pedal.is_near(0.941, 0.0005)
  expect coast_on_tenon(Chisel { ..chisel, along: 4500 }).pedal.is_near(0.894, 0.0005)

  under = coast_on_tenon(chisel)
  expect under.cells > 0 and under.pedal.is_near(0.901, 0.0005) and under.degrees.round() == 1088.0
}

// Works out the joules in the spinning wood, the moving mass and the bent pole.
fn Lathe.energy(self) -> F64 {
  var fourth_powers = 0.0
  for ring in @shape() {
    for radius in ring.radii { fourth_powers += (F64(radius) / 1e6).powi(4) }
  }

  inertia = @timber.density * 0.001 * pi / 2.0 * fourth_powers / 72.0
  spin = @cord.speed / (F64(@shape()[@cord_ring].radii.sum()) / 72e6)
  (inertia * spin.powi(2) + @rig.moving_mass * @cord.speed.powi(2)) / 2.0
    + (@rig.spring_preload + @pose().spring_pull) / 2.0 * @cord.pulled
}

test "with the foot off, no cut lets any lathe spend more energy than it held" (seed: u32) {
  var rng = random.new(seed)
  rig = Rig {
    stroke: 0.5 + 2.0 * rng.float(),
    leverage: 0.5,
    spring_preload: 100.0 * rng.float(),
    spring_rate: 500.0 * rng.float(),
    moving_mass: 0.1 + 3.0 * rng.float(),
    damping: 50.0 * rng.float() * F64(rng.below(2)),
  }

  var rings = cylinder(6, 40_000 + rng.below(60_000))
  (cord_ring, tenon) = (rng.below(6), 3000 + rng.below(20_000))
  for sector in 0..sectors { rings[cord_ring].radii[sector] = tenon + rng.below(500) }

  // In dense, soft wood, the work of a cut is too little to hide a gain.
  timber = Timber { density: 850.0 + 9000.0 * rng.float(), hardness: 1.0 + 2.0 * rng.float() }
  var lathe = mount(rings, 1000, cord_ring, timber, rig)
  for _ in 0..4 {
    _ = lathe.run(30, 10_000.0 * rng.float(), lifted)
    ring = if rng.below(3) == 0 { rng.below(6) } else { cord_ring }
    chisel = Chisel {
      blade: Blade { width: 1000 + rng.below(1500), sweep: rng.below(1000) },
      along: i32(1000 * ring + 500),
      distance: 0,
      angle: 70.0 * rng.float() - 10.0,
      pressure: rng.float(),
    }

    for _ in 0..100 {
      (held, start) = (lathe.energy(), lathe.cord.pulled)
      if lathe.step(0.0, chisel).activity == :snapped { return }

      // A step uses the pull that it began with, so it bends the pole slightly too cheaply.
      travel = lathe.cord.pulled - start
      step_error = rig.spring_rate * travel.powi(2) / 2.0
      damped = rig.damping * travel.powi(2) * 1000.0
      expect lathe.energy() + damped <= held + step_error + 1e-9
    }
  }
}

// ---- Cutting ----

test "a stroke takes one bite for each turn, and the return only rubs" {
  var lathe = mount(short_leg())
  down = lathe.run(500, 400.0, light_cut)

  // The stroke is 1031°, so 206 sectors pass the ten rings under the blade.
  expect cells_of(down) == 206 * 10 * 300
  expect lathe.shape()[5].radii[61] == 24_100 and lathe.shape()[14].radii[62] == 24_400
  expect down[100].activity == :cutting and down[100].resistance.is_near(43.8, 0.1)
  expect lathe.pose().pedal == 1.0 and lathe.pose().spring_pull == 95.0
  expect down[499].activity == :rubbing and down[499].resistance == 0.0

  up = lathe.run(600, 0.0, light_cut)
  expect cells_of(up) == 0 and up.all(report => report.activity == :rubbing)
  expect up[100].turn < 0 and up[100].resistance.is_near(5.4, 1e-6)
  expect lathe.pose().pedal == 0.0
}

test "shavings come in the order that the wood passes, even with several sectors to a step" {
  var lathe = mount(short_leg())
  _ = lathe.run(5, 10_000.0, lifted)
  start = lathe.pose().angle / 5_000_000
  reports = lathe.run(100, 10_000.0, Chisel { ..light_cut, distance: 24_800 })
  shavings = shavings_of(reports).filter(shaving => shaving.ring == 10)
  expect shavings.map(shaving => Int(shaving.sector)) == List.filled_by(72, at => (start + at) % 72)
}

test "a rough blank ends up round, at the distance where the chisel is held" {
  var rings = cylinder(20, 22_000)
  for edit ring in rings {
    for sector in 0..sectors { ring.radii[sector] += (sector % 12) * 250 }
  }

  var lathe = mount(rings)
  for _ in 0..8 {
    _ = lathe.run(400, 400.0, Chisel { ..light_cut, distance: 21_000 })
    _ = lathe.run(500, 0.0, lifted)
  }

  expect lathe.shape() == rings[..5] + cylinder(10, 21_000) + rings[15..]
}

test "the blank's hardness sets the resistance" {
  // A shaving of 1 mm², and the friction of the share of the pressure that it needs.
  hardness = each(6.0, 12.0, 30.0)
  var lathe = mount(short_leg(), timber: Timber { density: 850.0, hardness })
  report = lathe.step(400.0, Chisel { ..light_cut, distance: 24_900 })
  expect report.resistance.is_near((1.067 + 0.15) * hardness, 0.001)
}

test "a pointed blade is clear between two rings, and cuts at the middle of one" {
  blade = Blade { width: 2000, sweep: 3000 }
  pointed = Chisel { ..wide_cut, blade, distance: 24_500, pressure: 4.0 }
  var between = mount(long_leg()), over = mount(long_leg())
  expect spells(between.run(500, 400.0, pointed)) == [(:clear, 500)]
  expect cells_of(over.run(500, 400.0, Chisel { ..pointed, along: 200_500 })) == 36_000
  expect over.shape()[200].radii.all(radius => radius == 24_500)
}

// ---- Riding on a knot ----

test "a stroke that's too short to bring the knot to the tool only rubs" {
  var lathe = mount(knotted(long_leg(), 27_000))
  reports = lathe.run(50, 400.0, Chisel { ..wide_cut, distance: 24_000 })
  expect spells(reports) == [(:rubbing, 50)] and cells_of(reports) == 0
  expect degrees(lathe.pose().angle).is_near(121.0, 1.0)
}

test "short strokes cut one bite below a knot that they never reach, or gouge 2 mm deeper" {
  // The bites are 333 µm, and 1 mm at an angle where that's too deep.
  (angle, pressure, lowest) = each((15.0, 40.0, 24_867), (45.0, 60.0, 22_200))
  var lathe = mount(knotted(long_leg(), 25_200))
  for _ in 0..3 {
    _ = lathe.run(10, 4000.0, Chisel { ..wide_cut, angle, pressure })
    _ = lathe.run(500, 0.0, lifted)
  }

  radii = lathe.shape()[200].radii
  expect radii[40] == 25_200 and radii.min() == lowest
}

test "a curved blade rides on the wood that its edge meets first, and clears a knot at its corner" {
  var lathe = mount(knotted(long_leg(), 27_000, first: 190, width: 1))
  blade = Blade { width: 20_000, sweep: 3000 }
  reports = lathe.run(50, 400.0, Chisel { ..wide_cut, blade })
  expect spells(reports) == [(:cutting, 50)] and cells_of(reports) == 31_878
  expect lathe.shape()[200].radii.min() == 24_667 and lathe.shape()[190].radii[40] == 27_000
}

// ---- Gouges ----

test "a jab into spinning wood gouges it deeper than the chisel is held, and then stalls" {
  var lathe = mount(short_leg())
  _ = lathe.run(100, 400.0, lifted)
  reports = lathe.run(100, 400.0, Chisel { ..light_cut, distance: 24_000, pressure: 200.0 })
  expect reports[0].activity == :gouging and reports[99].activity == :stalled

  radii = lathe.shape()[10].radii
  expect radii.all(radius => radius == 22_000 or radius == 25_000)
  expect 2 <= radii.count(radius => radius == 22_000) <= 12
}

test "a jab is a gouge in just the steps that scar a sector" {
  var lathe = mount(long_leg())
  _ = lathe.run(100, 400.0, lifted)
  reports = lathe.run(100, 400.0, jab)
  expect spells(reports)
    == [(:gouging, 3), (:cutting, 2), (:gouging, 1), (:cutting, 1), (:stalled, 93)]
  for (step, sector) in [(0, 6), (1, 7), (2, 8), (5, 9)] {
    expect_scar(reports[step], sector, 21_750)
  }

  expect cells_of(reports) == 260_000
}

test "a sector comes off whole, however late the jab began" {
  var lathe = mount(long_leg())
  _ = lathe.run(8, 400.0, lifted)
  reports = lathe.run(50, 400.0, jab)
  expect spells(reports) == [(:gouging, 1), (:stalled, 49)]
  expect_scar(reports[0], 0, 21_750)
}

test "a knot is reported as gouged when it comes off, and not as it nears the tool" {
  var lathe = mount(knotted(long_leg(), 27_000))
  reports = lathe.run(100, 400.0, Chisel { ..jab, distance: 26_000, angle: 45.0 })
  expect spells(reports) == [(:rubbing, 70), (:cutting, 1), (:gouging, 1), (:clear, 28)]
  expect_scar(reports[71], 40, 24_000)
  expect cells_of(reports[71..72]) == 40_000 and cells_of(reports) == 40_000
}

// This is held 1 mm clear of the short leg, and 1 mm into a knot of 27 mm, which is too deep.
const knot_jab = Chisel { ..light_cut, distance: 26_000, pressure: 100.0 }

test "at any speed, a gouge in a knot spares the wood that the chisel is held clear of" {
  var lathe = mount(knotted(short_leg(), 27_000, first: 10, width: 1))
  reports = lathe.run(500, each(400.0, 1500.0, 10_000.0), knot_jab)
  expect shavings_of(reports).map(shaving => (shaving.sector, shaving.inner))
    == List.filled(10, (40, 24_000))
}

// ---- Stalls on the way down ----

test "a heavy cut stalls the lathe, until the foot pushes harder or the hand eases off" {
  heavy = Chisel { ..light_cut, blade: Blade { width: 18_000, sweep: 0 }, pressure: 85.0 }
  var lathe = mount(short_leg())
  for report in lathe.run(50, 400.0, heavy) {
    expect report.activity == :stalled and report.turn == 0 and report.shavings.is_empty()
    expect report.resistance.is_near(150.0, 1e-6)
  }

  (force, pressure) = each((700.0, 85.0), (400.0, 40.0))
  freed = lathe.run(50, force, Chisel { ..heavy, pressure })
  expect freed.all(report => report.activity == :cutting) and cells_of(freed) > 0
}

test "a shaving stalls the lathe alike, whichever part of a curved blade takes it" {
  // Only the collar at ring 10 is in reach, and its shaving needs 24.4 N of the cord.
  var rings = cylinder(30, 8000)
  for ring in [10, 29] { rings[ring].radii = [25_000; sectors] }

  blade = Blade { width: 20_000, sweep: 10_000 }
  chisel = Chisel { ..light_cut, blade, along: each(10_500, 5500, 1500), pressure: 60.0 }
  var lathe = mount(rings, cord_ring: 29)
  expect lathe.step(148.0, chisel).activity == :stalled
  expect lathe.step(150.0, chisel).activity == :cutting
}

test "a cut that stops the pedal partway down is a stall" {
  // The cut needs 122 N, and the cord's pull falls from 150 N to 105 N as the pole bends.
  heavy = Chisel { ..light_cut, blade: Blade { width: 20_000, sweep: 0 }, pressure: 50.0 }
  var lathe = mount(cylinder(40, 25_000), cord_ring: 39)
  reports = lathe.run(10_000, 400.0, heavy)
  expect lathe.pose().pedal.is_near(0.67, 0.01)
  expect reports[3500..].all(report => report.activity == :stalled)
  expect reports.all(report => report.activity is :cutting | :stalled)
}

test "a knot on the far side stalls the lathe before it arrives" {
  var lathe = mount(knotted(long_leg(), 27_000))
  chisel = Chisel { ..wide_cut, distance: 26_000, angle: 0.0, pressure: 200.0 }
  expect spells(lathe.run(500, 200.0, chisel)) == [(:stalled, 500)] and lathe.pose().pedal == 0.0
}

test "a jab from rest only stalls" {
  var lathe = mount(long_leg())
  reports = lathe.run(100, 400.0, jab)
  expect spells(reports) == [(:stalled, 100)] and cells_of(reports) == 0
}

test "a jab that stalls the lathe before it takes any wood isn't a gouge" {
  var lathe = mount(long_leg())
  _ = lathe.run(100, 200.0, lifted)
  reports = lathe.run(100, 200.0, jab)
  expect spells(reports) == [(:cutting, 2), (:stalled, 98)]
  expect cells_of(reports) == 0 and lathe.shape() == long_leg()
}

test "a jab that stalls just short of a sector's far side takes none of it" {
  var lathe = mount(long_leg())
  _ = lathe.run(7, 400.0, lifted)
  reports = lathe.run(50, 400.0, jab)
  expect spells(reports) == [(:cutting, 1), (:stalled, 49)]
  expect cells_of(reports) == 0 and lathe.shape() == long_leg()
}

test "ordinary shavings up to a knot that stalls the lathe aren't a gouge" {
  var lathe = mount(knotted(long_leg(), 26_000))
  reports = lathe.run(150, 400.0, Chisel { ..jab, distance: 24_800 })
  expect spells(reports) == [(:cutting, 128), (:stalled, 22)]

  var expected = knotted(long_leg(), 26_000)
  for ring in 190..210 {
    for sector in 0..40 { expected[ring].radii[sector] = 24_800 }
  }

  expect cells_of(reports) == 160_000 and lathe.shape() == expected
}

// ---- Stalls on the return ----

test "a bevel that stops the pedal partway up is a stall" {
  var lathe = mount(short_leg())
  _ = lathe.run(500, 400.0, lifted)
  reports = lathe.run(10_000, 0.0, Chisel { ..light_cut, angle: 0.0, pressure: 250.0 })
  expect lathe.pose().spring_pull.is_near(75.0, 0.1)
  expect reports[3500..].all(report => report.activity == :stalled)
}

test "a blade that's pressed into a cove stalls the return alike at any angle" {
  cove = Chisel { ..wide_cut, blade: Blade { width: 20_000, sweep: 10_000 }, tool: 1 }
  var lathe = mount(long_leg())
  for _ in 0..15 {
    _ = lathe.run(500, 400.0, Chisel { ..cove, distance: 15_000, tool: 0 })
    _ = lathe.run(1000, 0.0, lifted)
  }

  _ = lathe.run(500, 400.0, lifted)
  angle = each(0.0, 1.0, 15.0)
  reports = lathe.run(5000, 0.0, Chisel { ..cove, angle, pressure: 200.0 })
  expect degrees(turn_of(reports)).round() == -855.0
  expect reports[4999].activity == :stalled and lathe.pose().pedal.is_near(0.171, 0.0005)
  expect if angle == 0.0 { lathe.wear(1) == 0 } else { 25_640_000 <= lathe.wear(1) <= 25_645_000 }
}

test "a blade that rides on a knot stalls the return alike at any angle" {
  var lathe = mount(knotted(long_leg(), 26_000))
  _ = lathe.run(500, 400.0, lifted)
  reports =
    lathe.run(5000, 0.0, Chisel { ..wide_cut, angle: each(0.0, 15.0), pressure: 170.0, tool: 1 })
  expect reports[4999].activity == :stalled and lathe.pose().pedal.is_near(0.069, 0.0005)
}

test "on rough wood, any blade stalls the return by its drag at the highest wood touched" (
  seed: u32,
) {
  // The blade is over rings 1 to 7. Its curve and the wood go up in steps of 100 µm, so that it
  // often touches several rings at once.
  var rng = random.new(seed)
  var rings = cylinder(8, 20_000), spots = List<(Int, Int)>()
  rise = 100 * rng.below(5)
  for ring in 1..8 {
    setback = rise * (ring - 4) * (ring - 4)
    rings[ring].radii = [20_000 + setback - 100 * rng.below(4); sectors]
    rings[ring].radii[rng.below(sectors)] += 100 * rng.below(3)
    for radius in rings[ring].radii { spots.push((radius - setback, radius)) }
  }

  (_, highest) = spots.max() else panic("the blade is over the leg")
  leverage = F64(highest) / 20_000.0

  // The pole pulls with 95 N at first, and fades to 50 N.
  drag = 60.0 + 50.0 * rng.float()
  chisel = Chisel {
    blade: Blade { width: 7000, sweep: rise * 49 / 4 },
    along: 4500,
    distance: 0,
    angle: F64(rng.below(101) - 10),
    pressure: drag / leverage / 0.3,
  }

  var lathe = mount(rings)
  _ = lathe.run(100, 4000.0, lifted)
  reports = lathe.run(3500, 0.0, chisel)
  held_at = lathe.pose().spring_pull
  expect reports[3499].activity == :stalled and held_at.is_near(min(drag, 95.0), 0.1)
  expect reports.all(report => (report.resistance * leverage).is_near(min(drag, 95.0), 1e-6))
}

// ---- Snaps ----

test "a leg that's cut too thin snaps, and then nothing moves" {
  var lathe = mount(short_leg(), breaking_thickness: 49_000)
  reports = lathe.run(500, 400.0, light_cut)
  snap = reports.find_where(report => report.activity == :snapped) else panic("it should snap")
  expect reports[snap].shavings.last()
    == Shaving { ring: 5, sector: 36, inner: 24_400, outer: 24_700 }
  expect lathe.snapped_at() == 5 and reports[snap].resistance.is_near(43.8, 0.1)

  before = copy lathe
  expect lathe.step(each(0.0, 400.0), each(lifted, light_cut))
    == Report { activity: :snapped, turn: 0, resistance: 0.0, shavings: [], wear: 0 }
  expect lathe == before
}

test "a gouge that snaps the leg is reported as a snap" {
  var lathe = mount(long_leg(), breaking_thickness: 49_000)
  _ = lathe.run(100, 400.0, lifted)
  report = lathe.step(400.0, jab)
  expect report.activity == :snapped and lathe.snapped_at() == 190
  expect report.shavings == [Shaving { ring: 190, sector: 6, inner: 21_750, outer: 25_000 }]
}

test "a leg that snaps under the cord leaves the pedal where it was" {
  var lathe = mount(long_leg(), breaking_thickness: 49_000)
  _ = lathe.run(100, 400.0, lifted)
  jabbed = lathe.run(50, 400.0, Chisel { ..jab, along: 10_000 })
  expect lathe.pose().pedal.is_near(0.386, 0.0005)

  reports = jabbed + lathe.run(500, 0.0, lifted)
  expect spells(reports) == [(:snapped, 550)] and lathe.snapped_at() == 0
  expect lathe.pose().pedal.is_near(0.386, 0.0005)
  expect shavings_of(reports) == [Shaving { ring: 0, sector: 6, inner: 21_750, outer: 25_000 }]
}

test "a knot that hasn't reached the chisel can't snap the leg" {
  // The leg is thin across the sector before the knot, and thick enough to be gouged at the knot.
  var rings = knotted(short_leg(), 27_000, first: 10, width: 1)
  rings[10].radii[3] = 20_500
  var lathe = mount(rings, breaking_thickness: 45_000)
  _ = lathe.run(500, 400.0, knot_jab)
  expect lathe.snapped_at() is none and lathe.shape()[10].radii[40] == 24_000
}

test "a leg snaps as the other half of the next ring starts to come off" {
  narrow = Chisel { ..wide_cut, blade: Blade { width: 1000, sweep: 0 }, pressure: 60.0 }
  var lathe = mount(cylinder(400, 11_000))
  _ = lathe.run(78, 500.0, Chisel { ..narrow, along: 200_500 })
  expect lathe.shape()[200].radii[..36].all(radius => radius == 0) and lathe.snapped_at() is none

  reports = lathe.run(50, 500.0, Chisel { ..narrow, along: 201_500 })
  expect reports[0].activity != :snapped and lathe.snapped_at() == 201
  expect spells(reports[1..]) == [(:snapped, 49)]
  expect reports[1].shavings == [Shaving { ring: 201, sector: 36, inner: 0, outer: 11_000 }]
  expect reports[2..].all(report => report.turn == 0 and report.shavings.is_empty())
}

// Gouges the leg 200 mm along and then at another place, and returns the second jab's reports.
fn Lathe.jab_twice(edit self, along: i32) -> List<Report> {
  _ = @run(100, 400.0, lifted)
  _ = @run(100, 400.0, jab)
  _ = @run(80, 400.0, lifted)
  @run(100, 400.0, Chisel { ..jab, along })
}

test "two gouges side by side snap the leg at the shaving that leaves too little between them" {
  var lathe = mount(cylinder(400, 7500))
  reports = lathe.jab_twice(220_000)
  expect reports[0].activity == :snapped
  expect reports[0].shavings.last() == Shaving { ring: 210, sector: 34, inner: 4250, outer: 7500 }
}

fn snap_from_two_jabs(along: i32, breaking_thickness: Thickness) -> Size? {
  var lathe = mount(cylinder(400, 7500), breaking_thickness)
  _ = lathe.jab_twice(along)
  lathe.snapped_at()
}

test snap_from_two_jabs {
  220_000, 10_000 => 210
  180_000, 10_000 => 189
  219_000, 10_000 => 209
  221_000, 10_000 => none
  220_000, 8501   => 210
  220_000, 8500   => none
}

// ---- Dull edges ----

test "a blunt edge takes a quarter of the bite, against twice the drag" {
  var lathe = mount(long_leg(), wear: first_worn(blunt))
  reports = lathe.run(100, 400.0, wide_cut.with_tool(1))
  expect lathe.shape() == shaved_leg(50, 83)
  expect reports.all(report => report.resistance.is_near(54.5, 0.01))
}

test "a half-blunt edge takes five eighths of the bite" {
  var lathe = mount(long_leg(), wear: first_worn(499_999_999))
  _ = lathe.run(100, 400.0, wide_cut.with_tool(1))
  expect lathe.shape() == shaved_leg(30, 208) and lathe.wear(1) == 500_124_799
}

test "pressing a blunt edge to a keen one's bite stalls the lathe" {
  var lathe = mount(long_leg(), wear: first_worn(blunt))
  reports = lathe.run(500, 400.0, Chisel { ..wide_cut, pressure: 160.0, tool: 1 })
  expect spells(reports) == [(:stalled, 500)] and cells_of(reports) == 0
}

test "one tool's wear doesn't dull another" {
  var lathe = mount(long_leg(), wear: first_worn(blunt))
  _ = lathe.run(100, 400.0, wide_cut.with_tool(each(0, 2, 8)))
  expect lathe.shape()[200].radii[0] == 25_000 - 333
}

// ---- Wear and honing ----

test "tools start keen, unless their wear is given" {
  expect mount(long_leg()) == mount(long_leg(), wear: first_worn(0))
  expect mount(long_leg(), wear: first_worn(0)).wear(each(0..=8)) == 0
  expect mount(long_leg(), wear: first_worn(77)).wear(1) == 77
}

test "each cell costs the tool in hand a point, unless that's tool 0" {
  tool = each(0..=8)
  chisel = Chisel { ..wide_cut, distance: 24_500, tool }
  var lathe = mount(long_leg())
  reports = lathe.stroke(chisel, chisel)
  expect cells_of(reports) == 720_000 and lathe.shape() == shaved_leg(72, 500)
  expect wear_of(reports) == lathe.wear(tool)
  for other in 0..=8 {
    expect lathe.wear(other) == (if other == tool and tool > 0 { 720_000 } else { 0 })
  }
}

test "a gouge costs a hundred points a cell, and dulls the edge as it goes" {
  var lathe = mount(long_leg())
  _ = lathe.run(100, 400.0, lifted.with_tool(1))
  reports = lathe.run(100, 400.0, jab.with_tool(1))
  gouges = reports.filter(report => report.activity == :gouging)
  expect gouges.size == 4
  for at, radius in [21_750, 21_756, 21_762, 21_768] { expect_scar(gouges[at], 6 + at, radius) }
  expect cells_of(reports) == 259_280 and lathe.wear(1) == 25_928_000
}

test "a gouge that snaps the leg costs a point a cell, and the tool can still be honed" {
  var lathe = mount(long_leg(), breaking_thickness: 49_000, wear: first_worn(0))
  _ = lathe.run(100, 400.0, lifted.with_tool(1))
  reports = lathe.run(100, 400.0, jab.with_tool(1))
  expect reports[0].activity == :snapped and reports[0].wear == 3250
  expect wear_of(reports[1..]) == 0 and lathe.wear(1) == 3250

  lathe.hone(1, 1)
  expect lathe.wear(1) == 0 and lathe.snapped_at() == 190
}

// Whether a total is within 0.01% of another.
fn is_about(actual: Int, expected: Int) -> Bool { (actual - expected).abs() * 10_000 <= expected }

test "wood that turns back over the edge wears it, and takes nothing off" {
  var lathe = mount(long_leg())
  reports = lathe.stroke(lifted.with_tool(1), wide_cut.with_tool(1))
  back = reports.filter(report => report.turn < 0)
  expect turn_of(back) / 100_000 == -10_313
  expect back.all(report => report.resistance.is_near(12.0, 1e-6))
  expect cells_of(reports) == 0 and is_about(lathe.wear(1), 6_187_950)
  expect wear_of(reports) == lathe.wear(1)
}

test "a return is free on the bevel, with the chisel lifted, or with tool 0" {
  up = each(
    Chisel { ..wide_cut, angle: 0.0, tool: 1 },
    Chisel { ..wide_cut, angle: -10.0, tool: 1 },
    lifted.with_tool(1),
    wide_cut.with_tool(0),
  )
  var lathe = mount(long_leg())
  expect wear_of(lathe.stroke(lifted.with_tool(1), up)) == 0 and lathe.wear(1) == 0
}

test "eight strokes cost far more with the chisel left on, and take less wood" {
  var careful = mount(long_leg()), careless = mount(long_leg())
  var careful_cells = 0, careless_cells = 0
  for _ in 0..8 {
    careful_cells += cells_of(careful.stroke(wide_cut.with_tool(1), lifted.with_tool(1)))
    careless_cells += cells_of(careless.stroke(wide_cut.with_tool(1), wide_cut.with_tool(1)))
  }

  expect is_about(careful_cells, 8_066_340) and careful.wear(1) == careful_cells
  expect is_about(careless_cells, 7_942_860) and is_about(careless.wear(1), 54_429_850)
}

test "a stall costs nothing, on the way down or up" {
  var lathe = mount(long_leg())
  _ = lathe.run(500, 400.0, lifted.with_tool(1))
  _ = lathe.run(100, 0.0, lifted.with_tool(1))
  _ = lathe.run(200, 0.0, Chisel { ..wide_cut, pressure: 1000.0, tool: 0 })
  reports = lathe.run(100, each(0.0, 400.0), Chisel { ..wide_cut, pressure: 1000.0, tool: 1 })
  expect spells(reports) == [(:stalled, 100)] and lathe.wear(1) == 0
}

test "wear stops at blunt, and only what was added is reported" {
  var lathe = mount(long_leg(), wear: first_worn(999_999_000))
  reports = lathe.run(100, 400.0, wide_cut.with_tool(1))
  expect lathe.shape() == shaved_leg(50, 83) and lathe.wear(1) == blunt
  expect reports.all(report => report.resistance.is_near(54.5, 0.01))

  first = reports.find_where(report => not report.shavings.is_empty()) else panic("it should cut")
  expect reports[first].wear == 1000 and wear_of(reports) == 1000
  expect wear_of(lathe.run(500, 0.0, wide_cut.with_tool(1))) == 0
}

test "honing while the wood spins changes nothing else" {
  var lathe = mount(long_leg(), wear: first_worn(120_000_000))
  var spare = mount(long_leg(), wear: first_worn(20_000_000))
  _ = lathe.run(100, 400.0, lifted)
  _ = spare.run(100, 400.0, lifted)
  lathe.hone(1, 2)
  expect lathe == spare
}

// ---- The finish ----

// Returns the finish of the long leg, with a range of sectors cut under the wide blade.
fn band(first: Sector, end: Size, finish: Finish) -> List<RingFinish> {
  var rings = List.filled(400, RingFinish {})
  for ring in 190..210 {
    for sector in first..end { rings[ring].spots[sector] = finish }
  }

  rings
}

test "a keen edge leaves what it cuts clean, and the rest uncut" {
  chisel = Chisel { ..wide_cut, distance: each(24_500, 24_999), tool: each(0, 1) }
  var lathe = mount(long_leg())
  _ = lathe.stroke(chisel, chisel)
  expect lathe.finish() == band(0, 72, :clean)
}

test "wood that only turns back over the edge stays uncut" {
  var lathe = mount(long_leg())
  _ = lathe.stroke(lifted.with_tool(1), wide_cut.with_tool(1))
  expect lathe.finish().size == 400
  expect lathe.finish().all(ring => ring.spots.all(spot => spot == :uncut))
}

test "an edge tears from the first step that it begins half blunt" {
  (wear, first) = each((499_999_999, Finish.clean), (500_000_000, Finish.torn))
  var lathe = mount(long_leg(), wear: first_worn(wear))
  _ = lathe.run(100, 400.0, wide_cut.with_tool(1))

  var expected = band(0, 30, :torn)
  for ring in 190..210 { expected[ring].spots[0] = first }
  expect lathe.finish() == expected
}

test "a gouge tears the wood, even with tool 0" {
  var lathe = mount(long_leg())
  _ = lathe.run(100, 400.0, lifted.with_tool(1))
  _ = lathe.run(100, 400.0, jab.with_tool(each(0, 1)))
  expect lathe.finish() == band(6, 10, :torn)
}

test "a snap tears only the spots that were shaved" {
  var lathe = mount(long_leg(), breaking_thickness: 49_000, wear: first_worn(0))
  _ = lathe.run(100, 400.0, lifted.with_tool(1))
  _ = lathe.run(100, 400.0, jab.with_tool(each(0, 1)))

  var expected = List.filled(400, RingFinish {})
  expected[190].spots[6] = :torn
  expect lathe.finish() == expected
}

test "honing and a finishing cut clean up torn wood" {
  var lathe = mount(long_leg(), wear: first_worn(blunt))
  _ = lathe.stroke(Chisel { ..wide_cut, distance: 24_950, tool: 1 }, lifted.with_tool(1))
  expect lathe.finish() == band(0, 72, :torn)

  lathe.hone(1, 11)
  expect lathe.wear(1) == 450_000_000 and lathe.finish() == band(0, 72, :torn)

  _ = lathe.stroke(Chisel { ..wide_cut, distance: 24_900, tool: 1 }, lifted.with_tool(1))
  expect lathe.wear(1) == 450_072_000 and lathe.finish() == band(0, 72, :clean)

  lathe.hone(1, 10)
  expect lathe.wear(1) == 0
}

// ---- Previews ----

test "the preview is of the leg as it's been cut, with the caller's shrinkage and bark" {
  var lathe = mount(short_leg())
  _ = lathe.run(200, 400.0, Chisel { ..light_cut, distance: 24_800 })

  for bark_sector in 0..sectors {
    dry = lathe.dried(Drying { radial: 0.05, tangential: 0.1, bark_sector })
    quarters = [0, 18, 36, 54].map(offset => (bark_sector + offset) % sectors)
    expect quarters.map(sector => dry[0].radii[sector]) == [23_750, 22_500, 23_750, 22_500]
    expect quarters.map(sector => dry[10].radii[sector]) == [23_560, 22_320, 23_560, 22_320]
  }
}

test "readings preview a snapped leg, and leave the lathe as it was" {
  var lathe = mount(long_leg(), breaking_thickness: 49_000)
  _ = lathe.run(100, 400.0, lifted)
  report = lathe.step(400.0, jab)
  expect report.activity == :snapped and lathe.shape()[190].radii[6] == 21_750

  before = copy lathe
  dry = lathe.dried_between(Drying.ash(), Readings { turned: 60.0, later: 18.0 })
  expect dry[190].radii[6] == 21_193 and dry[189].radii[6] == 24_360
  expect lathe == before
}

// ---- Generated sessions ----

// The test's leg is six rings long, so this keeps the chisel on it or near it.
type Along = i32 where -2000 <= it <= 8000

data Move { pedal_force: Newtons, chisel: Chisel, along: Along, steps: u8 }

// Checks what the claims on `step` leave out, which is whatever depends on the forces.
fn expect_sound_steps(edit lathe: Lathe, steps: Size, pedal_force: Newtons, chisel: Chisel) {
  for _ in 0..steps {
    pedal = lathe.pose().pedal
    report = lathe.step(pedal_force, chisel)
    expect report.resistance.is_finite() and report.resistance >= 0.0
    expect 0.0 <= lathe.pose().pedal <= 1.0
    if report.activity is :stalled { expect report.turn == 0 }
    if report.activity is :gouging {
      expect report.shavings.any(shaving => shaving.outer - shaving.inner > chisel.safe_depth())
    }

    for shaving in report.shavings {
      expect lathe.pose().pedal > pedal
      if report.activity is :gouging | :snapped { continue }
      expect report.activity == :cutting and chisel.angle > 0.0 and chisel.pressure > 0.0
      expect F64(shaving.outer - shaving.inner) * (20.0 + chisel.angle) <= 30_000.001
    }
  }
}

test "any wood, rig, wear and controls give sound steps" (
  radius: leg.Radius,
  timber: Timber,
  rig: Rig,
  wear: [Wear; tool_count],
  moves: List<Move>,
) {
  var lathe = mount(cylinder(6, radius), 1000, 0, timber, rig, wear) catch _ {
    expect radius < 500
    return
  }

  for move in moves {
    expect_sound_steps(edit lathe, move.steps, move.pedal_force, Chisel {
      ..move.chisel,
      along: move.along,
    })
  }
}

test "on a rough blank, a clumsy learner never takes a deep shaving without a gouge" {
  var rng = random.new(each(0..20))
  var lathe = mount(rough_leg(edit rng, 3000))
  for _ in 0..20 {
    chisel = Chisel { ..light_cut, angle: 70.0 * rng.float() - 10.0, pressure: 100.0 * rng.float() }
    expect_sound_steps(edit lathe, 100, 900.0 * rng.float() * F64(rng.below(3) / 2), chisel)
  }
}

// A plain model of the tools and the finish, which knows only the controls and the reports.
data Ledger { wear: List<Int>, finish: List<RingFinish> }

// Returns the wear that the step should have reported.
fn Ledger.record(edit self, chisel: Chisel, report: Report) -> Int {
  dullness = F64(@wear[chisel.tool]) / 1e9
  is_torn = dullness >= 0.5 or report.activity is :gouging | :snapped
  var points = 0
  for shaving in report.shavings {
    @finish[shaving.ring].spots[shaving.sector] = if is_torn { :torn } else { :clean }
    points += (shaving.outer - shaving.inner) * (if report.activity is :gouging { 100 } else { 1 })
  }

  if report.turn < 0 and chisel.angle > 0.0 {
    cost = 500.0 * degrees(-report.turn) * report.resistance
    points += cost.round().to_int() else panic("it's finite")
  }

  added = if chisel.tool == 0 { 0 } else { min(points, 1_000_000_000 - @wear[chisel.tool]) }
  @wear[chisel.tool] += added
  added
}

test "with any tools, a clumsy learner's wear and finish are as a plain model says" {
  var rng = random.new(each(0..40))
  rings = rough_leg(edit rng, 1000)
  wear: [Wear; 8] = [0, 1, 250_000_000, 499_900_000, 500_000_000, 750_000_000, 999_900_000, blunt]
  var lathe = mount(rings, breaking_thickness: 20_000 + rng.below(20_000), wear: wear)
  var ledger = Ledger { wear: [0], finish: List.filled(20, RingFinish {}) }
  for points in wear { ledger.wear.push(points) }

  for _ in 0..30 {
    (tool, pedal_force) = (rng.below(9), 1500.0 * rng.float() * F64(rng.below(2)))
    (angle, pressure) = (70.0 * rng.float() - 10.0, 150.0 * rng.float())
    chisel = Chisel { ..light_cut, along: i32(rng.below(20_000)), angle, pressure, tool }
    for report in lathe.run(100, pedal_force, chisel) {
      expect report.wear == ledger.record(chisel, report)
    }

    if rng.below(4) == 0 {
      passes = rng.below(4)
      lathe.hone(tool, passes)
      ledger.wear[tool] = max(ledger.wear[tool] - 50_000_000 * passes, 0)
    }

    expect lathe.finish() == ledger.finish
    for other in 0..=8 { expect lathe.wear(other) == ledger.wear[other] }
  }
}
