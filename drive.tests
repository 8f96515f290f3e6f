import random

const billet = Spindle { radius: 0.025, inertia: 0.0003 }

// Takes several steps, and returns the last one's motion with the turn of them all.
fn run(rig: Rig, from: Cord, steps: Int, force: Newtons, drag: Drag = Drag {}) -> Motion {
  var total = Motion { cord: from, turn: 0, resistance: 0.0, is_stalled: false }
  for _ in 0..steps {
    motion = rig.motion(total.cord, force, billet, drag)
    total = Motion { ..motion, turn: total.turn + motion.turn }
  }

  total
}

// Returns a load that acts at the billet's surface, so that the cord feels its forces as they are.
fn on_billet(cutting: F64 = 0.0, rubbing: F64 = 0.0) -> Load {
  Load { cutting, rubbing, arm: billet.radius }
}

test "the pedal winds the wood forward by a stroke of cord, and the pole winds it back" {
  down = run(Rig.typical(), Cord {}, 500, 400.0)
  up = run(Rig.typical(), down.cord, 500, 0.0)
  expect down.cord == Cord { pulled: 0.45 } and up.cord == Cord {}

  // 450 mm of cord around a radius of 25 mm is 18 radians.
  expect (F64(down.turn) / 1e6).is_near(1031.324, 0.001)
  expect (F64(up.turn) / 1e6).is_near(-1031.324, 0.001)
}

test "a light foot comes to rest where the pole balances it" {
  expect run(Rig.typical(), Cord {}, 10_000, 140.0).cord.pulled.is_near(0.2, 1e-6)
  expect run(Rig.typical(), Cord {}, 100, 99.0).turn == 0
}

test "with no damping it swings like a mass on a spring, and the wood adds to the mass" {
  rig = Rig { ..Rig.typical(), damping: 0.0 }
  steps = each(100, 250, 500, 900)
  expected = 0.2 * (1.0 - ((100.0 / 2.48).sqrt() * F64(steps) / 1000.0).cos())
  expect run(rig, Cord {}, steps, 140.0).cord.pulled.is_near(expected, 0.001)
}

test "a cut stalls the wood only if it needs more than the cord's pull" {
  // The cord pulls with 150 N.
  held = run(Rig.typical(), Cord {}, 100, 400.0, Drag { forward: on_billet(152.0) })
  moved = run(Rig.typical(), Cord {}, 100, 400.0, Drag { forward: on_billet(148.0) })
  expect held.is_stalled and held.turn == 0
  expect not moved.is_stalled and moved.turn > 0
  expect held.resistance.is_near(150.0, 1e-9) and moved.resistance.is_near(148.0, 1e-9)
}

test "wood that a cut holds by a hair is reported as stalled" {
  for force in 101..1000 {
    pull = F64(force) / 2.0 - 50.0
    drag = Drag { forward: Load { cutting: pull / 40.0, arm: 1.0 } }
    motion = run(Rig.typical(), Cord {}, 1, F64(force), drag)
    expect motion.is_stalled == (motion.cord.speed == 0.0)
  }
}

test "spinning wood runs a little way into a cut that stalls it" {
  drag = Drag { forward: on_billet(800.0) }
  motion = run(Rig.typical(), Cord { pulled: 0.1, speed: 2.0 }, 100, 400.0, drag)
  expect motion.is_stalled and 0.103 < motion.cord.pulled < 0.11
}

test "the backward load holds a return, and the forward one doesn't" {
  bottom = Cord { pulled: 0.45 }
  free = run(Rig.typical(), bottom, 100, 0.0)
  expect run(Rig.typical(), bottom, 100, 0.0, Drag { forward: on_billet(3960.0, 3960.0) }) == free

  light = run(Rig.typical(), bottom, 100, 0.0, Drag { backward: on_billet(rubbing: 40.0) })
  heavy = run(Rig.typical(), bottom, 100, 0.0, Drag { backward: on_billet(rubbing: 120.0) })
  expect free.turn < light.turn < 0 and heavy.is_stalled
}

test "resting at either end of the pedal's travel isn't a stall" {
  drag = Drag { forward: on_billet(3960.0, 3960.0), backward: on_billet(rubbing: 3960.0) }
  expect not run(Rig.typical(), Cord {}, 10, 0.0, drag).is_stalled
  expect not run(Rig.typical(), Cord { pulled: 0.45 }, 10, 400.0, drag).is_stalled
}

test "on any rig, the wood turns the way that the pedal moves" (rig: Rig, forces: List<Newtons>) {
  var cord = Cord {}
  for force in forces {
    motion = run(rig, cord, 20, force)
    expect 0.0 <= motion.cord.pulled <= rig.stroke
    expect ((F64(motion.turn) / 1e6).to_radians() * 0.025).is_near(
      motion.cord.pulled - cord.pulled,
      1e-8,
    )
    cord = motion.cord
  }
}

// A plain model of the drive. It's in torques and radians, where the library works along the cord.
data Flywheel { angle: F64 = 0.0, spin: F64 = 0.0, resistance: F64 = 0.0 }

fn Flywheel.step(edit self, rig: Rig, force: Newtons, spindle: Spindle, drag: Drag) {
  radius = spindle.radius
  inertia = spindle.inertia + rig.moving_mass * radius * radius
  torque = (force * rig.leverage - rig.spring_preload - rig.spring_rate * @angle * radius) * radius
  forward = (drag.forward.cutting + drag.forward.rubbing) * drag.forward.arm
  backward = (drag.backward.cutting + drag.backward.rubbing) * drag.backward.arm

  // The tool gives the torque that would stop the wood in this step, if it can.
  stopping_torque = torque + inertia * @spin * 1000.0
  resisting = stopping_torque.clamp(-backward, forward)
  @spin = (stopping_torque - resisting) / (inertia * 1000.0 + rig.damping * radius * radius)

  end = rig.stroke / radius
  is_at_end = @angle == (if stopping_torque > 0.0 { end } else { 0.0 })
  arm = if resisting > 0.0 { drag.forward.arm } else { drag.backward.arm }
  @resistance = if is_at_end { 0.0 } else { resisting.abs() / arm }

  // Wood that's down to a crawl sticks, unless the torque clearly beats the tool's.
  is_matched = -backward <= torque / 1.001 <= forward
  if is_matched and not is_at_end and (@spin * radius).abs() < 0.001 { @spin = 0.0 }

  @angle += @spin / 1000.0
  if @angle < 0.0 or @angle > end { @spin = 0.0 }
  @angle = @angle.clamp(0.0, end)
}

// Returns a load whose torques are up to this much for cutting, and up to 3 for rubbing.
fn random_load(edit rng: random.Rng, most_cutting: F64) -> Load {
  arm = 0.005 + 0.1 * rng.float()
  Load { cutting: most_cutting * rng.float() / arm, rubbing: 3.0 * rng.float() / arm, arm }
}

test "other rigs and legs move as a plain model does" (seed: u32) {
  var rng = random.new(seed)
  rig = Rig {
    stroke: 0.05 + 0.5 * rng.float(),
    leverage: 0.2 + 2.0 * rng.float(),
    spring_preload: 200.0 * rng.float(),
    spring_rate: 1000.0 * rng.float(),
    moving_mass: 0.1 + 5.0 * rng.float(),
    damping: 200.0 * rng.float(),
  }

  spindle = Spindle { radius: 0.005 + 0.1 * rng.float(), inertia: 0.002 * rng.float() }
  var cord = Cord {}, model = Flywheel {}
  for stroke in 0..6 {
    force = if stroke % 2 == 0 { 1000.0 * rng.float() } else { 0.0 }
    drag = Drag { forward: random_load(edit rng, 10.0), backward: random_load(edit rng, 0.0) }

    for _ in 0..200 {
      motion = rig.motion(cord, force, spindle, drag)
      model.step(rig, force, spindle, drag)
      cord = motion.cord
      expect cord.pulled.is_near(model.angle * spindle.radius, 1e-9)
      expect motion.resistance.is_near(model.resistance, 1e-6)
    }
  }
}
