// Lemmas about rounding, for the claims on `Rig.motion` and `Lathe.step`.

part of drive

// The least cord that can turn the wood is enough to show in the pedal.
pub proof fn pedal_follows_cord(rig: Rig, higher: Cord, lower: Cord) {
  require higher.pulled <= rig.stroke, lower.pulled <= rig.stroke

  claim if lower.pulled - higher.pulled >= 1e-12 { rig.pedal(lower) > rig.pedal(higher) }
}

// A cord that has turned the wood is too fast for `slowed_cord` to round it down to a stop.
pub proof fn turning_takes_speed(
  rig: Rig,
  cord: Cord,
  force: Newtons,
  spindle: Spindle,
  drag: Drag,
) {
  require cord.pulled <= rig.stroke

  spec motion = rig.motion(cord, force, spindle, drag)

  claim if motion.turn > 0 and motion.cord.speed != 0.0 { motion.cord.speed >= 1e-10 }

  moving_takes_speed(cord, motion.cord)
}

proof fn moving_takes_speed(from: Cord, to: Cord) {
  claim if to.pulled == from.pulled + to.speed * 0.001 and to.speed < 1e-10 {
    to.pulled - from.pulled < 1e-12
  }
}

// The chisel never makes the wood turn further toward it than it would have by itself.
pub proof fn drag_only_slows(rig: Rig, cord: Cord, force: Newtons, spindle: Spindle, drag: Drag) {
  require cord.pulled <= rig.stroke

  claim rig.motion(cord, force, spindle, drag).turn
    <= max(rig.motion(cord, force, spindle, Drag {}).turn, 0)

  mass = rig.mass(spindle)
  momentum = pulled_on(mass, cord, rig.net_pull(cord, force))
  slow = resisted(momentum, drag.forward.on_cord(spindle), drag.backward.on_cord(spindle))
  fast = resisted(momentum, Load {}.on_cord(spindle), Load {}.on_cord(spindle))
  prove Load {}.on_cord(spindle) == 0.0
  more_momentum_is_faster(rig, mass, slow, fast)
  faster_turns_further(
    rig,
    cord,
    spindle,
    rig.damped_speed(slow, mass),
    rig.damped_speed(fast, mass),
  )
}

// A chisel that doesn't stall the wood leaves it enough of its free turn to show.
pub proof fn turns_or_stalls(rig: Rig, cord: Cord, force: Newtons, spindle: Spindle, drag: Drag) {
  require cord.pulled <= rig.stroke

  spec free = rig.motion(cord, force, spindle, Drag {})
  spec dragged = rig.motion(cord, force, spindle, drag)

  claim if is_treading(rig, cord, force) and free.turn >= 1000 {
    dragged.turn > 0 or dragged.is_stalled
  }

  claim if is_returning(rig, cord, force) and free.turn <= -1000 {
    dragged.turn < 0 or dragged.is_stalled
  }

  mass = rig.mass(spindle)
  pull = rig.net_pull(cord, force)
  momentum = pulled_on(mass, cord, pull)
  left = resisted(momentum, drag.forward.on_cord(spindle), drag.backward.on_cord(spindle))
  slow = unstalled_speed(rig, cord, force, spindle, drag)
  fast = unstalled_speed(rig, cord, force, spindle, Drag {})
  prove Load {}.on_cord(spindle) == 0.0
  prove not free.is_stalled
  prove fast == rig.damped_speed(momentum, mass)
  turns_by_its_speed(rig, cord, force, spindle, Drag {})
  turns_by_its_speed(rig, cord, force, spindle, drag)
  unheld_pull_moves(pull, drag.forward.on_cord(spindle), drag.backward.on_cord(spindle), momentum)
  speed_keeps_its_share(rig, mass, left, momentum)
  prove if is_treading(rig, cord, force) and not dragged.is_stalled {
    slow >= crawl or slow * 1200.0 >= fast
  } by {
    prove momentum > 0.0 and slow >= 0.0
  }

  prove if is_returning(rig, cord, force) and not dragged.is_stalled {
    slow <= -crawl or slow * 1200.0 <= fast
  } by {
    prove momentum < 0.0 and slow <= 0.0
  }

  slower_still_turns(rig, cord, spindle, slow, fast)
}

spec fn unstalled_speed(
  rig: Rig,
  cord: Cord,
  force: Newtons,
  spindle: Spindle,
  drag: Drag,
) -> Speed {
  mass = rig.mass(spindle)
  momentum = pulled_on(mass, cord, rig.net_pull(cord, force))
  rig.damped_speed(
    resisted(momentum, drag.forward.on_cord(spindle), drag.backward.on_cord(spindle)),
    mass,
  )
}

proof fn turns_by_its_speed(rig: Rig, cord: Cord, force: Newtons, spindle: Spindle, drag: Drag) {
  require cord.pulled <= rig.stroke

  spec motion = rig.motion(cord, force, spindle, drag)

  claim motion.is_stalled
    or motion.turn == turn_at(rig, cord, spindle, unstalled_speed(rig, cord, force, spindle, drag))
}

proof fn speed_keeps_its_share(rig: Rig, mass: Mass, part: Momentum, whole: Momentum) {
  spec slow = rig.damped_speed(part, mass)
  spec fast = rig.damped_speed(whole, mass)

  claim if part >= 1e-13 and part * 1100.0 >= whole >= part { slow * 1200.0 >= fast }
  claim if part <= -1e-13 and part * 1100.0 <= whole <= part { slow * 1200.0 <= fast }

  prove 0.09 <= mass + rig.damping * step_seconds <= 2e24
}

proof fn slower_still_turns(rig: Rig, cord: Cord, spindle: Spindle, slow: Speed, fast: Speed) {
  require cord.pulled <= rig.stroke

  spec near = rig.advance(cord, slow).pulled - cord.pulled
  spec far = rig.advance(cord, fast).pulled - cord.pulled

  claim if turn_at(rig, cord, spindle, fast) >= 1000 and (slow >= crawl or slow * 1200.0 >= fast) {
    turn_at(rig, cord, spindle, slow) > 0
  } by {
    prove far >= 1.7e-5 * spindle.radius
    prove near >= 1e-8 * spindle.radius
  }

  claim if turn_at(rig, cord, spindle, fast) <= -1000
      and (slow <= -crawl or slow * 1200.0 <= fast) {
    turn_at(rig, cord, spindle, slow) < 0
  } by {
    prove far <= -1.7e-5 * spindle.radius
    prove fast <= -0.016 * spindle.radius
    prove slow <= -1.2e-5 * spindle.radius
    prove cord.pulled >= 1.6e-5 * spindle.radius
    prove slow < -20_000.0
      or cord.pulled + slow * step_seconds - cord.pulled <= -1e-8 * spindle.radius
    prove near <= -1e-8 * spindle.radius
  }

  cord_for_small_turns(spindle, near)
  cord_for_small_turns(spindle, far)
}

proof fn cord_for_small_turns(spindle: Spindle, length: F64) {
  require -10.0 <= length <= 10.0

  claim if length >= 1e-8 * spindle.radius { spindle.turn(length) > 0 }
  claim if length <= -1e-8 * spindle.radius { spindle.turn(length) < 0 }
  claim if spindle.turn(length) >= 1000 { length >= 1.7e-5 * spindle.radius }
  claim if spindle.turn(length) <= -1000 { length <= -1.7e-5 * spindle.radius }
}

spec fn turn_at(rig: Rig, cord: Cord, spindle: Spindle, speed: Speed) -> Int {
  spindle.turn(rig.advance(cord, speed).pulled - cord.pulled)
}

proof fn more_momentum_is_faster(rig: Rig, mass: Mass, less: Momentum, more: Momentum) {
  claim if less <= more { rig.damped_speed(less, mass) <= rig.damped_speed(more, mass) }
  claim if less <= 0.0 { rig.damped_speed(less, mass) <= 0.0 }
}

proof fn faster_turns_further(rig: Rig, cord: Cord, spindle: Spindle, slow: Speed, fast: Speed) {
  require cord.pulled <= rig.stroke

  claim if slow <= fast {
    turn_at(rig, cord, spindle, slow) <= turn_at(rig, cord, spindle, fast)
  }

  claim if slow <= 0.0 { turn_at(rig, cord, spindle, slow) <= 0 }

  near = rig.advance(cord, slow).pulled
  far = rig.advance(cord, fast).pulled
  prove if slow <= 0.0 { near <= cord.pulled }
  if slow <= fast {
    prove slow * step_seconds <= fast * step_seconds
    prove cord.pulled + slow * step_seconds <= cord.pulled + fast * step_seconds
    prove near <= far
    more_cord_turns_further(spindle, near - cord.pulled, far - cord.pulled)
  }
}

proof fn more_cord_turns_further(spindle: Spindle, less: F64, more: F64) {
  require -10.0 <= less <= more <= 10.0

  claim spindle.turn(less) <= spindle.turn(more)

  (near, far) = (less / spindle.radius, more / spindle.radius)
  prove -21_000.0 <= near <= far <= 21_000.0
  prove near.to_degrees() <= far.to_degrees()
  prove near.to_degrees() * 1e6 <= far.to_degrees() * 1e6
  prove (near.to_degrees() * 1e6).round() <= (far.to_degrees() * 1e6).round()
}

// A pull that the drag can't hold leaves more momentum than rounding could lose.
proof fn unheld_pull_moves(pull: Force, forward: Force, backward: Force, momentum: Momentum) {
  require -200_000.0 <= pull <= 200_000.0, forward >= 0.0, backward >= 0.0

  claim if pull > forward * grip and pull > 1e-6 and momentum >= pull * step_seconds {
    resisted(momentum, forward, backward) >= 1e-13
      and resisted(momentum, forward, backward) * 1100.0 >= momentum
  } by {
    prove forward <= 200_000.0
  }

  claim if -pull > backward * grip and pull < -1e-6 and momentum <= pull * step_seconds {
    resisted(momentum, forward, backward) <= -1e-13
      and resisted(momentum, forward, backward) * 1100.0 <= momentum
  } by {
    prove backward <= 200_000.0
  }
}

proof fn held_pull_stays(pull: Force, forward: Force, backward: Force, momentum: Momentum) {
  require forward >= 0.0, backward >= 0.0

  claim if pull <= forward and 0.0 < momentum <= pull * step_seconds {
    resisted(momentum, forward, backward) == 0.0
  }

  claim if -pull <= backward and pull * step_seconds <= momentum < 0.0 {
    resisted(momentum, forward, backward) == 0.0
  }
}

proof fn thinner_feels_heavier(rig: Rig, light: Spindle, heavy: Spindle) {
  require heavy.radius <= light.radius, light.inertia <= heavy.inertia

  claim rig.mass(light) <= rig.mass(heavy)

  prove 2e-7 <= heavy.radius.powi(2) <= light.radius.powi(2) <= 2.0
  prove light.inertia / light.radius.powi(2) <= heavy.inertia / light.radius.powi(2)
  prove heavy.inertia / light.radius.powi(2) <= heavy.inertia / heavy.radius.powi(2)
}

// `uncut` is the lighter mass with its shavings.
proof fn slowing_keeps_energy(speed: F64, lighter: Mass, heavier: Mass, uncut: Mass) {
  require -20_000.0 <= speed <= 20_000.0, lighter <= heavier, lighter <= uncut

  spec energy = energy_of(heavier, slowed(speed, lighter, heavier))

  claim is_no_gain(energy, energy_of(uncut, speed))
  claim is_no_gain(energy_of(lighter, speed), energy)
}

pub proof fn lighter_has_less_energy(rig: Rig, cord: Cord, light: Spindle, heavy: Spindle) {
  require light.inertia <= heavy.inertia

  claim if heavy.radius <= light.radius {
    is_no_gain(rig.kinetic_energy(cord, light), rig.kinetic_energy(cord, heavy))
  } by {
    thinner_feels_heavier(rig, light, heavy)
  }
}
