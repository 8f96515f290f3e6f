// Lemmas about rounding, for the claims on `Rig.motion` and `Lathe.step`.

part of drive

// The least cord that can turn the wood is enough to show in the pedal.
pub proof fn pedal_follows_cord(rig: Rig, higher: Cord, lower: Cord) {
  require higher.pulled <= rig.stroke, lower.pulled <= rig.stroke

  claim if lower.pulled - higher.pulled >= 1e-12 { rig.pedal(lower) > rig.pedal(higher) }
}

// The chisel never makes the wood turn further toward it than it would have by itself.
pub proof fn drag_only_slows(rig: Rig, cord: Cord, force: Newtons, spindle: Spindle, drag: Drag) {
  require cord.pulled <= rig.stroke

  claim rig.motion(cord, force, spindle, drag).turn
    <= max(rig.motion(cord, force, spindle, Drag {}).turn, 0)

  mass = rig.mass(spindle)
  momentum = pulled_on(mass, cord, rig.net_pull(cord, force))
  slow = resisted(momentum, drag.forward(spindle), drag.backward(spindle))
  fast = resisted(momentum, Drag {}.forward(spindle), Drag {}.backward(spindle))
  prove Drag {}.forward(spindle) == 0.0 and Drag {}.backward(spindle) == 0.0
  more_momentum_is_faster(rig, mass, slow, fast)
  faster_turns_further(
    rig,
    cord,
    spindle,
    rig.damped_speed(slow, mass),
    rig.damped_speed(fast, mass),
  )
}

spec fn turn_at(rig: Rig, cord: Cord, spindle: Spindle, speed: Speed) -> Int {
  spindle.turn(rig.advance(cord, speed).pulled - cord.pulled)
}

proof fn more_momentum_is_faster(rig: Rig, mass: Mass, less: Momentum, more: Momentum) {
  claim if less <= more { rig.damped_speed(less, mass) <= rig.damped_speed(more, mass) }
  claim if less <= 0.0 { rig.damped_speed(less, mass) <= 0.0 }
}

proof fn faster_turns_further(rig: Rig, cord: Cord, spindle: Spindle, slow: Speed, fast: Speed) {
  require cord.pulled <= rig.stroke

  claim if slow <= fast {
    turn_at(rig, cord, spindle, slow) <= turn_at(rig, cord, spindle, fast)
  }

  claim if slow <= 0.0 { turn_at(rig, cord, spindle, slow) <= 0 }

  near = rig.advance(cord, slow).pulled
  far = rig.advance(cord, fast).pulled
  prove if slow <= 0.0 { near <= cord.pulled }
  if slow <= fast {
    prove slow * step_seconds <= fast * step_seconds
    prove cord.pulled + slow * step_seconds <= cord.pulled + fast * step_seconds
    prove near <= far
    more_cord_turns_further(spindle, near - cord.pulled, far - cord.pulled)
  }
}

proof fn more_cord_turns_further(spindle: Spindle, less: F64, more: F64) {
  require -10.0 <= less <= more <= 10.0

  claim spindle.turn(less) <= spindle.turn(more)

  (near, far) = (less / spindle.radius, more / spindle.radius)
  prove -21_000.0 <= near <= far <= 21_000.0
  prove near.to_degrees() <= far.to_degrees()
  prove near.to_degrees() * 1e6 <= far.to_degrees() * 1e6
  prove (near.to_degrees() * 1e6).round() <= (far.to_degrees() * 1e6).round()
}

// A pull that the drag can't hold leaves more momentum than rounding could lose.
proof fn unheld_pull_moves(pull: Force, forward: Force, backward: Force, momentum: Momentum) {
  require -200_000.0 <= pull <= 200_000.0, forward >= 0.0, backward >= 0.0

  claim if pull > forward + 1e-6 and momentum >= pull * step_seconds {
    resisted(momentum, forward, backward) >= 1e-10
  } by {
    prove forward <= 200_000.0
  }

  claim if -pull > backward + 1e-6 and momentum <= pull * step_seconds {
    resisted(momentum, forward, backward) <= -1e-10
  } by {
    prove backward <= 200_000.0
    prove pull * step_seconds + backward * step_seconds <= -1e-10
    prove momentum + backward * step_seconds <= pull * step_seconds + backward * step_seconds
  }
}

proof fn held_pull_stays(pull: Force, forward: Force, backward: Force, momentum: Momentum) {
  require forward >= 0.0, backward >= 0.0

  claim if pull <= forward and 0.0 < momentum <= pull * step_seconds {
    resisted(momentum, forward, backward) == 0.0
  }
}
