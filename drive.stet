// The pedal, the cord and the springy pole.
//
// The cord runs from the pedal, around the leg, and up to the pole. It neither slips nor stretches,
// so all of them move as one, and everything here is measured along the cord, in SI units.

part proofs/drive

import ./timber { Inertia }

// How many steps make a second.
export const steps_per_second = 1000

const step_seconds = 1.0 / F64(steps_per_second)

// A pull that fades toward the chisel's drag would only slow the wood for ever. So the chisel stops
// a cord that's slower than this many meters a second, unless the pull is over `grip` times its
// drag.
const crawl = 0.001
const grip = 1.001

// A force of up to about a tonne's weight.
pub type Newtons = F64 where 0.0 <= it <= 10_000.0

// How a lathe is built. Within these ranges, a step is short enough to follow the spring.
pub data Rig {
  // How much cord the pedal pulls on its way to the ground, in meters.
  stroke: F64,
  // The share of the foot's force that reaches the cord.
  leverage: F64,
  // The pole's pull with the pedal up.
  spring_preload: Newtons,
  // How much harder the pole pulls as it bends, in newtons for each meter of cord.
  spring_rate: F64,
  // The mass of the pedal and the pole, as the cord feels it, in kilograms.
  moving_mass: F64,
  // What the cord and the centers lose to friction, in newtons for each meter per second.
  damping: F64,
}
  where 0.0 < stroke <= 10.0
    and 0.0 < leverage <= 10.0
    and 0.0 <= spring_rate <= 10_000.0
    and 0.1 <= moving_mass <= 1000.0
    and 0.0 <= damping <= 10_000.0

// Returns a lathe that turns a chair leg about three times in a stroke.
export fn Rig.typical() -> Rig {
  Rig {
    stroke: 0.45,
    leverage: 0.5,
    spring_preload: 50.0,
    spring_rate: 100.0,
    moving_mass: 2.0,
    damping: 50.0,
  }
}

// How much cord the pedal has pulled, and how fast. Both are positive toward the tool.
// A cord any faster would run out the longest stroke in one step, and be stopped.
pub data Cord { pulled: F64 = 0.0, speed: F64 = 0.0 }
  where 0.0 <= pulled <= 10.0 and -20_000.0 <= speed <= 20_000.0

// The leg as the cord feels it: its radius under the cord, and its moment of inertia.
// The radius is from half a millimeter to a meter, with room for rounding.
pub data Spindle { radius: F64, inertia: Inertia } where 0.000_499 <= radius <= 1.001

// The chisel's forces against wood that turns one way, in newtons. `cutting` is the edge's, and
// `rubbing` is the bevel's friction. Both act `arm` meters from the axis. With no force, any arm
// will do.
pub data Load { cutting: F64 = 0.0, rubbing: F64 = 0.0, arm: F64 = 1.0 }
  where 0.0 <= cutting <= 1e12 and 0.0 <= rubbing <= 10_000.0 and 9e-7 <= arm <= 1.0

// What the wood meets if it turns forward, toward the tool, and if it turns backward.
pub data Drag { forward: Load = Load {}, backward: Load = Load {} }

// More than the longest stroke gives around the thinnest leg.
const max_turn = 1 << 42

// How far the wood turns, in millionths of a degree. It's positive toward the tool.
pub type Turn = Int where -max_turn <= it <= max_turn

// What one step does. `resistance` is as much of the chisel's force as the wood really met, which
// in a stall is only what the cord can pull.
pub data Motion { cord: Cord, turn: Turn, resistance: F64, is_stalled: Bool }

pub fn Rig.spring_pull(self, cord: Cord) -> F64 { @spring_preload + @spring_rate * cord.pulled }

// Returns how far down the pedal is, from 0 to 1.
pub fn Rig.pedal(self, cord: Cord) -> F64 { cord.pulled / @stroke }

// Whether a turn of wood of this radius takes this much cord, to within 10 nanometers.
pub spec fn unwinds(turn: Turn, radius: F64, length: F64) -> Bool {
  (F64(turn) * 1.745_329_251_994_33e-8 * radius - length).abs() <= 1e-8
}

// Whether the foot is beating the pole, with room to go down and no return to stop first.
pub spec fn is_treading(rig: Rig, cord: Cord, pedal_force: Newtons) -> Bool {
  rig.net_pull(cord, pedal_force) > 0.000_001 and cord.pulled < rig.stroke and cord.speed >= 0.0
}

// Whether the pole is beating the foot, with room to go up and no stroke to stop first.
pub spec fn is_returning(rig: Rig, cord: Cord, pedal_force: Newtons) -> Bool {
  rig.net_pull(cord, pedal_force) < -0.000_001 and cord.pulled > 0.0 and cord.speed <= 0.0
}

// Whether a drag is as great as a pull, to one part in a thousand.
pub spec fn is_match_for(drag: Drag, spindle: Spindle, pull: F64) -> Bool {
  if pull > 0.0 {
    pull <= drag.forward.on_cord(spindle) * 1.001
  } else {
    0.0 < -pull <= drag.backward.on_cord(spindle) * 1.001
  }
}

// The energy of the spinning wood and the moving pedal and pole, in joules.
pub spec fn Rig.kinetic_energy(self, cord: Cord, spindle: Spindle) -> F64 {
  opaque

  energy_of(@mass(spindle), cord.speed)
}

spec fn energy_of(mass: F64, speed: F64) -> F64 { 0.5 * mass * (speed * speed) }

// Whether an energy is no more than another, but for rounding.
pub spec fn is_no_gain(after: F64, before: F64) -> Bool {
  opaque

  after <= before * 1.000_000_000_001 + 1e-12
}

pub fn Rig.motion(self, cord: Cord, pedal_force: Newtons, spindle: Spindle, drag: Drag) -> Motion {
  require cord.pulled <= @stroke

  claim result.cord.pulled <= @stroke

  // The wood turns with the cord, and by as much as the cord unwinds.
  claim if result.turn > 0 { result.cord.pulled - cord.pulled >= 1e-12 }
  claim if result.turn < 0 { cord.pulled - result.cord.pulled >= 1e-12 }
  claim unwinds(result.turn, spindle.radius, result.cord.pulled - cord.pulled)

  // Only the foot can start it forward.
  claim if result.turn > 0 {
    cord.speed > 0.0 or pedal_force * @leverage > @spring_pull(cord)
  }

  claim if result.is_stalled {
    result.turn == 0 and result.cord == Cord { pulled: cord.pulled }
  }

  // It stalls only if the drag is a match for the pull. If not, the foot or the pole moves it.
  claim if result.is_stalled { is_match_for(drag, spindle, @net_pull(cord, pedal_force)) }
  claim if is_treading(self, cord, pedal_force) {
    result.is_stalled or result.cord.speed > 0.0 or result.cord.pulled == @stroke
  }

  claim if is_returning(self, cord, pedal_force) {
    result.is_stalled or result.cord.speed < 0.0 or result.cord.pulled == 0.0
  }

  claim if is_treading(self, cord, pedal_force)
      and cord.speed == 0.0
      and @net_pull(cord, pedal_force) <= drag.forward.on_cord(spindle) {
    result.is_stalled
  }

  claim if is_returning(self, cord, pedal_force)
      and cord.speed == 0.0
      and -@net_pull(cord, pedal_force) <= drag.backward.on_cord(spindle) {
    result.is_stalled
  }

  claim if result.cord.speed != 0.0 {
    result.cord.pulled == cord.pulled + result.cord.speed * 0.001
  }

  mass = @mass(spindle)
  pull = @net_pull(cord, pedal_force)
  forward_drag = drag.forward.on_cord(spindle)
  backward_drag = drag.backward.on_cord(spindle)

  free_momentum = pulled_on(mass, cord, pull)
  momentum = resisted(free_momentum, forward_drag, backward_drag)
  proof unheld_pull_moves(pull, forward_drag, backward_drag, free_momentum)
  prove if is_treading(self, cord, pedal_force) { free_momentum > 0.0 }
  prove if is_returning(self, cord, pedal_force) { free_momentum < 0.0 }
  proof held_pull_stays(pull, forward_drag, backward_drag, free_momentum)
  speed = @damped_speed(momentum, mass)
  prove if speed > 0.0 { cord.speed > 0.0 or pull > 0.0 }
  prove if pull > 0.0 { pedal_force * @leverage > @spring_pull(cord) }

  is_forward = free_momentum > 0.0
  is_resting = if is_forward { cord.pulled == @stroke } else { cord.pulled == 0.0 }
  is_held = not is_resting and (can_hold(forward_drag, pull) or can_hold(backward_drag, -pull))
  is_stalled = is_held and speed.abs() < crawl
  moved = @advance(cord, if is_stalled { 0.0 } else { speed })
  prove if moved.pulled - cord.pulled >= 1e-12 { speed > 0.0 }
  met_drag = (free_momentum - momentum).abs() / step_seconds
  load = if is_forward { drag.forward } else { drag.backward }

  Motion {
    cord: moved,
    turn: spindle.turn(moved.pulled - cord.pulled),
    resistance: if is_resting { 0.0 } else { met_drag * spindle.radius / load.arm },
    is_stalled,
  }
}

// Returns the cord once the wood under it has been thinned from one spindle to another. Thinner
// wood spins faster for the same cord, so the cord slows until what's left has the energy it had.
pub fn Rig.slowed_cord(self, cord: Cord, from: Spindle, to: Spindle) -> Cord {
  proved require to.radius <= from.radius, to.inertia <= from.inertia

  spec energy = @kinetic_energy(result, to)

  claim identical(result.pulled, cord.pulled)
  claim if cord.speed >= 1e-10 { result.speed > 0.0 }
  claim is_no_gain(energy, @kinetic_energy(cord, from))
  claim is_no_gain(@kinetic_energy(cord, Spindle { ..from, inertia: to.inertia }), energy)

  // The shavings take their own energy with them.
  lightened = Spindle { ..from, inertia: to.inertia }
  proof thinner_feels_heavier(self, lightened, to)
  proof slowing_keeps_energy(cord.speed, @mass(lightened), @mass(to), @mass(from))
  Cord { ..cord, speed: slowed(cord.speed, @mass(lightened), @mass(to)) }
}

// Returns the speed at which a heavier mass has the energy that a lighter one has at this speed.
fn slowed(speed: F64, lighter: Mass, heavier: Mass) -> F64 {
  proved require -20_000.0 <= speed <= 20_000.0, lighter <= heavier

  claim -20_000.0 <= result <= 20_000.0
  claim if speed >= 1e-10 { result > 0.0 }

  prove 1e-14 <= (lighter / heavier).sqrt() <= 1.0
  speed * (lighter / heavier).sqrt()
}

// These ranges follow from those of the rig, the cord, the spindle and the drag.
type Mass = F64 where 0.1 <= it <= 1e24
type Force = F64 where -1e16 <= it <= 1e16
type Momentum = F64 where -1e29 <= it <= 1e29
type Speed = F64 where -1e31 <= it <= 1e31

fn Rig.mass(self, spindle: Spindle) -> Mass {
  claim never panics

  @moving_mass + spindle.inertia / spindle.radius.powi(2)
}

// Returns how much harder the foot pulls on the cord than the pole does.
pub fn Rig.net_pull(self, cord: Cord, pedal_force: Newtons) -> Force {
  claim never panics
  claim -200_000.0 <= result <= 200_000.0

  pedal_force * @leverage - @spring_pull(cord)
}

// Returns the pull that it takes to turn the wood against this load.
pub fn Load.on_cord(self, spindle: Spindle) -> Force {
  claim never panics
  claim result >= 0.0
  claim if @cutting == 0.0 { result == @rubbing * @arm / spindle.radius }

  // Adding the forces first would round differently, and change the last bits of a step's answers.
  (@cutting * @arm + @rubbing * @arm) / spindle.radius
}

fn can_hold(drag: Force, pull: Force) -> Bool { 0.0 < pull <= drag * grip }

// Returns the momentum after a step of this pull, with nothing to resist it.
fn pulled_on(mass: Mass, cord: Cord, pull: Force) -> Momentum {
  claim never panics
  claim if cord.speed >= 0.0 { result >= pull * step_seconds }
  claim if cord.speed <= 0.0 { result <= pull * step_seconds }

  mass * cord.speed + pull * step_seconds
}

// Drag and damping can stop the wood, but however large they are, they mustn't throw it back.
fn resisted(momentum: Momentum, forward_drag: Force, backward_drag: Force) -> Momentum {
  proved require forward_drag >= 0.0 and backward_drag >= 0.0

  claim if momentum > 0.0 { 0.0 <= result <= momentum } else { momentum <= result <= 0.0 }
  claim if forward_drag == 0.0 and backward_drag == 0.0 { result == momentum }

  if momentum > 0.0 {
    max(momentum - forward_drag * step_seconds, 0.0)
  } else {
    min(momentum + backward_drag * step_seconds, 0.0)
  }
}

fn Rig.damped_speed(self, momentum: Momentum, mass: Mass) -> Speed {
  claim never panics
  claim if momentum >= 1e-13 { result > 0.0 }
  claim if momentum == 0.0 { result == 0.0 }
  claim if momentum <= -1e-13 { result < 0.0 }

  momentum / (mass + @damping * step_seconds)
}

// Moves the cord for one step. The pedal stops dead at each end of its travel.
fn Rig.advance(self, cord: Cord, speed: Speed) -> Cord {
  claim result.pulled <= @stroke

  unstopped = cord.pulled + speed * step_seconds
  if unstopped < 0.0 { return Cord {} }
  if unstopped > @stroke { return Cord { pulled: @stroke } }
  Cord { pulled: unstopped, speed }
}

// Returns how far this much cord turns the wood.
fn Spindle.turn(self, length: F64) -> Turn {
  proved require -10.0 <= length <= 10.0

  claim if result > 0 { length >= 2e-12 }
  claim if result < 0 { length <= -2e-12 }
  claim unwinds(result, @radius, length)

  microdegrees(length / @radius)
}

fn microdegrees(radians: F64) -> Turn {
  // A step pulls at most one stroke of cord, around wood that has some thickness.
  proved require -21_000.0 <= radians <= 21_000.0

  (radians.to_degrees() * 1e6).round().to_int(-max_turn, max_turn) else never
}
