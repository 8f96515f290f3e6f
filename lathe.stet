// Simulates turning a chair leg on a pole lathe. The caller keeps the controls, the clock and the
// graphics, and calls `step` for each millisecond.

// A panic would cost the learner their leg.
must not panic

part step_rules, proofs/lathe

import ./chisel { Chisel, Cut, curve, intended_tip, is_under, lies_at, stands_above }
import ./drive {
  Cord, Drag, Motion, Newtons, Rig, Spindle, Turn, drag_only_slows, is_match_for, is_no_gain,
  is_returning, is_treading, lighter_has_less_energy, pedal_follows_cord, turning_takes_speed,
  turns_or_stalls, unwinds,
}
import ./drying { Drying, Readings, drier_shrinks_more, green_to_indoors, no_drier_is_unchanged }
import ./leg {
  BadBlank, Edge, Leg, Ring, Sector, Shaving, Thickness, cells_in, has_cell, holds_around,
  holds_throughout, nothing_grew, sectors, times_reported,
}
import ./surface { Finish, RingFinish, is_marked, mark }
import ./timber { Inertia, Timber }
import ./tools {
  Passes, Tool, Toolkit, Wear, blunt, cutting_cost, is_return_cost, return_cost, tool_count,
}

// A whole turn of the wood, in millionths of a degree.
export const full_turn = 360_000_000

const sector_turn = full_turn / sectors

// How far the wood has turned past the start of sector 0, in millionths of a degree.
pub type Angle = Int where 0 <= it < full_turn

// A rough piece of green wood, measured from the line between the lathe's centers.
pub data Blank {
  rings: [Ring],
  timber: Timber,
  breaking_thickness: Thickness,
  // The ring that the cord is wrapped around.
  cord_ring: Size,
}

// What happened in a step. If several of these did, it's the last of them.
pub type Activity =
  // The chisel isn't touching the wood at the middle of any ring.
  | clear
  // The chisel is touching the wood, but isn't cutting it.
  | rubbing
  // The wood is turning into a cut. There may be no shavings yet, and the cut may be too deep.
  | cutting
  // The cut was too deep, and the wood pulled the edge deeper still. The shavings show the scar.
  | gouging
  // The chisel is holding the wood still, against the pedal or the pole.
  | stalled
  // The leg has snapped, in this step or an earlier one.
  | snapped

pub data Report {
  activity: Activity,
  // How far the wood turned, in millionths of a degree. It's positive toward the tool.
  turn: Turn,
  // How hard the wood drags on the tool, in newtons.
  resistance: F64,
  shavings: List<Shaving>,
  // The points that the step added to the wear of the tool in hand.
  wear: Wear,
}

// Where the moving parts are.
pub data Pose {
  angle: Angle,
  // From 0 with the pedal up, to 1 with it on the ground.
  pedal: F64,
  // How hard the pole pulls on the cord, in newtons.
  spring_pull: F64,
}

// A lathe with a leg on it.
pub type Lathe {
  leg: Leg,
  surface: List<RingFinish>,
  timber: Timber,
  // The leg's moment of inertia, which is kept so that a step needn't read the whole grid.
  inertia: Inertia,
  rig: Rig,
  cord_ring: Size,
  cord: Cord = Cord {},
  angle: Angle = 0,
  tools: Toolkit = Toolkit.new([0; tool_count]),
}
  claim @cord_ring < @leg.rings.size
  claim @surface.size == @leg.rings.size
  claim @cord.pulled <= @rig.stroke
  // **No radius ever grows.**
  claim every method { nothing_grew(old @leg.rings, @leg.rings) }
  claim every method { @leg.breaking_thickness == old @leg.breaking_thickness }
  claim every method {
    identical((@rig, @timber, @cord_ring), old (@rig, @timber, @cord_ring))
  }
  // **A tool's wear falls only when it's honed.**
  claim every method except [hone] {
    every tool in 0..=tool_count { @wear(tool) >= (old self).wear(tool) }
  }
  claim every method except [step] { @finish() == (old self).finish() }

// Mounts a copy of the blank, at rest and with the pedal up. The tools are keen.
export fn Lathe.new(blank: Blank, rig: Rig) -> Lathe fails BadBlank {
  claim succeeds
    == (blank.cord_ring < blank.rings.size
      and holds_throughout(blank.rings, blank.breaking_thickness))
  claim if succeeds {
    result.shape() == blank.rings and result.leg.breaking_thickness == blank.breaking_thickness
  }

  claim if succeeds {
    identical((result.rig, result.timber, result.cord_ring), (rig, blank.timber, blank.cord_ring))
      and result.cord == Cord {}
      and result.pose().angle == 0
  }

  claim if succeeds {
    every tool in 0..=tool_count { result.wear(tool) == 0 }
  }

  claim if succeeds {
    every ring in result.finish() {
      every spot in ring.spots { spot is :uncut }
    }
  }

  leg = Leg.new(blank.rings, blank.breaking_thickness)
  if blank.cord_ring >= leg.rings.size { fail :cord_off_end }

  inertia = blank.timber.inertia(blank.rings)
  surface = List.filled(leg.rings.size, RingFinish {})
  Lathe { leg, surface, timber: blank.timber, inertia, rig, cord_ring: blank.cord_ring }
}

// Mounts a blank as `new` does, with the wear of tools 1 to 8 in that order.
export fn Lathe.with_wear(blank: Blank, rig: Rig, wear: [Wear; tool_count]) -> Lathe
    fails BadBlank {
  claim succeeds
    == (blank.cord_ring < blank.rings.size
      and holds_throughout(blank.rings, blank.breaking_thickness))
  claim if succeeds {
    identical(result, Lathe { ..Lathe.new(blank, rig), tools: result.tools })
  }

  claim if succeeds {
    every tool in 1..=tool_count { result.wear(tool) == wear[tool - 1] }
  }

  Lathe { ..Lathe.new(blank, rig), tools: Toolkit.new(wear) }
}

// Returns the leg as it is now. It's borrowed, and lasts until the next step.
export fn Lathe.shape(self) -> [Ring] { @leg.rings }

// Returns the finish of each ring of the shape. It's borrowed, and lasts until the next step.
export fn Lathe.finish(self) -> [RingFinish] { @surface }

// Returns the shape that the leg would have after drying from 30% moisture to 10%. The leg on the
// lathe stays green.
export fn Lathe.dried(self, drying: Drying) -> List<Ring> {
  claim nothing_grew(@shape(), result)
  claim result == @dried_between(drying, Readings { turned: 30.0, later: 10.0 })

  @dried_between(drying, green_to_indoors)
}

// Returns the shape that the leg would have at the later of two moisture readings. Wood that's no
// drier by then is shown as it is on the lathe.
export fn Lathe.dried_between(self, drying: Drying, readings: Readings) -> List<Ring> {
  claim nothing_grew(@shape(), result)

  // **Two equal readings show the leg as it is,** and so does wood that's wetter or still green.
  claim if readings.later >= readings.turned or readings.later >= 30.0 { result == @shape() } by {
    no_drier_is_unchanged(drying, @shape(), readings)
  }

  drying.apply(@leg.rings, readings)
}

// **A lower later reading never shows the leg thicker anywhere.**
pub proof fn drier_is_never_thicker(
  lathe: Lathe,
  drying: Drying,
  wetter: Readings,
  drier: Readings,
) {
  require drier.turned == wetter.turned, drier.later <= wetter.later

  claim nothing_grew(lathe.dried_between(drying, wetter), lathe.dried_between(drying, drier))

  drier_shrinks_more(drying, lathe.shape(), wetter, drier)
}

// Returns the ring where the leg snapped, if it has.
export fn Lathe.snapped_at(self) -> Size? {
  claim (result is none) == holds_throughout(@shape(), @leg.breaking_thickness)
  claim if result is some(at) { not holds_around(@shape(), at, @leg.breaking_thickness) }

  @leg.snapped_at
}

export fn Lathe.pose(self) -> Pose {
  claim 0.0 <= result.pedal <= 1.0

  Pose { angle: @angle, pedal: @rig.pedal(@cord), spring_pull: @rig.spring_pull(@cord) }
}

// Returns a tool's wear, in points from 0 to `blunt`.
export fn Lathe.wear(self, tool: Tool) -> Wear {
  claim if tool == 0 { result == 0 }

  @tools.wear(tool)
}

// Takes 50,000,000 points off a tool's wear for each pass, until it's keen. It takes no time.
export fn Lathe.hone(edit self, tool: Tool, passes: Passes) {
  claim @wear(tool) == max((old self).wear(tool) - 50_000_000 * passes, 0)
  claim every other in 0..=tool_count { other == tool or @wear(other) == (old self).wear(other) }
  claim identical(self, Lathe { ..old self, tools: @tools })

  @tools.hone(tool, passes)
}

// Stops if `hone` would reject these numbers, and otherwise does nothing. A `hone` that stops loses
// its lathe, so try this first.
export fn check_honing(_tool: Tool, _passes: Passes) {}

// Stops if `step` would reject these controls, and otherwise does nothing. A `step` that stops
// loses its lathe, so try this first on whatever comes from an input device.
export fn check_controls(_pedal_force: Newtons, _chisel: Chisel) {}

// Runs the lathe for one millisecond.
export fn Lathe.step(edit self, pedal_force: Newtons, chisel: Chisel) -> Report {
  spec step = Step { before: old self, pedal_force, chisel }

  // step_rules.stet spells out each of these.
  claim step.turns_with_pedal(self, result) by {
    pedal_follows_cord(@rig, old @cord, @cord)
    pedal_follows_cord(@rig, @cord, old @cord)
  }

  claim step.turns_with_cord(self, result)
  claim step.moves_as_planned(self, result)
  claim step.adds_no_energy(self, result) by { same_cord_is_no_gain(self) }

  claim step.cuts_only_passing_wood(self, result)
  claim step.reports_each_cell(self, result)
  claim step.snaps_when_too_thin(self, result)
  claim step.leaves_snapped_leg_alone(self, result)

  claim step.cuts_all_passing_wood(self, result)
  claim step.shavings_end_at_edge(result)
  claim step.keeps_its_distance(result)
  claim step.gouges_when_too_deep(result)

  claim step.activity_is_true(self, result)
  claim step.reports_when_clear(result)
  claim step.reports_each_cut(result)

  claim step.stalls_only_for_drag(result)
  claim step.stalls_from_rest(result)
  claim step.moves_unless_stalled(self, result)
  claim step.reports_each_stall(result)

  claim step.wears_tool_in_hand(self, result)
  claim step.marks_shaved_spots(self, result)

  if @leg.snapped_at is not none {
    return Report { activity: :snapped, turn: 0, resistance: 0.0, shavings: [], wear: 0 }
  }

  // The chisel can only slow the wood, so it meets no sector that a free turn wouldn't bring.
  spindle = @spindle()
  free = @rig.motion(@cord, pedal_force, spindle, Drag {})
  ahead = sectors_from(@angle, sectors_passed(@angle, free.turn) + 1)
  worn = @wear(chisel.tool)
  cut = chisel.plan(@leg.rings, @timber, worn, ahead) else {
    @follow(free)
    return Report { activity: :clear, turn: free.turn, resistance: 0.0, shavings: [], wear: 0 }
  }

  // The wood turns against the cut's drag, and the sectors that pass the tool come off.
  motion = @rig.motion(@cord, pedal_force, spindle, cut.drag)
  passed = sectors_from(@angle, sectors_passed(@angle, motion.turn))
  shavings = @shave(cut.edge, passed)
  @follow(motion)
  @slow_cord_if_cut(spindle, shavings)

  activity = @activity(cut, motion, passed)
  mark(edit @surface, shavings, finish_of(activity, worn))
  wear = wear_tool(edit @tools, chisel, activity, motion, shavings)

  proof drag_only_slows(@rig, old @cord, pedal_force, spindle, cut.drag)
  proof turns_or_stalls(@rig, old @cord, pedal_force, spindle, cut.drag)
  proof turning_takes_speed(@rig, old @cord, pedal_force, spindle, cut.drag)
  proof plan_covers_turn(step, motion.turn, free.turn)
  proof shavings_follow_edge(step, cut.edge, passed, @leg, shavings)
  Report { activity, turn: motion.turn, resistance: motion.resistance, shavings, wear }
}

fn Lathe.spindle(self) -> Spindle {
  proved require @leg.snapped_at is none

  Spindle { radius: @leg.rings[@cord_ring].mean_radius_meters(), inertia: @inertia }
}

fn Lathe.shave(edit self, edge: Edge, passed: [Sector]) -> List<Shaving> {
  require edge.first_ring + edge.radii.size <= @leg.rings.size

  spec wound = (old @leg.rings)[old @cord_ring]

  claim @inertia <= old @inertia
  claim @leg.rings[@cord_ring].mean_radius_meters() <= wound.mean_radius_meters() by {
    shaving_thins(wound, @leg.rings[@cord_ring])
  }

  shavings = @leg.shave(edge, passed)

  // When nearly all of the wood has gone, rounding can take off more than is left.
  @inertia = max(@inertia - @timber.inertia_lost(shavings), 0.0)
  shavings
}

fn Lathe.follow(edit self, motion: Motion) {
  proved require motion.cord.pulled <= @rig.stroke

  claim identical(@cord, motion.cord)
  claim @angle == (old @angle + motion.turn).floor_mod(full_turn)

  @cord = motion.cord
  @angle = (@angle + motion.turn).floor_mod(full_turn)
}

// Slows the cord if any of these shavings came from under it. `from` is the spindle before they
// came off.
fn Lathe.slow_cord_if_cut(edit self, from: Spindle, shavings: [Shaving]) {
  proved require @leg.rings[@cord_ring].mean_radius_meters() <= from.radius
  proved require @inertia <= from.inertia

  spec is_thinned = any shaving in shavings { shaving.ring == old @cord_ring }

  claim identical(@cord.pulled, old @cord.pulled)
  claim if old @cord.speed >= 1e-10 { @cord.speed > 0.0 }
  claim is_thinned or identical(@cord, old @cord)
  claim if @leg.snapped_at is none and (is_thinned or identical(@spindle().radius, from.radius)) {
    is_no_gain(@rig.kinetic_energy(@cord, @spindle()), @rig.kinetic_energy(old @cord, from))
  }

  claim if @leg.snapped_at is none and is_thinned {
    is_no_gain(
      @rig.kinetic_energy(old @cord, Spindle { ..from, inertia: @inertia }),
      @rig.kinetic_energy(@cord, @spindle()),
    )
  }

  if @leg.snapped_at is not none { return }
  proof lighter_has_less_energy(@rig, @cord, @spindle(), from)
  if shavings.any(shaving => shaving.ring == @cord_ring) {
    @cord = @rig.slowed_cord(@cord, from, @spindle())
  }
}

// Counts the sectors whose far sides a turn carries forward past the tool.
fn sectors_passed(angle: Angle, turn: Turn) -> Size {
  if turn <= 0 { 0 } else { (angle % sector_turn + turn) / sector_turn }
}

// Returns the sector at the tool and those that follow it, with none of them twice.
fn sectors_from(angle: Angle, count: Size) -> List<Sector> {
  claim every sector in 0..sectors {
    result.has(sector) == ((sector - angle / sector_turn).floor_mod(sectors) < count)
  }

  List.filled_by(min(count, sectors), offset => (angle / sector_turn + offset) % sectors)
}

fn Lathe.activity(self, cut: Cut, motion: Motion, passed: [Sector]) -> Activity {
  if @leg.snapped_at is not none { return :snapped }
  if motion.turn <= 0 {
    return if motion.is_stalled { :stalled } else { :rubbing }
  }

  if cut.gouges(passed) {
    :gouging
  } else if cut.drag.forward.cutting > 0.0 {
    :cutting
  } else {
    :rubbing
  }
}

// Wears the tool in hand by what a step did, and returns the points that were added.
fn wear_tool(
  edit tools: Toolkit,
  chisel: Chisel,
  activity: Activity,
  motion: Motion,
  shavings: [Shaving],
) -> Wear {
  proved require every shaving in shavings { shaving.inner < shaving.outer }

  spec worn = (old tools).wear(chisel.tool)

  claim tools.wear(chisel.tool) == worn + result
  claim every tool in 0..=tool_count {
    tool == chisel.tool or tools.wear(tool) == (old tools).wear(tool)
  }

  claim is_wear_for(result, chisel, worn, activity, motion.turn, motion.resistance, shavings)

  cost = if motion.turn < 0 and chisel.angle > 0.0 {
    return_cost(motion.turn, motion.resistance)
  } else {
    cutting_cost(shavings, activity is :gouging)
  }

  tools.wear_down(chisel.tool, cost)
}

fn finish_of(activity: Activity, wear: Wear) -> Finish {
  if 2 * wear >= blunt or activity is :gouging | :snapped { :torn } else { :clean }
}
