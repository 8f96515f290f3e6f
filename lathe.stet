// Simulates turning a chair leg on a pole lathe. The caller keeps the controls, the clock and the
// graphics, and calls `step` for each millisecond.

// A panic would cost the learner their leg.
must not panic

part proofs/lathe

import ./chisel { Chisel, Cut, actual_tip, curve, intended_tip, is_under, lies_at, stands_above }
import ./drive {
  Cord, Drag, Motion, Newtons, Rig, Spindle, Turn, drag_only_slows, is_match_for, is_no_gain,
  is_returning, is_treading, lighter_has_less_energy, pedal_follows_cord, turning_takes_speed,
  turns_or_stalls, unwinds,
}
import ./drying { Drying, Readings, drier_shrinks_more, green_to_indoors, no_drier_is_unchanged }
import ./leg {
  BadBlank, Edge, Leg, Ring, Sector, Shaving, Thickness, cells_in, has_cell, holds_around,
  holds_throughout, nothing_grew, sectors, times_reported,
}
import ./surface { Finish, RingFinish, is_marked, mark }
import ./timber { Inertia, Timber }
import ./tools {
  Passes, Tool, Toolkit, Wear, blunt, cutting_cost, is_return_cost, return_cost, tool_count,
}

// A whole turn of the wood, in millionths of a degree.
export const full_turn = 360_000_000

const sector_turn = full_turn / sectors

// How far the wood has turned past the start of sector 0, in millionths of a degree.
pub type Angle = Int where 0 <= it < full_turn

// A rough piece of green wood, measured from the line between the lathe's centers.
pub data Blank {
  rings: [Ring],
  timber: Timber,
  breaking_thickness: Thickness,
  // The ring that the cord is wrapped around.
  cord_ring: Size,
}

// What happened in a step. If several of these did, it's the last of them.
pub type Activity =
  // The chisel isn't touching the wood at the middle of any ring.
  | clear
  // The chisel is touching the wood, but isn't cutting it.
  | rubbing
  // The wood is turning into a cut. There may be no shavings yet, and the cut may be too deep.
  | cutting
  // The cut was too deep, and the wood pulled the edge deeper still. The shavings show the scar.
  | gouging
  // The chisel is holding the wood still, against the pedal or the pole.
  | stalled
  // The leg has snapped, in this step or an earlier one.
  | snapped

pub data Report {
  activity: Activity,
  // How far the wood turned, in millionths of a degree. It's positive toward the tool.
  turn: Turn,
  // How hard the wood drags on the tool, in newtons.
  resistance: F64,
  shavings: List<Shaving>,
  // The points that the step added to the wear of the tool in hand.
  wear: Wear = 0,
}

// Where the moving parts are.
pub data Pose {
  angle: Angle,
  // From 0 with the pedal up, to 1 with it on the ground.
  pedal: F64,
  // How hard the pole pulls on the cord, in newtons.
  spring_pull: F64,
}

// A lathe with a leg on it.
pub type Lathe {
  leg: Leg,
  surface: List<RingFinish>,
  timber: Timber,
  // The leg's moment of inertia, which is kept so that a step needn't read the whole grid.
  inertia: Inertia,
  rig: Rig,
  cord_ring: Size,
  cord: Cord = Cord {},
  angle: Angle = 0,
  tools: Toolkit = Toolkit.new([0; tool_count]),
}
  claim @cord_ring < @leg.rings.size
  claim @surface.size == @leg.rings.size
  claim @cord.pulled <= @rig.stroke
  // **No radius ever grows.**
  claim every method { nothing_grew(old @leg.rings, @leg.rings) }
  claim every method { @leg.breaking_thickness == old @leg.breaking_thickness }
  claim every method {
    identical((@rig, @timber, @cord_ring), old (@rig, @timber, @cord_ring))
  }
  // **A tool's wear falls only when it's honed.**
  claim every method except [hone] {
    every tool in 0..=tool_count { @wear(tool) >= (old self).wear(tool) }
  }
  claim every method except [step] { @finish() == (old self).finish() }

// Mounts a copy of the blank, at rest and with the pedal up. The tools are keen.
export fn Lathe.new(blank: Blank, rig: Rig) -> Lathe fails BadBlank {
  claim succeeds
    == (blank.cord_ring < blank.rings.size
      and holds_throughout(blank.rings, blank.breaking_thickness))
  claim if succeeds {
    result.shape() == blank.rings and result.leg.breaking_thickness == blank.breaking_thickness
  }

  claim if succeeds {
    identical((result.rig, result.timber, result.cord_ring), (rig, blank.timber, blank.cord_ring))
      and result.cord == Cord {}
      and result.pose().angle == 0
  }

  claim if succeeds {
    every tool in 0..=tool_count { result.wear(tool) == 0 }
  }

  claim if succeeds {
    every ring in result.finish() {
      every spot in ring.spots { spot is :uncut }
    }
  }

  leg = Leg.new(blank.rings, blank.breaking_thickness)
  if blank.cord_ring >= leg.rings.size { fail :cord_off_end }

  inertia = blank.timber.inertia(blank.rings)
  surface = List.filled(leg.rings.size, RingFinish {})
  Lathe { leg, surface, timber: blank.timber, inertia, rig, cord_ring: blank.cord_ring }
}

// Mounts a blank as `new` does, with the wear of tools 1 to 8 in that order.
export fn Lathe.with_wear(blank: Blank, rig: Rig, wear: [Wear; tool_count]) -> Lathe
    fails BadBlank {
  claim succeeds
    == (blank.cord_ring < blank.rings.size
      and holds_throughout(blank.rings, blank.breaking_thickness))
  claim if succeeds {
    identical(result, Lathe { ..Lathe.new(blank, rig), tools: result.tools })
  }

  claim if succeeds {
    every tool in 1..=tool_count { result.wear(tool) == wear[tool - 1] }
  }

  Lathe { ..Lathe.new(blank, rig), tools: Toolkit.new(wear) }
}

// Returns the leg as it is now. It's borrowed, and lasts until the next step.
export fn Lathe.shape(self) -> [Ring] { @leg.rings }

// Returns the finish of each ring of the shape. It's borrowed, and lasts until the next step.
export fn Lathe.finish(self) -> [RingFinish] { @surface }

// Returns the shape that the leg would have after drying from 30% moisture to 10%. The leg on the
// lathe stays green.
export fn Lathe.dried(self, drying: Drying) -> List<Ring> {
  claim nothing_grew(@shape(), result)
  claim result == @dried_between(drying, Readings { turned: 30.0, later: 10.0 })

  @dried_between(drying, green_to_indoors)
}

// Returns the shape that the leg would have at the later of two moisture readings. Wood that's no
// drier by then is shown as it is on the lathe.
export fn Lathe.dried_between(self, drying: Drying, readings: Readings) -> List<Ring> {
  claim nothing_grew(@shape(), result)

  // **Two equal readings show the leg as it is,** and so does wood that's wetter or still green.
  claim if readings.later >= readings.turned or readings.later >= 30.0 { result == @shape() } by {
    no_drier_is_unchanged(drying, @shape(), readings)
  }

  drying.apply(@leg.rings, readings)
}

// **A lower later reading never shows the leg thicker anywhere.**
pub proof fn drier_is_never_thicker(
  lathe: Lathe,
  drying: Drying,
  wetter: Readings,
  drier: Readings,
) {
  require drier.turned == wetter.turned, drier.later <= wetter.later

  claim nothing_grew(lathe.dried_between(drying, wetter), lathe.dried_between(drying, drier))

  drier_shrinks_more(drying, lathe.shape(), wetter, drier)
}

// Returns the ring where the leg snapped, if it has.
export fn Lathe.snapped_at(self) -> Size? {
  claim (result is none) == holds_throughout(@shape(), @leg.breaking_thickness)
  claim if result is some(at) { not holds_around(@shape(), at, @leg.breaking_thickness) }

  @leg.snapped_at
}

export fn Lathe.pose(self) -> Pose {
  claim 0.0 <= result.pedal <= 1.0

  Pose { angle: @angle, pedal: @rig.pedal(@cord), spring_pull: @rig.spring_pull(@cord) }
}

// Returns a tool's wear, in points from 0 to `blunt`.
export fn Lathe.wear(self, tool: Tool) -> Wear {
  claim if tool == 0 { result == 0 }

  @tools.wear(tool)
}

// Takes 50,000,000 points off a tool's wear for each pass, until it's keen. It takes no time.
export fn Lathe.hone(edit self, tool: Tool, passes: Passes) {
  claim @wear(tool) == max((old self).wear(tool) - 50_000_000 * passes, 0)
  claim every other in 0..=tool_count { other == tool or @wear(other) == (old self).wear(other) }
  claim identical(self, Lathe { ..old self, tools: @tools })

  @tools.hone(tool, passes)
}

// Stops if `hone` would reject these numbers, and otherwise does nothing. A `hone` that stops loses
// its lathe, so try this first.
export fn check_honing(_tool: Tool, _passes: Passes) {}

// Stops if `step` would reject these controls, and otherwise does nothing. A `step` that stops
// loses its lathe, so try this first on whatever comes from an input device.
export fn check_controls(_pedal_force: Newtons, _chisel: Chisel) {}

// Whether a turn from this angle carries the far side of a sector forward past the tool.
spec fn passes_tool(sector: Int, angle: Int, turn: Int) -> Bool {
  far_side = (sector + 1) * 5_000_000
  angle < far_side <= angle + turn or far_side + 360_000_000 <= angle + turn
}

// Whether any part of a sector is at the tool during a turn from this angle.
spec fn meets_tool(sector: Int, angle: Int, turn: Int) -> Bool {
  passes_tool(sector, angle, max(turn, 0) + 5_000_000)
}

// Whether a turn brings the tool any wood that stands above its edge, with its tip at a distance.
spec fn meets_wood(chisel: Chisel, rings: [Ring], angle: Int, turn: Int, tip: Int) -> Bool {
  opaque

  any sector in 0..sectors {
    meets_tool(sector, angle, turn) and stands_above(chisel, rings, sector, tip)
  }
}

spec fn Lathe.free_turn(self, pedal_force: Newtons) -> Turn {
  if @leg.snapped_at is not none { return 0 }
  @rig.motion(@cord, pedal_force, @spindle(), Drag {}).turn
}

spec fn Lathe.planned_cut(self, pedal_force: Newtons, chisel: Chisel) -> Cut? {
  ahead = sectors_from(@angle, sectors_passed(@angle, @free_turn(pedal_force)) + 1)
  chisel.plan(@leg.rings, @timber, @wear(chisel.tool), ahead)
}

// How the lathe moves against the planned cut. A snapped leg doesn't.
spec fn Lathe.planned_motion(self, pedal_force: Newtons, chisel: Chisel) -> Motion? {
  if @leg.snapped_at is not none { return none }
  drag = @planned_cut(pedal_force, chisel)?.drag else Drag {}
  @rig.motion(@cord, pedal_force, @spindle(), drag)
}

// Whether these points are what a step adds to a tool that began it so worn. Only shavings cost
// anything, and wood that turns back over the edge.
spec fn is_wear_for(
  points: Int,
  chisel: Chisel,
  worn: Wear,
  activity: Activity,
  turn: Turn,
  resistance: F64,
  shavings: [Shaving],
) -> Bool {
  opaque

  room = if chisel.tool == 0 { 0 } else { 1_000_000_000 - worn }
  if turn < 0 and chisel.angle > 0.0 {
    is_return_cost(points, turn, resistance, room)
  } else {
    points == min(cells_in(shavings) * (if activity is :gouging { 100 } else { 1 }), room)
  }
}

// Runs the lathe for one millisecond.
export fn Lathe.step(edit self, pedal_force: Newtons, chisel: Chisel) -> Report {
  spec before = (old self).pose()

  // **The wood turns toward the tool as the pedal goes down,** and the pose shows both.
  claim @pose().angle == (before.angle + result.turn).floor_mod(full_turn)
  claim if result.turn > 0 { @pose().pedal > before.pedal } by {
    pedal_follows_cord(@rig, old @cord, @cord)
  }

  claim if result.turn < 0 { @pose().pedal < before.pedal } by {
    pedal_follows_cord(@rig, @cord, old @cord)
  }

  claim if old @leg.snapped_at is none {
    unwinds(
      result.turn,
      (old @leg.rings)[@cord_ring].mean_radius_meters(),
      @cord.pulled - old @cord.pulled,
    )
  }

  claim if result.turn > 0 {
    old @cord.speed > 0.0 or pedal_force * @rig.leverage > before.spring_pull
  }

  // **Wood is cut only while it turns toward the tool.**
  claim if result.turn <= 0 { @leg.rings == old @leg.rings }
  claim every shaving in result.shavings { passes_tool(shaving.sector, before.angle, result.turn) }

  // **The cells removed match the shavings.** Each one is reported once, and no other cell is.
  claim every ring: Int, sector: Int, height: Int {
    times_reported(result.shavings, ring, sector, height) == Int(
      has_cell(old @leg.rings, ring, sector, height)
        and not has_cell(@leg.rings, ring, sector, height)
    )
  }

  claim every shaving in result.shavings { shaving.inner < shaving.outer }

  // **A leg snaps exactly when a ring or a joint is too thin,** and can't be turned further.
  claim (result.activity is not :snapped) == holds_throughout(@leg.rings, @leg.breaking_thickness)
  claim if old @leg.snapped_at is none and @snapped_at() is some(at) {
    result.shavings.last() is some(last) and last.ring == at
  }

  claim if old @leg.snapped_at is not none { identical(self, old self) and result.turn == 0 }

  // **The activity is true.**
  claim if result.activity is :clear | :rubbing | :stalled { result.shavings.is_empty() }
  claim if result.activity is :cutting | :gouging { result.turn > 0 }
  claim if result.activity is :stalled {
    result.turn == 0 and @cord == Cord { pulled: old @cord.pulled }
  }

  claim if old @leg.snapped_at is none {
    (result.activity is not :clear) == any sector in 0..sectors {
      stands_above(chisel, old @leg.rings, sector, chisel.distance)
    }
  }

  // **No damage comes unannounced.**
  claim every shaving in result.shavings { is_under(chisel, shaving.ring) }
  claim if result.activity is not :gouging | :snapped {
    every shaving in result.shavings { shaving.inner >= chisel.distance }
  }

  claim every shaving in result.shavings { shaving.inner >= chisel.distance - 2000 }
  claim if result.activity is :cutting {
    every shaving in result.shavings { shaving.outer - shaving.inner <= chisel.safe_depth() }
  }

  // **The chisel cuts** all the wood that passes it down to its edge, which a gouge pulls 2 mm
  // deeper.
  spec wood = old @leg.rings
  spec worn = (old self).wear(chisel.tool)
  spec aim = intended_tip(chisel, wood, old @timber, worn)

  claim if result.activity is not :snapped {
    every ring in 0..wood.size {
      every sector in 0..sectors {
        if is_under(chisel, ring) and passes_tool(sector, before.angle, result.turn) {
          tip = actual_tip(chisel, wood, sector, aim)
          @leg.rings[ring].radii[sector] <= max(tip + curve(chisel, ring), 0)
        }
      }
    }
  }

  claim every shaving in result.shavings {
    edge = aim + curve(chisel, shaving.ring)
    shaving.inner == edge
      or (shaving.inner == max(edge - 2000, 0) and result.activity is :gouging | :snapped)
  }

  // How far the wood would turn with no chisel on it.
  spec reach = (old self).free_turn(pedal_force)

  claim if result.activity is :cutting { meets_wood(chisel, wood, before.angle, reach, aim) }
  claim if result.activity is :rubbing and result.turn > 0 {
    not meets_wood(chisel, wood, before.angle, result.turn, aim)
  }

  // **A cut that's too deep gouges,** if its sector passes the tool. No other cut does.
  spec too_deep = aim + chisel.safe_depth()

  claim if result.turn > 0 and meets_wood(chisel, wood, before.angle, result.turn, too_deep) {
    result.activity is :cutting | :gouging | :snapped
  }

  claim every sector in 0..sectors {
    if passes_tool(sector, before.angle, result.turn)
        and stands_above(chisel, wood, sector, too_deep) {
      result.activity is :gouging | :snapped
    }
  }

  claim if result.activity is :gouging { meets_wood(chisel, wood, before.angle, reach, too_deep) }
  claim every shaving in result.shavings {
    shaving.inner == aim + curve(chisel, shaving.ring)
      or stands_above(chisel, wood, shaving.sector, too_deep)
  }

  // **A gouge is reported exactly when the step scars the leg,** and its shavings show the scar.
  claim if result.activity is not :snapped {
    (result.activity is :gouging)
      == any shaving in result.shavings { stands_above(chisel, wood, shaving.sector, too_deep) }
  }

  claim if result.activity is :gouging {
    any shaving in result.shavings { shaving.outer - shaving.inner > chisel.safe_depth() }
  }

  // A cut that's too deep never comes off as an ordinary shaving, even as the leg snaps.
  claim every shaving in result.shavings {
    if stands_above(chisel, wood, shaving.sector, too_deep) {
      shaving.inner == max(aim + curve(chisel, shaving.ring) - 2000, 0)
    }
  }

  // **Otherwise it stalls.** Only a stall keeps the foot or the pole from moving the wood, and it
  // takes a cut whose drag is a match for them.
  claim if result.activity is not :stalled | :snapped
      and is_treading(@rig, old @cord, pedal_force) {
    @cord.speed > 0.0 or @cord.pulled == @rig.stroke
  }

  claim if result.activity is not :stalled | :snapped
      and is_returning(@rig, old @cord, pedal_force) {
    @cord.speed < 0.0 or @cord.pulled == 0.0
  }

  // **No stall goes unreported.** If the foot or the pole would have turned the wood by as little
  // as a thousandth of a degree, and the chisel keeps it still, the learner is told.
  claim if is_treading(@rig, old @cord, pedal_force) and reach >= 1000 {
    result.turn > 0 or result.activity is :stalled
  }

  claim if is_returning(@rig, old @cord, pedal_force) and reach <= -1000 {
    result.turn < 0 or result.activity is :stalled
  }

  spec planned = (old self).planned_cut(pedal_force, chisel)
  spec pull = (old @rig).net_pull(old @cord, pedal_force)

  claim if result.activity is :stalled {
    planned is some(heavy) and is_match_for(heavy.drag, (old self).spindle(), pull)
  }

  claim if old @leg.snapped_at is none
      and old @cord.speed == 0.0
      and is_treading(@rig, old @cord, pedal_force) {
    if planned is some(heavy) and pull <= heavy.drag.forward((old self).spindle()) {
      result.activity is :stalled
    }
  }

  // **The wood moves as the planned drag lets it,** and the pole can't start it against a drag
  // that's as great as the pull.
  spec moved = (old self).planned_motion(pedal_force, chisel)

  claim if moved is some(motion) {
    result.turn == motion.turn and @cord.pulled == motion.cord.pulled
  }

  claim if old @leg.snapped_at is none
      and old @cord.speed == 0.0
      and is_returning(@rig, old @cord, pedal_force) {
    if planned is some(heavy) and -pull <= heavy.drag.backward((old self).spindle()) {
      result.activity is :stalled
    }
  }

  // **Taking wood off adds no energy** to what that motion leaves, even under the cord.
  claim if @leg.snapped_at is none and moved is some(motion) {
    is_no_gain(
      @rig.kinetic_energy(@cord, @spindle()),
      @rig.kinetic_energy(motion.cord, (old self).spindle()),
    )
  }

  // The cord keeps the speed that it moved at, unless the wood under it is cut. Even then, the only
  // energy that's lost is the shavings' own.
  claim if moved is some(motion) and motion.cord.speed != 0.0 {
    @cord.pulled == old @cord.pulled + motion.cord.speed * 0.001
  }

  claim if @leg.snapped_at is none and moved is some(motion) {
    if any shaving in result.shavings { shaving.ring == @cord_ring } {
      is_no_gain(
        @rig.kinetic_energy(motion.cord, Spindle { ..(old self).spindle(), inertia: @inertia }),
        @rig.kinetic_energy(@cord, @spindle()),
      )
    } else {
      identical(@cord, motion.cord)
    }
  }

  // **A tool's wear rises by exactly what its steps report,** and only the tool in hand wears.
  claim @wear(chisel.tool) == worn + result.wear
  claim every tool in 0..=tool_count { tool == chisel.tool or @wear(tool) == (old self).wear(tool) }
  claim is_wear_for(
    result.wear, chisel, worn, result.activity, result.turn, result.resistance, result.shavings,
  )

  // **The finish changes only where a shaving is reported,** and there it's torn or clean.
  claim if worn >= 500_000_000 or result.activity is :gouging | :snapped {
    is_marked((old self).finish(), @finish(), result.shavings, :torn)
  } else {
    is_marked((old self).finish(), @finish(), result.shavings, :clean)
  }

  if @leg.snapped_at is not none {
    return Report { activity: :snapped, turn: 0, resistance: 0.0, shavings: [] }
  }

  // The chisel can only slow the wood, so it meets no sector that a free turn wouldn't bring.
  spindle = @spindle()
  free = @rig.motion(@cord, pedal_force, spindle, Drag {})
  ahead = sectors_from(@angle, sectors_passed(@angle, free.turn) + 1)
  wear = @wear(chisel.tool)
  cut = chisel.plan(@leg.rings, @timber, wear, ahead) else {
    proof lighter_has_less_energy(@rig, free.cord, spindle, spindle)
    @follow(free)
    return Report { activity: :clear, turn: free.turn, resistance: 0.0, shavings: [] }
  }

  motion = @rig.motion(@cord, pedal_force, spindle, cut.drag)
  passed = sectors_from(@angle, sectors_passed(@angle, motion.turn))
  shavings = @shave(cut.edge, passed)
  proof drag_only_slows(@rig, @cord, pedal_force, spindle, cut.drag)
  proof turns_or_stalls(@rig, @cord, pedal_force, spindle, cut.drag)
  proof finds_those_that_pass(@angle, motion.turn)
  proof finds_wood_ahead(chisel, wood, @angle, motion.turn, free.turn, aim)
  proof shavings_end_at_edge(chisel, wood, cut.edge, shavings, aim)
  prove reach == free.turn
  prove passed.is_prefix_of(ahead)
  prove every sector in 0..sectors {
    if passed.has(sector) { ahead.has(sector) }
  }

  proof cuts_down_to_edge(chisel, @leg.rings, cut.edge, passed, aim)
  prove every shaving in shavings { ahead.has(shaving.sector) }
  prove if not shavings.is_empty() { ahead.has(shavings[0].sector) }

  prove cut.gouges(passed)
    or every shaving in shavings { not stands_above(chisel, wood, shaving.sector, too_deep) }
  prove every sector in passed {
    if @leg.snapped_at is none and cut.edge.gouged.has(sector) {
      any shaving in shavings {
        shaving.sector == sector and shaving.outer - shaving.inner > chisel.safe_depth()
      }
    }
  } by {
    gouge_shows_in_shavings(chisel, wood, @leg.rings, shavings, sector, aim)
  }

  prove every sector in 0..sectors {
    if passes_tool(sector, before.angle, motion.turn)
        and stands_above(chisel, wood, sector, too_deep) {
      passed.has(sector) and cut.edge.gouged.has(sector) and cut.gouges(passed) and motion.turn > 0
    }
  }

  @follow(motion)
  prove identical(@cord, motion.cord)
  prove @pose().angle == (before.angle + motion.turn).floor_mod(full_turn)

  proof shaving_thins(wood[@cord_ring], @leg.rings[@cord_ring])
  @rewind(spindle, shavings)
  prove if motion.turn > 0 and motion.cord.speed != 0.0 {
    motion.cord.speed > 0.0 and @cord.speed > 0.0
  } by {
    turning_takes_speed(@rig, old @cord, pedal_force, spindle, cut.drag)
  }

  activity = if @leg.snapped_at is not none {
    Activity.snapped
  } else {
    activity_of(cut, motion, passed)
  }

  mark(edit @surface, shavings, finish_of(activity, wear))

  report = Report {
    activity,
    turn: motion.turn,
    resistance: motion.tool_torque / (if motion.is_forward { cut.arm } else { cut.return_arm }),
    shavings,
  }

  added = wear_tool(edit @tools, chisel, report)
  Report { ..report, wear: added }
}

fn Lathe.spindle(self) -> Spindle {
  proved require @leg.snapped_at is none

  Spindle { radius: @leg.rings[@cord_ring].mean_radius_meters(), inertia: @inertia }
}

fn Lathe.shave(edit self, edge: Edge, passed: [Sector]) -> List<Shaving> {
  require edge.first_ring + edge.radii.size <= @leg.rings.size

  shavings = @leg.shave(edge, passed)

  // When nearly all of the wood has gone, rounding can take off more than is left.
  @inertia = max(@inertia - @timber.inertia_lost(shavings), 0.0)
  shavings
}

fn Lathe.follow(edit self, motion: Motion) {
  proved require motion.cord.pulled <= @rig.stroke

  @cord = motion.cord
  @angle = (@angle + motion.turn).floor_mod(full_turn)
}

// Lets the cord settle on the wood that these shavings left under it. `from` is the spindle before
// they came off.
fn Lathe.rewind(edit self, from: Spindle, shavings: [Shaving]) {
  proved require @leg.rings[@cord_ring].mean_radius_meters() <= from.radius
  proved require @inertia <= from.inertia

  spec is_thinned = any shaving in shavings { shaving.ring == old @cord_ring }

  claim identical(@cord.pulled, old @cord.pulled)
  claim if old @cord.speed >= 1e-10 { @cord.speed > 0.0 }
  claim is_thinned or identical(@cord, old @cord)
  claim if @leg.snapped_at is none and (is_thinned or identical(@spindle().radius, from.radius)) {
    is_no_gain(@rig.kinetic_energy(@cord, @spindle()), @rig.kinetic_energy(old @cord, from))
  }

  claim if @leg.snapped_at is none and is_thinned {
    is_no_gain(
      @rig.kinetic_energy(old @cord, Spindle { ..from, inertia: @inertia }),
      @rig.kinetic_energy(@cord, @spindle()),
    )
  }

  if @leg.snapped_at is not none { return }
  proof lighter_has_less_energy(@rig, @cord, @spindle(), from)
  if shavings.any(shaving => shaving.ring == @cord_ring) {
    @cord = @rig.rewound(@cord, from, @spindle())
  }
}

// Counts the sectors whose far sides a turn carries forward past the tool.
fn sectors_passed(angle: Angle, turn: Turn) -> Size {
  if turn <= 0 { 0 } else { (angle % sector_turn + turn) / sector_turn }
}

// Returns the sector at the tool and those that follow it, with none of them twice.
fn sectors_from(angle: Angle, count: Size) -> List<Sector> {
  claim every sector in 0..sectors {
    result.has(sector) == ((sector - angle / sector_turn).floor_mod(sectors) < count)
  }

  List.filled_by(min(count, sectors), offset => (angle / sector_turn + offset) % sectors)
}

fn activity_of(cut: Cut, motion: Motion, passed: [Sector]) -> Activity {
  if motion.turn <= 0 {
    return if motion.is_stalled { :stalled } else { :rubbing }
  }

  if cut.gouges(passed) { :gouging } else if cut.drag.cutting > 0.0 { :cutting } else { :rubbing }
}

// Wears the tool in hand by what a step did, and returns the points that were added.
fn wear_tool(edit tools: Toolkit, chisel: Chisel, report: Report) -> Wear {
  proved require every shaving in report.shavings { shaving.inner < shaving.outer }

  spec worn = (old tools).wear(chisel.tool)

  claim tools.wear(chisel.tool) == worn + result
  claim every tool in 0..=tool_count {
    tool == chisel.tool or tools.wear(tool) == (old tools).wear(tool)
  }

  claim is_wear_for(
    result, chisel, worn, report.activity, report.turn, report.resistance, report.shavings,
  )

  cost = if report.turn < 0 and chisel.angle > 0.0 {
    return_cost(report.turn, report.resistance)
  } else {
    cutting_cost(report.shavings, report.activity is :gouging)
  }

  tools.wear_down(chisel.tool, cost)
}

fn finish_of(activity: Activity, wear: Wear) -> Finish {
  if 2 * wear >= blunt or activity is :gouging | :snapped { :torn } else { :clean }
}
