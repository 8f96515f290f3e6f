// The rules that `Lathe.step` is proved to keep, and the terms that they use. None of this runs.

part of lathe

// What a step is given. Each rule checks the lathe after it, its report, or both.
spec data Step { before: Lathe, pedal_force: Newtons, chisel: Chisel }

// ---- The pedal ----

// **The wood turns toward the tool as the pedal goes down,** and the pose shows both. Only the foot
// can start it that way.
spec fn Step.turns_with_pedal(self, after: Lathe, report: Report) -> Bool {
  (from, to) = (@before.pose(), after.pose())
  is_driven = @before.cord.speed > 0.0 or @pedal_force * @before.rig.leverage > from.spring_pull

  to.angle == (from.angle + report.turn).floor_mod(full_turn)
    and (if report.turn > 0 { to.pedal > from.pedal and is_driven })
    and (if report.turn < 0 { to.pedal < from.pedal })
}

// **The wood turns by as much as the cord unwinds.**
spec fn Step.turns_with_cord(self, after: Lathe, report: Report) -> Bool {
  radius = @wood()[@before.cord_ring].mean_radius_meters()
  if @before.is_whole() {
    unwinds(report.turn, radius, after.cord.pulled - @before.cord.pulled)
  }
}

// **The wood moves as the planned drag lets it.**
spec fn Step.moves_as_planned(self, after: Lathe, report: Report) -> Bool {
  motion = @planned_motion() else return true

  report.turn == motion.turn
    and after.cord.pulled == motion.cord.pulled
    and if motion.cord.speed != 0.0 {
      after.cord.pulled == @before.cord.pulled + motion.cord.speed * 0.001
    }
}

// **Taking wood off adds no energy** to what that motion leaves. The cord keeps its speed unless
// the wood under it is cut, and even then the only energy that's lost is the shavings' own.
spec fn Step.adds_no_energy(self, after: Lathe, report: Report) -> Bool {
  motion = @planned_motion() else return true
  if not after.is_whole() { return true }

  energy = after.rig.kinetic_energy(after.cord, after.spindle())
  lightened = Spindle { ..@before.spindle(), inertia: after.inertia }

  is_no_gain(energy, after.rig.kinetic_energy(motion.cord, @before.spindle()))
    and if any shaving in report.shavings { shaving.ring == after.cord_ring } {
      is_no_gain(after.rig.kinetic_energy(motion.cord, lightened), energy)
    } else {
      identical(after.cord, motion.cord)
    }
}

// ---- The wood ----

// **Wood is cut only while it turns toward the tool,** and only where it passes under the blade.
spec fn Step.cuts_only_passing_wood(self, after: Lathe, report: Report) -> Bool {
  (if report.turn <= 0 { after.leg.rings == @wood() }) and every shaving in report.shavings {
    @passes(shaving.sector, report.turn) and is_under(@chisel, shaving.ring)
  }
}

// **The cells removed match the shavings.** Each one is reported once, and no other cell is.
spec fn Step.reports_each_cell(self, after: Lathe, report: Report) -> Bool {
  (every shaving in report.shavings { shaving.inner < shaving.outer })
    and every ring: Int, sector: Int, height: Int {
      times_reported(report.shavings, ring, sector, height) == Int(
        has_cell(@wood(), ring, sector, height)
          and not has_cell(after.leg.rings, ring, sector, height)
      )
    }
}

// **A leg snaps exactly when a ring or a joint is too thin,** at the ring of its last shaving.
spec fn Step.snaps_when_too_thin(self, after: Lathe, report: Report) -> Bool {
  holds = holds_throughout(after.leg.rings, after.leg.breaking_thickness)

  (report.activity is not :snapped) == holds
    and if @before.is_whole() and after.snapped_at() is some(at) {
      report.shavings.last() is some(last) and last.ring == at
    }
}

// **A snapped leg can't be turned further.**
spec fn Step.leaves_snapped_leg_alone(self, after: Lathe, report: Report) -> Bool {
  if not @before.is_whole() { identical(after, @before) and report.turn == 0 }
}

// ---- The cut ----

// **The chisel cuts all the wood that passes it** down to its edge, unless the leg snaps.
spec fn Step.cuts_all_passing_wood(self, after: Lathe, report: Report) -> Bool {
  report.activity is :snapped or every ring in 0..@wood().size {
    every sector in 0..sectors {
      if is_under(@chisel, ring) and @passes(sector, report.turn) {
        after.leg.rings[ring].radii[sector] <= @edge(ring, sector)
      }
    }
  }
}

// **A shaving ends exactly at the edge.** So a cut that's too deep never comes off as an ordinary
// shaving, even as the leg snaps.
spec fn Step.shavings_end_at_edge(self, report: Report) -> Bool {
  every shaving in report.shavings {
    shaving.inner == @edge(shaving.ring, shaving.sector)
      and if @is_too_deep(shaving.sector) { report.activity is :gouging | :snapped }
  }
}

// **No damage comes unannounced.** This is in the learner's own terms, so that it doesn't share a
// mistake in `edge`.
spec fn Step.keeps_its_distance(self, report: Report) -> Bool {
  overrun = if report.activity is :gouging | :snapped { 2000 } else { 0 }
  every shaving in report.shavings { shaving.inner >= @chisel.distance - overrun }
}

// **A cut that's too deep gouges** as its sector passes the tool. No other cut does, and the
// shavings show the scar.
spec fn Step.gouges_when_too_deep(self, report: Report) -> Bool {
  reach = @free_turn()
  match report.activity {
    :snapped => true
    :gouging => any shaving in report.shavings {
      @is_too_deep(shaving.sector)
        and meets_tool(shaving.sector, @before.angle, reach)
        and shaving.outer - shaving.inner > @chisel.safe_depth()
    }
    :clear | :rubbing | :cutting | :stalled => every sector in 0..sectors {
      not (@passes(sector, report.turn) and @is_too_deep(sector))
    }
  }
}

// ---- The activity ----

// **The activity is true** of the turn and the shavings.
spec fn Step.activity_is_true(self, after: Lathe, report: Report) -> Bool {
  Report { activity, turn, shavings, .. } = report
  match activity {
    :clear | :rubbing => shavings.is_empty()
    :cutting => turn > 0
      and every shaving in shavings { shaving.outer - shaving.inner <= @chisel.safe_depth() }
    :gouging => turn > 0
    :stalled => shavings.is_empty()
      and turn == 0
      and after.cord == Cord { pulled: @before.cord.pulled }
    :snapped => true
  }
}

// **A whole leg is `clear` exactly when the chisel is held clear of it.**
spec fn Step.reports_when_clear(self, report: Report) -> Bool {
  touches = any sector in 0..sectors { stands_above(@chisel, @wood(), sector, @chisel.distance) }
  if @before.is_whole() { (report.activity is not :clear) == touches }
}

// **Wood that turns into a cut is reported.** `cutting` may come early, but only for wood that a
// free turn would bring to the tool.
spec fn Step.reports_each_cut(self, report: Report) -> Bool {
  match report.activity {
    :cutting => @meets_cut(@free_turn())
    :gouging | :snapped => true
    :clear | :rubbing | :stalled => report.turn <= 0 or not @meets_cut(report.turn)
  }
}

// ---- Stalls ----

// **A stall takes a drag that's a match for the pull.**
spec fn Step.stalls_only_for_drag(self, report: Report) -> Bool {
  if report.activity is :stalled {
    @planned_cut() is some(cut) and is_match_for(cut.drag, @before.spindle(), @pull())
  }
}

// **From rest, a drag that's as great as the pull stalls the lathe.**
spec fn Step.stalls_from_rest(self, report: Report) -> Bool {
  if not @before.is_whole() or @before.cord.speed != 0.0 { return true }
  cut = @planned_cut() else return true

  holds_tread = @is_tread() and @pull() <= cut.drag.forward.on_cord(@before.spindle())
  holds_return = @is_return() and -@pull() <= cut.drag.backward.on_cord(@before.spindle())
  if holds_tread or holds_return { report.activity is :stalled }
}

// **Only a stall or a snap keeps the foot or the pole from moving the cord.**
spec fn Step.moves_unless_stalled(self, after: Lathe, report: Report) -> Bool {
  cord = after.cord
  if report.activity is not :stalled | :snapped {
    (if @is_tread() { cord.speed > 0.0 or cord.pulled == after.rig.stroke })
      and (if @is_return() { cord.speed < 0.0 or cord.pulled == 0.0 })
  }
}

// **No stall goes unreported.** If the foot or the pole would have turned the wood by as little as
// a thousandth of a degree, and the chisel keeps it still, the learner is told.
spec fn Step.reports_each_stall(self, report: Report) -> Bool {
  if report.activity is not :stalled {
    (if @is_tread() and @free_turn() >= 1000 { report.turn > 0 })
      and (if @is_return() and @free_turn() <= -1000 { report.turn < 0 })
  }
}

// ---- Wear and the finish ----

// **A tool's wear rises by exactly what its steps report,** and only the tool in hand wears.
spec fn Step.wears_tool_in_hand(self, after: Lathe, report: Report) -> Bool {
  Report { activity, turn, resistance, shavings, wear } = report

  is_wear_for(wear, @chisel, @worn(), activity, turn, resistance, shavings)
    and every tool in 0..=tool_count {
      after.wear(tool) == @before.wear(tool) + (if tool == @chisel.tool { wear } else { 0 })
    }
}

// **The finish changes only where a shaving is reported,** and there it's torn or clean.
spec fn Step.marks_shaved_spots(self, after: Lathe, report: Report) -> Bool {
  if @worn() >= 500_000_000 or report.activity is :gouging | :snapped {
    is_marked(@before.finish(), after.finish(), report.shavings, :torn)
  } else {
    is_marked(@before.finish(), after.finish(), report.shavings, :clean)
  }
}

// ---- Terms ----

spec fn Lathe.is_whole(self) -> Bool { @leg.snapped_at is none }

// The leg, and the wear of the tool in hand, as the step began.
spec fn Step.wood(self) -> [Ring] { @before.leg.rings }
spec fn Step.worn(self) -> Wear { @before.wear(@chisel.tool) }

// How far from the axis the learner's cut puts the tip.
spec fn Step.aim(self) -> Int { intended_tip(@chisel, @wood(), @before.timber, @worn()) }

// Whether the cut in a sector is deeper than the bevel supports.
spec fn Step.is_too_deep(self, sector: Sector) -> Bool {
  stands_above(@chisel, @wood(), sector, @aim() + @chisel.safe_depth())
}

// How far from the axis the edge cuts a spot. A cut that's too deep pulls it in by 2 mm more.
spec fn Step.edge(self, ring: Int, sector: Sector) -> Int {
  held = @aim() + curve(@chisel, ring)
  if @is_too_deep(sector) { max(held - 2000, 0) } else { held }
}

spec fn Step.passes(self, sector: Int, turn: Int) -> Bool {
  passes_tool(sector, @before.angle, turn)
}

spec fn Step.meets_cut(self, turn: Int) -> Bool {
  meets_wood(@chisel, @wood(), @before.angle, turn, @aim())
}

spec fn Step.pull(self) -> F64 { @before.rig.net_pull(@before.cord, @pedal_force) }
spec fn Step.is_tread(self) -> Bool { is_treading(@before.rig, @before.cord, @pedal_force) }
spec fn Step.is_return(self) -> Bool { is_returning(@before.rig, @before.cord, @pedal_force) }

// How far the wood would turn with no chisel on it.
spec fn Step.free_turn(self) -> Turn {
  if not @before.is_whole() { return 0 }
  @before.rig.motion(@before.cord, @pedal_force, @before.spindle(), Drag {}).turn
}

spec fn Step.planned_cut(self) -> Cut? {
  ahead = sectors_from(@before.angle, sectors_passed(@before.angle, @free_turn()) + 1)
  @chisel.plan(@wood(), @before.timber, @worn(), ahead)
}

// How the lathe moves against the planned cut. A snapped leg doesn't.
spec fn Step.planned_motion(self) -> Motion? {
  if not @before.is_whole() { return none }
  drag = @planned_cut()?.drag else Drag {}
  @before.rig.motion(@before.cord, @pedal_force, @before.spindle(), drag)
}

// Whether a turn from this angle carries the far side of a sector forward past the tool.
spec fn passes_tool(sector: Int, angle: Int, turn: Int) -> Bool {
  far_side = (sector + 1) * 5_000_000
  angle < far_side <= angle + turn or far_side + 360_000_000 <= angle + turn
}

// Whether any part of a sector is at the tool during a turn from this angle.
spec fn meets_tool(sector: Int, angle: Int, turn: Int) -> Bool {
  passes_tool(sector, angle, max(turn, 0) + 5_000_000)
}

// Whether a turn brings the tool any wood that stands above its edge, with its tip at a distance.
spec fn meets_wood(chisel: Chisel, rings: [Ring], angle: Int, turn: Int, tip: Int) -> Bool {
  opaque

  any sector in 0..sectors {
    meets_tool(sector, angle, turn) and stands_above(chisel, rings, sector, tip)
  }
}

// Whether these points are what a step adds to a tool that began it so worn. Only shavings cost
// anything, and wood that turns back over the edge.
spec fn is_wear_for(
  points: Int,
  chisel: Chisel,
  worn: Wear,
  activity: Activity,
  turn: Turn,
  resistance: F64,
  shavings: [Shaving],
) -> Bool {
  opaque

  room = if chisel.tool == 0 { 0 } else { 1_000_000_000 - worn }
  if turn < 0 and chisel.angle > 0.0 {
    is_return_cost(points, turn, resistance, room)
  } else {
    points == min(cells_in(shavings) * (if activity is :gouging { 100 } else { 1 }), room)
  }
}
