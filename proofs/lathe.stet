// Lemmas for the claims on `Lathe.step`.

part of lathe

// The sectors that a cut is planned for are those of a free turn, and include a shorter turn's.
proof fn plan_covers_turn(step: Step, turn: Turn, free_turn: Turn) {
  require turn <= max(free_turn, 0)

  spec angle = step.before.angle
  spec passed = sectors_from(angle, sectors_passed(angle, turn))
  spec ahead = sectors_from(angle, sectors_passed(angle, free_turn) + 1)

  claim every sector in 0..sectors { passed.has(sector) == step.passes(sector, turn) }
  claim every sector in 0..sectors { ahead.has(sector) == meets_tool(sector, angle, free_turn) }
  claim every sector in passed { ahead.has(sector) }
  claim step.meets_cut(free_turn)
    == any sector in ahead { stands_above(step.chisel, step.wood(), sector, step.aim()) }
  claim if step.meets_cut(turn) { step.meets_cut(free_turn) }
}

// Puts what `Chisel.plan` says of an edge, and `Leg.shave` of its shavings, in the step's terms.
proof fn shavings_follow_edge(
  step: Step,
  edge: Edge,
  passed: [Sector],
  leg: Leg,
  shavings: [Shaving],
) {
  spec wood = step.wood()

  require leg.rings.size == wood.size, edge.first_ring + edge.radii.size <= wood.size
  require lies_at(step.chisel, edge, wood.size, step.aim())
  require every sector in passed { edge.gouged.has(sector) == step.is_too_deep(sector) }
  require every shaving in shavings {
    passed.has(shaving.sector)
      and 0 <= shaving.ring - edge.first_ring < edge.radii.size
      and shaving.inner == edge.radius(shaving.ring - edge.first_ring, shaving.sector)
      and shaving.inner < shaving.outer <= wood[shaving.ring].radii[shaving.sector]
  }

  require leg.snapped_at is not none or every sector in passed {
    every offset in 0..edge.radii.size {
      leg.rings[edge.first_ring + offset].radii[sector] <= edge.radius(offset, sector)
    }
  }

  require every ring: Int, sector: Int, height: Int {
    times_reported(shavings, ring, sector, height) + Int(has_cell(leg.rings, ring, sector, height))
      == Int(has_cell(wood, ring, sector, height))
  }

  claim every shaving in shavings {
    is_under(step.chisel, shaving.ring) and shaving.inner == step.edge(shaving.ring, shaving.sector)
  }

  claim if not shavings.is_empty() {
    passed.has(shavings[0].sector)
      and stands_above(step.chisel, wood, shavings[0].sector, step.aim())
  }

  claim leg.snapped_at is not none or every ring in 0..wood.size {
    every sector in 0..sectors {
      if is_under(step.chisel, ring) and passed.has(sector) {
        leg.rings[ring].radii[sector] <= step.edge(ring, sector)
      }
    }
  }

  claim if leg.snapped_at is none and any sector in passed { edge.gouged.has(sector) } {
    any shaving in shavings {
      passed.has(shaving.sector)
        and step.is_too_deep(shaving.sector)
        and shaving.outer - shaving.inner > step.chisel.safe_depth()
    }
  }

  prove every sector in passed {
    if leg.snapped_at is none and step.is_too_deep(sector) {
      any shaving in shavings {
        shaving.sector == sector and shaving.outer - shaving.inner > step.chisel.safe_depth()
      }
    }
  } by {
    gouge_shows_in_shavings(step.chisel, wood, leg.rings, shavings, sector, step.aim())
  }
}

// Wood that's too deep and has been cut down lost its top cell, which some shaving has to report.
proof fn gouge_shows_in_shavings(
  chisel: Chisel,
  before: [Ring],
  after: [Ring],
  shavings: [Shaving],
  sector: Sector,
  tip: Int,
) {
  require after.size == before.size, tip >= 0
  require stands_above(chisel, before, sector, tip + chisel.safe_depth())
  require every ring in 0..before.size {
    if is_under(chisel, ring) { after[ring].radii[sector] <= tip + curve(chisel, ring) }
  }

  require every shaving in shavings { shaving.inner <= tip + curve(chisel, shaving.ring) }
  require every ring in 0..before.size {
    top = before[ring].radii[sector] - 1
    if after[ring].radii[sector] <= top { times_reported(shavings, ring, sector, top) > 0 }
  }

  claim any shaving in shavings {
    shaving.sector == sector and shaving.outer - shaving.inner > chisel.safe_depth()
  }
}

proof fn shaving_thins(before: Ring, after: Ring) {
  require every sector in 0..sectors { after.radii[sector] <= before.radii[sector] }

  claim after.mean_radius_meters() <= before.mean_radius_meters()

  prove 0 <= after.radii.sum() <= before.radii.sum() <= 72_000_000
  prove F64(after.radii.sum()) <= F64(before.radii.sum())
  prove F64(after.radii.sum()) / F64(sectors) <= F64(before.radii.sum()) / F64(sectors)
}

// A step that's clear of the wood leaves the cord and the spindle as its motion did.
proof fn same_cord_is_no_gain(lathe: Lathe) {
  claim if lathe.is_whole() {
    energy = lathe.rig.kinetic_energy(lathe.cord, lathe.spindle())
    is_no_gain(energy, energy)
  }
}
