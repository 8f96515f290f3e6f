// Lemmas for the claims on `Lathe.step`.

part of lathe

proof fn finds_those_that_pass(angle: Angle, turn: Turn) {
  claim every sector in 0..sectors {
    sectors_from(angle, sectors_passed(angle, turn)).has(sector) == passes_tool(sector, angle, turn)
  }

  claim every sector in 0..sectors {
    sectors_from(angle, sectors_passed(angle, turn) + 1).has(sector)
      == meets_tool(sector, angle, turn)
  }
}

// The sectors that a cut is planned for are those of a free turn, and include a shorter turn's.
proof fn finds_wood_ahead(
  chisel: Chisel,
  rings: [Ring],
  angle: Angle,
  turn: Turn,
  free_turn: Turn,
  tip: Int,
) {
  require turn <= max(free_turn, 0)

  spec ahead = sectors_from(angle, sectors_passed(angle, free_turn) + 1)

  claim meets_wood(chisel, rings, angle, free_turn, tip)
    == any sector in ahead { stands_above(chisel, rings, sector, tip) }
  claim if meets_wood(chisel, rings, angle, turn, tip) {
    meets_wood(chisel, rings, angle, free_turn, tip)
  }
}

proof fn shavings_end_at_edge(
  chisel: Chisel,
  rings: [Ring],
  edge: Edge,
  shavings: [Shaving],
  tip: Int,
) {
  require lies_at(chisel, edge, rings.size, tip)
  require every sector in 0..sectors {
    if edge.gouged.has(sector) {
      stands_above(chisel, rings, sector, tip + chisel.safe_depth())
    }
  }

  require every shaving in shavings {
    0 <= shaving.ring - edge.first_ring < edge.radii.size
      and shaving.inner == edge.radius(shaving.ring - edge.first_ring, shaving.sector)
      and shaving.ring < rings.size
      and shaving.inner < shaving.outer <= rings[shaving.ring].radii[shaving.sector]
  }

  claim every shaving in shavings {
    held = tip + curve(chisel, shaving.ring)
    is_under(chisel, shaving.ring)
      and shaving.inner
        == (if edge.gouged.has(shaving.sector) { max(held - 2000, 0) } else { held })
      and stands_above(chisel, rings, shaving.sector, tip)
  }
}

proof fn cuts_down_to_edge(chisel: Chisel, rings: [Ring], edge: Edge, passed: [Sector], tip: Int) {
  require lies_at(chisel, edge, rings.size, tip), edge.first_ring + edge.radii.size <= rings.size

  spec is_shaved = every sector in passed {
    every offset in 0..edge.radii.size {
      rings[edge.first_ring + offset].radii[sector] <= edge.radius(offset, sector)
    }
  }

  claim if is_shaved {
    every ring in 0..rings.size {
      every sector in 0..sectors {
        if is_under(chisel, ring) and passed.has(sector) {
          held = tip + curve(chisel, ring)
          rings[ring].radii[sector] <= max(held - 2000 * Int(edge.gouged.has(sector)), 0)
        }
      }
    }
  }
}

// Wood that's too deep and has been cut down lost its top cell, which some shaving has to report.
proof fn gouge_shows_in_shavings(
  chisel: Chisel,
  before: [Ring],
  after: [Ring],
  shavings: [Shaving],
  sector: Sector,
  tip: Int,
) {
  require after.size == before.size, tip >= 0
  require stands_above(chisel, before, sector, tip + chisel.safe_depth())
  require every ring in 0..before.size {
    if is_under(chisel, ring) { after[ring].radii[sector] <= tip + curve(chisel, ring) }
  }

  require every shaving in shavings { shaving.inner <= tip + curve(chisel, shaving.ring) }
  require every ring in 0..before.size {
    top = before[ring].radii[sector] - 1
    if after[ring].radii[sector] <= top { times_reported(shavings, ring, sector, top) > 0 }
  }

  claim any shaving in shavings {
    shaving.sector == sector and shaving.outer - shaving.inner > chisel.safe_depth()
  }
}

proof fn shaving_thins(before: Ring, after: Ring) {
  require every sector in 0..sectors { after.radii[sector] <= before.radii[sector] }

  claim after.mean_radius_meters() <= before.mean_radius_meters()

  prove 0 <= after.radii.sum() <= before.radii.sum() <= 72_000_000
  prove F64(after.radii.sum()) <= F64(before.radii.sum())
  prove F64(after.radii.sum()) / F64(sectors) <= F64(before.radii.sum()) / F64(sectors)
}
