// The terms in which claims say where the chisel cuts. None of this runs.

part of chisel

// Whether the middle of a ring lies between the blade's corners.
pub spec fn is_under(chisel: Chisel, ring: Int) -> Bool {
  -chisel.blade.width <= 2 * (1000 * ring + 500 - chisel.along) < chisel.blade.width
}

// How far the edge stands back from its tip at a ring, to the nearest micrometer.
pub spec fn curve(chisel: Chisel, ring: Int) -> Int {
  opaque

  claim result >= 0

  twice_offset = 2 * (1000 * ring + 500 - chisel.along)
  width_squared = chisel.blade.width * chisel.blade.width
  (chisel.blade.sweep * (twice_offset * twice_offset) + width_squared / 2) / width_squared
}

// Whether a sector has wood that stands above the edge, with its tip this far from the axis.
pub spec fn stands_above(chisel: Chisel, rings: [Ring], sector: Sector, tip: Int) -> Bool {
  any ring in 0..rings.size {
    is_under(chisel, ring) and rings[ring].radii[sector] > tip + curve(chisel, ring)
  }
}

// How close the tip can come to the axis before the edge meets any wood.
pub spec fn ride_height(chisel: Chisel, rings: [Ring]) -> Int {
  opaque

  claim result >= 0
  claim every sector in 0..sectors { not stands_above(chisel, rings, sector, result) }
  claim result == 0 or any sector in 0..sectors { stands_above(chisel, rings, sector, result - 1) }

  var height = 0
  for ring in 0..rings.size {
    invariant height >= 0
    invariant every done in 0..ring {
      if is_under(chisel, done) {
        every sector in 0..sectors { rings[done].radii[sector] <= height + curve(chisel, done) }
      }
    }

    invariant height == 0
      or any sector in 0..sectors { stands_above(chisel, rings, sector, height - 1) }

    if is_under(chisel, ring) {
      height = max(height, (rings[ring].radii.max() else 0) - curve(chisel, ring))
    }
  }

  height
}

// Whether the edge touches a ring as it rides on the wood.
spec fn touches(chisel: Chisel, rings: [Ring], ring: Int) -> Bool {
  0 <= ring < rings.size and is_under(chisel, ring) and any radius in rings[ring].radii {
    radius == ride_height(chisel, rings) + curve(chisel, ring)
  }
}

// Whether this is the radius of the highest wood that the edge touches.
spec fn is_highest_touched(radius: Int, chisel: Chisel, rings: [Ring]) -> Bool {
  opaque

  rise = radius - ride_height(chisel, rings)
  (any ring in 0..rings.size { touches(chisel, rings, ring) and curve(chisel, ring) == rise })
    and every ring in 0..rings.size {
      if touches(chisel, rings, ring) { curve(chisel, ring) <= rise }
    }
}

// Whether a load is the bevel's friction alone, acting at the highest wood that the edge touches.
pub spec fn is_backward_load(
  load: Load,
  chisel: Chisel,
  rings: [Ring],
  timber: Timber,
  wear: Wear,
) -> Bool {
  opaque

  room = ride_height(chisel, rings) - chisel.distance
  bite = chisel.bite(timber, wear)
  friction = 0.3 * chisel.pressure * (if 0 < room < bite { F64(room) / F64(bite) } else { 1.0 })
  load.cutting == 0.0 and load.rubbing == friction and any radius: Radius {
    is_highest_touched(radius, chisel, rings) and load.arm == F64(radius) / 1e6
  }
}

// Where the learner's cut puts the tip: one bite into the wood, but no closer than it's held.
pub spec fn intended_tip(chisel: Chisel, rings: [Ring], timber: Timber, wear: Wear) -> Int {
  max(ride_height(chisel, rings) - chisel.bite(timber, wear), chisel.distance)
}

// Whether an edge is the part of this chisel's that's over the leg, with its tip at a distance.
pub spec fn lies_at(chisel: Chisel, edge: Edge, ring_count: Int, tip: Int) -> Bool {
  every ring in 0..ring_count {
    at = ring - edge.first_ring
    if 0 <= at < edge.radii.size {
      is_under(chisel, ring) and edge.radii[at] == tip + curve(chisel, ring)
    } else {
      not is_under(chisel, ring)
    }
  }
}

// Whether a bite is, to the nearest micrometer, the depth of the shaving that takes four times the
// pressure to slice, scaled by how keen the edge is at its angle.
spec fn is_bite(depth: Size, chisel: Chisel, keenness: Share, timber: Timber) -> Bool {
  exact = 4e6 * chisel.pressure * keenness / timber.hardness / F64(chisel.blade.width)
  (F64(depth) - exact).abs() <= 0.501
}

// Whether a depth is a keen edge's times (1 − ¾ × dullness), to the nearest micrometer with halves
// up. Both sides are in four-billionths of a micrometer.
spec fn is_dulled(depth: Int, keen: Int, wear: Int) -> Bool {
  exact = keen * (4_000_000_000 - 3 * wear)
  -2_000_000_000 < depth * 4_000_000_000 - exact <= 2_000_000_000
}
