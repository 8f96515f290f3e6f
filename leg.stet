// The wood on the lathe, as a grid of radii. Only this module can change one.
//
// The leg is a row of rings, and each ring has a radius for each of its sectors. A cell is one
// micrometer of one of those radii. A joint is the wood that two neighboring rings share, which has
// the lesser of their radii in each sector.

// How many sectors a ring has.
export const sectors = 72

// How much of the leg's length a ring covers, in micrometers.
export const ring_width = 1000

// The largest radius, in micrometers. It's far more than a pole lathe can swing.
export const max_radius = 1_000_000

const half_turn = sectors / 2

// A distance from the lathe's axis, in micrometers.
pub type Radius = Int where 0 <= it <= max_radius

// A distance through the leg, in micrometers. The cord needs some wood to wrap around.
pub type Thickness = Int where 1000 <= it <= 2 * max_radius

pub type Sector = Int where 0 <= it < sectors

// A slice across the leg. Its sectors reach the tool in this order as the wood turns toward it.
pub data Ring { radii: [Radius; sectors] }

// The cells that were cut from one radius, which was `outer` and became `inner`.
pub data Shaving { ring: Size, sector: Sector, inner: Radius, outer: Radius }

// Why a blank can't be mounted. `too_thin` has the first ring that's below the breaking thickness,
// or whose joint with the ring before it is.
pub type BadBlank = empty | too_thin(Size) | cord_off_end

// How much further the wood pulls in an edge that has caught, in micrometers.
const gouge_depth = 2000

// Where a cutting edge is held: its distance from the axis at each ring, from `first_ring` on. It
// goes deeper in the sectors that are `gouged`.
pub data Edge { first_ring: Size, radii: List<Size>, gouged: List<Sector> = [] }

// Returns how far from the axis the edge cuts a sector, `offset` rings after its first. It can't
// cut past the axis.
pub fn Edge.radius(self, offset: Size, sector: Sector) -> Size {
  require offset < @radii.size

  if @gouged.has(sector) { max(@radii[offset] - gouge_depth, 0) } else { @radii[offset] }
}

pub type Leg {
  pub readonly rings: List<Ring>,
  pub readonly breaking_thickness: Thickness,
  pub readonly snapped_at: Size? = none,
}
  // **Snapping.** A leg that's whole is nowhere too thin, and one that snapped is too thin there.
  claim (@snapped_at is none) == holds_throughout(@rings, @breaking_thickness)
  claim if @snapped_at is some(at) {
    at < @rings.size and not holds_around(@rings, at, @breaking_thickness)
  }

// Whether a ring is at least this thick, whichever way it's measured through the axis.
pub spec fn holds(ring: Ring, thickness: Int) -> Bool {
  every sector in 0..36 { ring.radii[sector] + ring.radii[sector + 36] >= thickness }
}

// Whether the wood that two neighboring rings share is at least this thick, measured as a ring is.
spec fn joint_holds(left: Ring, right: Ring, thickness: Int) -> Bool {
  every sector in 0..36 {
    near = min(left.radii[sector], right.radii[sector])
    far = min(left.radii[sector + 36], right.radii[sector + 36])
    near + far >= thickness
  }
}

// Whether every ring and every joint is at least this thick.
pub spec fn holds_throughout(rings: [Ring], thickness: Int) -> Bool {
  opaque

  (every ring in rings { holds(ring, thickness) })
    and every at in 1..rings.size { joint_holds(rings[at - 1], rings[at], thickness) }
}

// Whether one ring, and its joint with each neighbor, is at least this thick.
pub spec fn holds_around(rings: [Ring], at: Int, thickness: Int) -> Bool {
  opaque

  require 0 <= at < rings.size

  holds(rings[at], thickness)
    and (at == 0 or joint_holds(rings[at - 1], rings[at], thickness))
    and (at == rings.size - 1 or joint_holds(rings[at], rings[at + 1], thickness))
}

pub spec fn nothing_grew(before: [Ring], after: [Ring]) -> Bool {
  after.size == before.size and every ring in 0..before.size {
    every sector in 0..sectors { after[ring].radii[sector] <= before[ring].radii[sector] }
  }
}

// Whether there's wood in a cell. There's none outside the grid.
pub spec fn has_cell(rings: [Ring], ring: Int, sector: Int, height: Int) -> Bool {
  0 <= ring < rings.size and 0 <= sector < sectors and 0 <= height < rings[ring].radii[sector]
}

pub spec fn times_reported(shavings: [Shaving], ring: Int, sector: Int, height: Int) -> Int {
  shavings.count(shaving => {
    shaving.ring == ring and shaving.sector == sector and shaving.inner <= height < shaving.outer
  })
}

pub spec fn cells_in(shavings: [Shaving]) -> Int {
  shavings.sum(shaving => shaving.outer - shaving.inner)
}

pub fn Ring.mean_radius_meters(self) -> F64 {
  claim result <= 1.001
  claim if holds(self, 1000) { result >= 0.000_499 }

  prove if holds(self, 1000) { @radii.sum() >= 36_000 }
  F64(@radii.sum()) / F64(sectors) / 1e6
}

// Whether a ring, or its joint with the ring before it, is below this thickness.
fn is_too_thin(rings: [Ring], at: Size, thickness: Thickness) -> Bool {
  require at < rings.size

  claim result == not joint_holds(rings[max(at - 1, 0)], rings[at], thickness)

  // A joint is never thicker than its rings, and a ring's joint with itself is that ring.
  for sector in 0..half_turn {
    if joint_thickness(rings[max(at - 1, 0)], rings[at], sector) < thickness { return true }
  }

  false
}

// Measures the joint between two rings through one sector and the one that's opposite.
fn joint_thickness(left: Ring, right: Ring, sector: Sector) -> Size {
  opposite = if sector < half_turn { sector + half_turn } else { sector - half_turn }
  min(left.radii[sector], right.radii[sector]) + min(left.radii[opposite], right.radii[opposite])
}

pub fn Leg.new(rings: [Ring], breaking_thickness: Thickness) -> Leg fails BadBlank {
  claim succeeds == (rings.size > 0 and holds_throughout(rings, breaking_thickness))
  claim if succeeds {
    result.rings == rings
      and result.breaking_thickness == breaking_thickness
      and result.snapped_at is none
  }

  if rings.is_empty() { fail :empty }
  for at in 0..rings.size {
    if is_too_thin(rings, at, breaking_thickness) { fail :too_thin(at) }
  }

  Leg { rings, breaking_thickness }
}

// Cuts each of these sectors down to the edge, and returns what came off. The cut ends where the
// leg snaps.
pub fn Leg.shave(edit self, edge: Edge, passed: [Sector]) -> List<Shaving> {
  require edge.first_ring + edge.radii.size <= @rings.size

  claim nothing_grew(old @rings, @rings)
  claim every ring: Int, sector: Int, height: Int {
    times_reported(result, ring, sector, height) + Int(has_cell(@rings, ring, sector, height))
      == Int(has_cell(old @rings, ring, sector, height))
  }

  claim every shaving in result {
    passed.has(shaving.sector)
      and 0 <= shaving.ring - edge.first_ring < edge.radii.size
      and shaving.inner == edge.radius(shaving.ring - edge.first_ring, shaving.sector)
      and shaving.inner < shaving.outer
  }

  claim every shaving in result {
    shaving.ring < @rings.size and shaving.outer <= (old @rings)[shaving.ring].radii[shaving.sector]
  }

  claim if @snapped_at is none {
    every sector in passed {
      every offset in 0..edge.radii.size {
        @rings[edge.first_ring + offset].radii[sector] <= edge.radius(offset, sector)
      }
    }
  }

  claim if passed.is_empty() { @rings == old @rings }
  claim every ring in 0..@rings.size {
    @rings[ring] == (old @rings)[ring] or any shaving in result { shaving.ring == ring }
  }

  claim if old @snapped_at is none and @snapped_at is some(at) {
    result.last() is some(last) and last.ring == at
  }

  var shavings = List<Shaving>()
  for sector in passed {
    for offset in 0..edge.radii.size {
      if @lower(edge.first_ring + offset, sector, edge.radius(offset, sector)) is some(shaving) {
        shavings.push(shaving)
      }
    }
  }

  shavings
}

// Cuts one radius down to `inner`, and returns what came off.
fn Leg.lower(edit self, ring: Size, sector: Sector, inner: Size) -> Shaving? {
  require ring < @rings.size

  outer = @rings[ring].radii[sector]
  if @snapped_at is not none or outer <= inner { return none }

  @rings[ring].radii[sector] = inner

  // The leg was whole, so it can only be too thin through this sector. At an end of the leg, the
  // ring stands in for its missing neighbor.
  before = joint_thickness(@rings[max(ring - 1, 0)], @rings[ring], sector)
  after = joint_thickness(@rings[ring], @rings[min(ring + 1, @rings.size - 1)], sector)
  if min(before, after) < @breaking_thickness { @snapped_at = ring }
  Shaving { ring, sector, inner, outer }
}
