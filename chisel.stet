// Works out how deep the chisel goes, and how hard the wood pushes back.
//
// A hand can't follow a spinning surface, so the blade rides all the way round on the wood that its
// edge meets first. Pressure and angle sink the edge below that by its bite. That's why a rough
// blank loses its corners first.

part chisel_terms

import ./drive { Drag, Load, Newtons }
import ./leg { Edge, Radius, Ring, Sector, max_radius, ring_width, sectors }
import ./timber { Timber }
import ./tools { Tool, Wear, blunt, dullness }
import ./trig { Share, sine }

// The shape of a cutting edge, in micrometers.
pub data Blade {
  width: Int,
  // How far the corners stand back from the middle of the edge. It's 0 for a flat chisel.
  sweep: Int,
} where ring_width <= width <= 200_000 and 0 <= sweep <= 200_000

// How the learner holds the tool. Lengths are in micrometers.
pub data Chisel {
  blade: Blade,
  // From the start of the leg to the middle of the edge. It may be off either end.
  along: i32,
  // The closest that the learner lets the edge come to the axis.
  distance: Radius,
  // How far the bevel is lifted off the wood, in degrees. At 0 or less it only rubs.
  angle: F64,
  // How hard the tool is pushed toward the axis.
  pressure: Newtons,
  // Which tool is in hand. Tool 0 never wears.
  tool: Tool = 0,
} where -90.0 <= angle <= 90.0

// What the chisel would do to the sectors that are about to pass it.
pub data Cut { edge: Edge, drag: Drag }

// Whether the cut scars the leg as these sectors pass the tool.
pub fn Cut.gouges(self, passed: [Sector]) -> Bool { passed.any(sector => @edge.gouged.has(sector)) }

// At the angle that bites most, each newton of pressure holds the edge in a cut of this many.
const bite_per_newton = 4.0

// The friction of a steel bevel on wet wood.
const bevel_friction = 0.3

// Returns the first ring under the blade, and the one after the last.
fn Chisel.span(self, ring_count: Size) -> (Size, Size) {
  claim result.0 <= result.1 <= ring_count and result.1 - result.0 <= 200
  claim every ring in 0..ring_count { is_under(self, ring) == (result.0 <= ring < result.1) }

  twice_middle = 2 * Int(@along) - ring_width
  first = (twice_middle - @blade.width).ceil_div(2 * ring_width)
  end = (twice_middle + @blade.width).ceil_div(2 * ring_width)
  (first.clamp(0, ring_count), end.clamp(0, ring_count))
}

// Returns how far the edge stands back from its tip at a ring that's under it. It's a parabola.
fn Chisel.setback(self, ring: Int) -> Radius {
  proved require is_under(self, ring)

  claim result == curve(self, ring)

  twice_offset = (2 * ring + 1) * ring_width - 2 * Int(@along)
  width_squared = @blade.width * @blade.width
  prove 0 <= twice_offset * twice_offset <= width_squared <= 200_000 * 200_000
  (@blade.sweep * (twice_offset * twice_offset) + width_squared / 2) / width_squared
}

// More than the most pressure gives with the narrowest blade in the softest wood.
const max_bite = 1 << 26

// The most that an edge takes in one pass, in micrometers.
type Bite = Int where 0 <= it <= max_bite

fn Chisel.bite(self, timber: Timber, wear: Wear) -> Bite {
  claim is_dulled(result, @keen_bite(timber), wear)

  dulled(@keen_bite(timber), wear)
}

// **Held the same way, a duller edge never has a deeper bite.**
pub proof fn duller_bites_no_deeper(chisel: Chisel, timber: Timber, keener: Wear, duller: Wear) {
  require keener <= duller

  claim chisel.bite(timber, duller) <= chisel.bite(timber, keener)
}

// Takes three quarters of the dullness off a bite. It's in integers so that halves round up
// exactly.
fn dulled(bite: Bite, wear: Wear) -> Bite {
  (bite * (4 * blunt - 3 * wear) + 2 * blunt) / (4 * blunt)
}

fn Chisel.keen_bite(self, timber: Timber) -> Bite {
  claim if @angle <= 0.0 or @pressure == 0.0 { result == 0 }
  claim if @angle > 0.0 { is_bite(result, self, sine(2.0 * @angle), timber) }

  if @angle <= 0.0 { 0 } else { @bite_with(sine(2.0 * @angle), timber) }
}

// `keenness` is how well the edge bites at its angle, as a share of the best.
fn Chisel.bite_with(self, keenness: Share, timber: Timber) -> Bite {
  claim is_bite(result, self, keenness, timber)
  claim if @pressure == 0.0 { result == 0 }

  force = bite_per_newton * @pressure * keenness
  square_micrometers = force / timber.hardness * 1e6
  (square_micrometers / F64(@blade.width)).round().to_int(0, max_bite) else never
}

// Returns the deepest cut that the bevel supports, in micrometers. It's less at a steep angle.
pub fn Chisel.safe_depth(self) -> Radius {
  claim 272 <= result <= 1500
  claim F64(result) * (20.0 + max(@angle, 0.0)) <= 30_000.001
  claim F64(result + 1) * (20.0 + max(@angle, 0.0)) >= 29_999.999

  (1500.0 / (1.0 + max(@angle, 0.0) / 20.0)).to_int(0, max_radius) else never
}

// Whether a sector of these rings stands more than `depth` above any of these radii.
fn is_deeper_than(depth: Radius, rings: [Ring], radii: [Size], sector: Sector) -> Bool {
  require rings.size == radii.size

  claim result == any at, inner in radii { rings[at].radii[sector] - inner > depth }

  for at, inner in radii {
    if rings[at].radii[sector] - inner > depth { return true }
  }

  false
}

// Rests the edge on these rings. Returns how far its tip is from the axis, and the radius of the
// highest wood that it touches.
fn rest_on(rings: [Ring], setbacks: [Radius]) -> (Radius, Radius) {
  require rings.size == setbacks.size

  claim result.0 <= result.1
  claim every at, ring in rings {
    every radius in ring.radii {
      radius <= result.0 + setbacks[at] and (radius < result.0 + setbacks[at] or radius <= result.1)
    }
  }

  claim result.0 == 0 or any at, ring in rings {
    result.1 == result.0 + setbacks[at] and any radius in ring.radii { radius == result.1 }
  }

  var rest: Radius = 0, touched: Radius = 0
  for at, ring in rings {
    top = highest(ring)
    height = top - setbacks[at]
    if height > rest or (height == rest and top > touched) {
      rest = height
      touched = top
    }
  }

  (rest, touched)
}

fn highest(ring: Ring) -> Radius {
  claim every radius in ring.radii { radius <= result }
  claim any radius in ring.radii { radius == result }

  ring.radii.max() else never
}

// The wood that stands above an edge. Its mean section is in square millimeters, and `radius` is
// the mean radius of the surface over its cells.
data Chip { section: F64, radius: Radius } where 0.0 <= section <= 2e7 and radius > 0

fn chip_above(edge: Edge, rings: [Ring], ahead: [Sector]) -> Chip? {
  require rings.size == edge.radii.size <= 200, 0 < ahead.size <= sectors

  claim (result is not none) == any at, ring in rings {
    any sector in ahead { ring.radii[sector] > edge.radius(at, sector) }
  }

  claim if result is some(chip) { chip.section >= 1e-5 }

  var cells = 0, moment = 0
  for at, ring in rings {
    invariant 0 <= cells <= at * sectors * max_radius and cells <= moment <= cells * max_radius

    spec before = cells
    for done, sector in ahead {
      invariant (cells > before)
        == any earlier in ahead[..done] { ring.radii[earlier] > edge.radius(at, earlier) }

      outer = ring.radii[sector]
      depth = max(outer - edge.radius(at, sector), 0)
      cells += depth
      moment += depth * outer
    }
  }

  if cells == 0 { return none }
  Chip { section: F64(cells * ring_width) / 1e6 / F64(ahead.size), radius: moment / cells }
}

// Plans the cut through the sectors `ahead`. Returns none if the chisel is clear of the wood.
pub fn Chisel.plan(self, rings: [Ring], timber: Timber, wear: Wear, ahead: [Sector]) -> Cut? {
  require 0 < ahead.size <= sectors

  claim if result is some(cut) {
    cut.edge.first_ring + cut.edge.radii.size <= rings.size
      and every ring in cut.edge.first_ring..cut.edge.first_ring + cut.edge.radii.size {
        is_under(self, ring)
      }
  }

  spec aim = intended_tip(self, rings, timber, wear)

  claim (result is none) == (ride_height(self, rings) <= @distance)
  claim if result is some(cut) { lies_at(self, cut.edge, rings.size, aim) }
  claim if result is some(cut) {
    every sector in 0..sectors {
      cut.edge.gouged.has(sector)
        == (ahead.has(sector) and stands_above(self, rings, sector, aim + @safe_depth()))
    }
  }

  claim if result is some(cut) {
    (cut.drag.forward.cutting > 0.0)
      == any sector in ahead { stands_above(self, rings, sector, aim) }
  }

  // **Against a return, the chisel drags at the highest wood that it touches.**
  claim if result is some(cut) {
    is_backward_load(cut.drag.backward, self, rings, timber, wear)
  }

  (first, end) = @span(rings.size)
  under = rings[first..end]
  setbacks = List.filled_by(under.size, at => @setback(first + at))
  (rest, touched) = rest_on(under, setbacks)
  prove rest == ride_height(self, rings)
  room = rest - @distance
  if room <= 0 { return none }
  prove is_highest_touched(touched, self, rings)

  bite = @bite(timber, wear)
  tip = rest - min(bite, room)
  radii: List<Size> = setbacks.map(setback => tip + setback)
  safe_depth = @safe_depth()
  gouged = ahead.filter(sector => is_deeper_than(safe_depth, under, radii, sector))
  edge = Edge { first_ring: first, radii, gouged }
  chip = chip_above(edge, under, ahead) else Chip { section: 0.0, radius: touched }

  cutting = chip.cutting_force(timber, wear, sine(@angle.abs()))
  rubbing = @rubbing_force(room, bite)
  forward = Load { cutting, rubbing, arm: meters(chip.radius) }

  // Wood that turns backward isn't cut, so there the bevel drags on the wood that it rests on.
  backward = Load { cutting: 0.0, rubbing, arm: meters(touched) }
  Cut { edge, drag: Drag { forward, backward } }
}

// `steepness` is the sine of the tool's angle.
fn Chip.cutting_force(self, timber: Timber, wear: Wear, steepness: Share) -> F64 {
  claim 0.0 <= result <= 1e12
  claim if @section >= 1e-5 { result > 0.0 }
  claim if @section == 0.0 { result == 0.0 }

  // A steep edge scrapes, which takes up to twice the force of slicing. A dull one takes up to
  // twice as much again.
  keen_force = @section * timber.hardness * (1.0 + steepness.powi(2))
  keen_force * (1.0 + dullness(wear))
}

// `room` is how far the learner lets the edge sink. If that's short of its bite, their hand takes
// the rest of the pressure.
fn Chisel.rubbing_force(self, room: Radius, bite: Bite) -> Newtons {
  proved require room > 0

  bevel_friction * @pressure * (if room < bite { fraction(room, bite) } else { 1.0 })
}

fn fraction(part: Size, whole: Size) -> Share {
  proved require 0 < part < whole <= 1 << 32

  F64(part) / F64(whole)
}

fn meters(radius: Radius) -> F64 { F64(radius) / 1e6 }
