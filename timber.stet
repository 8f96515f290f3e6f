// What the leg is made of.

import math { tau }
import ./leg { Radius, Ring, Shaving, ring_width, sectors }

// A kind of green wood.
pub data Timber {
  // In kilograms per cubic meter.
  density: F64,
  // The force that it takes to cut, in newtons for each square millimeter of the shaving's section.
  hardness: F64,
} where 0.0 < density <= 10_000.0 and 1.0 <= hardness <= 1000.0

// Returns fresh ash, which is a usual wood for chair legs.
export fn Timber.green_ash() -> Timber { Timber { density: 850.0, hardness: 12.0 } }

// A moment of inertia about the lathe's axis, in SI units. No list has enough rings to reach this.
pub type Inertia = F64 where 0.0 <= it <= 1e17

pub fn Timber.inertia(self, rings: [Ring]) -> Inertia {
  var total = 0.0
  for at, ring in rings {
    invariant 0.0 <= total <= 100.0 * F64(at)

    total += @ring_inertia(ring)
  }

  total
}

fn Timber.ring_inertia(self, ring: Ring) -> F64 {
  claim 0.0 <= result <= F64(sectors)

  var total = 0.0
  for at, radius in ring.radii {
    invariant 0.0 <= total <= F64(at)

    total += @wedge_inertia(radius)
  }

  total
}

pub fn Timber.inertia_lost(self, shavings: [Shaving]) -> F64 {
  proved require every shaving in shavings { shaving.inner < shaving.outer }

  claim result >= 0.0

  var total = 0.0
  for shaving in shavings {
    invariant total >= 0.0

    total += @wedge_inertia(shaving.outer) - @wedge_inertia(shaving.inner)
  }

  total
}

// A wedge is one sector of one ring.
fn Timber.wedge_inertia(self, radius: Radius) -> F64 {
  claim 0.0 <= result <= 0.25

  @density * (F64(ring_width) / 1e6) * (tau / F64(sectors)) * (F64(radius) / 1e6).powi(4) / 4.0
}
