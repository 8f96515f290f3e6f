// Green wood shrinks about twice as much along its growth rings as across them, so a leg that was
// turned round dries oval. A leg is cleft from the side of a log, so its growth rings are taken to
// be straight.

import ./leg { Radius, Ring, Sector, nothing_grew, sectors }
import ./trig { Share, cosine_squared }

// The share of its green width that wood loses.
pub type Shrinkage = F64 where 0.0 <= it <= 0.5

pub data Drying {
  // Across the growth rings.
  radial: Shrinkage,
  // Along the growth rings.
  tangential: Shrinkage,
  // The sector that faced the bark.
  bark_sector: Sector,
}

// Returns how ash shrinks as it dries indoors, with the bark at sector 0.
export fn Drying.ash() -> Drying { Drying { radial: 0.035, tangential: 0.065, bark_sector: 0 } }

const million = 1_000_000

type Millionths = Int where 0 <= it <= million

// Returns the radius of the ellipse that a unit circle dries to.
fn Drying.share_left(self, sector: Sector) -> Millionths {
  @ellipse_radius(cosine_squared((sector - @bark_sector) * 360 / sectors))
}

// `across` is the squared cosine of the angle from the bark.
fn Drying.ellipse_radius(self, across: Share) -> Millionths {
  inverse_square = axis_term(across, @radial) + axis_term(1.0 - across, @tangential)

  // The ellipse lies inside the circle, apart from rounding.
  prove 0.999_999_9 <= inverse_square <= 11.0
  (F64(million) / inverse_square.sqrt()).round().to_int(0, million) else never
}

fn axis_term(weight: Share, shrinkage: Shrinkage) -> F64 {
  claim weight <= result <= 5.0

  weight / (1.0 - shrinkage).powi(2)
}

fn shrink(radius: Radius, share: Millionths) -> Radius {
  claim result <= radius

  (radius * share + million / 2) / million
}

pub fn Drying.apply(self, green: [Ring]) -> List<Ring> {
  claim nothing_grew(green, result)

  shares = List.filled_by(sectors, sector => @share_left(sector))
  green.map(ring => {
    var dry = ring
    for sector in 0..sectors {
      dry.radii[sector] = shrink(ring.radii[sector], shares[sector])
    }

    dry
  })
}
