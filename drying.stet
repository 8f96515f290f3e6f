// Green wood shrinks about twice as much along its growth rings as across them, so a leg that was
// turned round dries oval. A leg is cleft from the side of a log, so its growth rings are taken to
// be straight.

import math { tau }
import ./leg { Radius, Ring, Sector, nothing_grew, sectors }

// The share of its green width that wood loses.
pub type Shrinkage = F64 where 0.0 <= it <= 0.5

pub data Drying {
  // Across the growth rings.
  radial: Shrinkage,
  // Along the growth rings.
  tangential: Shrinkage,
  // The sector that faced the bark.
  bark_sector: Sector,
}

// Returns how ash shrinks as it dries indoors, with the bark at sector 0.
export fn Drying.ash() -> Drying { Drying { radial: 0.035, tangential: 0.065, bark_sector: 0 } }

const million = 1_000_000

type Millionths = Int where 0 <= it <= million

// Returns the radius of the ellipse that a unit circle dries to.
fn Drying.share_left(self, sector: Sector) -> Millionths {
  from_bark = tau * F64(sector - @bark_sector) / F64(sectors)
  share = 1.0 / (from_bark.cos() / (1.0 - @radial)).hypot(from_bark.sin() / (1.0 - @tangential))
  (share * F64(million)).round().to_int(0, million) else panic("the ellipse lies inside the circle")
}

fn shrink(radius: Radius, share: Millionths) -> Radius {
  claim result <= radius

  (radius * share + million / 2) / million
}

pub fn Drying.apply(self, green: [Ring]) -> List<Ring> {
  claim nothing_grew(green, result)

  shares = List.filled_by(sectors, sector => @share_left(sector))
  green.map(ring => {
    var dry = ring
    for sector in 0..sectors {
      dry.radii[sector] = shrink(ring.radii[sector], shares[sector])
    }

    dry
  })
}
