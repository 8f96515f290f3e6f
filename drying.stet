// Green wood shrinks about twice as much along its growth rings as across them, so a leg that was
// turned round dries oval. A leg is cleft from the side of a log, so its growth rings are taken to
// be straight.

part proofs/drying

import ./leg { Radius, Ring, Sector, nothing_grew, sectors }
import ./trig { Share, cosine_squared }

// The moisture above which wood keeps its size, in percent.
export const green_moisture = 30.0

// The moisture of wood that has dried indoors, in percent.
export const indoor_moisture = 10.0

// A reading of the moisture meter, in percent.
pub type Moisture = F64 where 0.0 <= it <= 200.0

pub data Readings {
  // The wood's moisture on the lathe.
  turned: Moisture,
  // Its moisture at the time that the preview shows.
  later: Moisture,
}

pub const green_to_indoors = Readings { turned: green_moisture, later: indoor_moisture }

// The share of its green width that wood loses as it dries from 30% to 10%.
pub type Shrinkage = F64 where 0.0 <= it <= 0.5

pub data Drying {
  // Across the growth rings.
  radial: Shrinkage,
  // Along the growth rings.
  tangential: Shrinkage,
  // The sector that faced the bark.
  bark_sector: Sector,
}

// Returns how ash shrinks as it dries indoors, with the bark at sector 0.
export fn Drying.ash() -> Drying { Drying { radial: 0.035, tangential: 0.065, bark_sector: 0 } }

// Returns how far the wood shrinks between the readings, as a multiple of its `Shrinkage`.
fn Readings.scale(self) -> F64 {
  claim 0.0 <= result <= 1.5

  drop = min(@turned, green_moisture) - min(@later, green_moisture)

  // Wood that gets wetter would swell, but no radius may grow in a preview. See NOTES.md.
  max(drop, 0.0) / (green_moisture - indoor_moisture)
}

// The share of its width on the lathe that wood loses between two readings.
type Loss = F64 where 0.0 <= it <= 0.75

// What a round section dries to.
data Oval { radial: Loss, tangential: Loss, bark_sector: Sector }

fn Drying.oval(self, readings: Readings) -> Oval {
  // **Readings of 30 and 10 use the shrinkages as given.**
  claim if readings.turned >= 30.0 and readings.later == 10.0 {
    result == Oval { radial: @radial, tangential: @tangential, bark_sector: @bark_sector }
  }

  scale = readings.scale()
  Oval { radial: @radial * scale, tangential: @tangential * scale, bark_sector: @bark_sector }
}

const million = 1_000_000

type Millionths = Int where 0 <= it <= million

// Returns the radius of the ellipse that a unit circle dries to.
fn Oval.share_left(self, sector: Sector) -> Millionths {
  @ellipse_radius(cosine_squared((sector - @bark_sector) * 360 / sectors))
}

// `across` is the squared cosine of the angle from the bark.
fn Oval.ellipse_radius(self, across: Share) -> Millionths {
  inverse_square = axis_term(across, @radial) + axis_term(1.0 - across, @tangential)

  // The ellipse lies inside the circle, apart from rounding.
  prove 0.999_999_9 <= inverse_square <= 35.0
  (F64(million) / inverse_square.sqrt()).round().to_int(0, million) else never
}

fn axis_term(weight: Share, loss: Loss) -> F64 {
  claim weight <= result <= 17.0

  weight / (1.0 - loss).powi(2)
}

fn shrink(radius: Radius, share: Millionths) -> Radius {
  claim result <= radius
  claim if share == million { result == radius }

  (radius * share + million / 2) / million
}

pub fn Drying.apply(self, green: [Ring], readings: Readings) -> List<Ring> {
  claim nothing_grew(green, result)
  claim every ring in 0..green.size {
    every sector in 0..sectors {
      result[ring].radii[sector]
        == shrink(green[ring].radii[sector], @oval(readings).share_left(sector))
    }
  }

  oval = @oval(readings)
  shares = List.filled_by(sectors, sector => oval.share_left(sector))
  green.map(ring => {
    var dry = ring
    for sector in 0..sectors {
      dry.radii[sector] = shrink(ring.radii[sector], shares[sector])
    }

    dry
  })
}
