// What the leg is made of.

// A kind of green wood.
pub data Timber {
  // In kilograms per cubic meter.
  density: F64,
  // The force that it takes to cut, in newtons for each square millimeter of the shaving's section.
  hardness: F64,
} where 0.0 < density <= 10_000.0 and 1.0 <= hardness <= 1000.0

// Returns fresh ash, which is a usual wood for chair legs.
export fn Timber.green_ash() -> Timber { Timber { density: 850.0, hardness: 12.0 } }
