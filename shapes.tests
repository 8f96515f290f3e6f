// Shapes that several modules' tests start from.

import ./leg { Radius, Ring, sectors }

pub fn cylinder(length: Size, radius: Radius) -> List<Ring> {
  List.filled(length, Ring { radii: [radius; sectors] })
}
