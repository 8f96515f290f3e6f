// How well the wood was cut, at each spot. A spot is one sector of one ring.

import ./leg { Shaving, sectors }

// What the latest shaving left at a spot.
pub type Finish =
  // No shaving has come off.
  | uncut
  | clean
  // The edge was at least half blunt, or the step gouged or snapped the leg.
  | torn

// The finish of a ring, sector by sector.
pub data RingFinish { spots: [Finish; sectors] = [:uncut; sectors] }

// Gives a finish to each spot that one of these shavings came from.
pub fn mark(edit rings: List<RingFinish>, shavings: [Shaving], finish: Finish) {
  proved require every shaving in shavings { shaving.ring < rings.size }

  for shaving in shavings { rings[shaving.ring].spots[shaving.sector] = finish }
}
