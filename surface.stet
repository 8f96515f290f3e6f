// How well the wood was cut, at each spot. A spot is one sector of one ring.

import ./leg { Shaving, sectors }

// What the latest shaving left at a spot.
pub type Finish =
  // No shaving has come off.
  | uncut
  | clean
  // The edge was at least half blunt, or the step gouged or snapped the leg.
  | torn

// The finish of a ring, sector by sector.
pub data RingFinish { spots: [Finish; sectors] = [:uncut; sectors] }

// Whether each spot that one of these shavings came from has a finish, and the rest are as before.
pub spec fn is_marked(
  before: [RingFinish],
  after: [RingFinish],
  shavings: [Shaving],
  finish: Finish,
) -> Bool {
  opaque

  after.size == before.size and every ring in 0..before.size {
    every sector in 0..sectors {
      is_shaved = any shaving in shavings { shaving.ring == ring and shaving.sector == sector }
      after[ring].spots[sector] == (if is_shaved { finish } else { before[ring].spots[sector] })
    }
  }
}

// Gives a finish to each spot that one of these shavings came from.
pub fn mark(edit rings: List<RingFinish>, shavings: [Shaving], finish: Finish) {
  proved require every shaving in shavings { shaving.ring < rings.size }

  claim rings.size == (old rings).size
  claim is_marked(old rings, rings, shavings, finish)

  for shaving in shavings { rings[shaving.ring].spots[shaving.sector] = finish }
}
