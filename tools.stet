// The learner's tools, and how worn their edges are. Only this module can change a tool's wear.

import ./drive { Turn }
import ./leg { Shaving, cells_in }

// How many tools there are that wear.
export const tool_count = 8

// The wear of an edge that can get no duller.
export const blunt = 1_000_000_000

// A tool's number. Tool 0 never wears.
pub type Tool = Int where 0 <= it <= tool_count

// In points, from 0 for a keen edge.
pub type Wear = Int where 0 <= it <= blunt

// Passes of the honing stone.
pub type Passes = Int where 0 <= it <= 100

const points_per_pass = 50_000_000
const points_per_gouged_cell = 100

// For each degree that the wood turns back, and each newton of resistance.
const points_per_return = 500.0

// Returns a wear as a share of blunt.
pub fn dullness(wear: Wear) -> F64 { F64(wear) / F64(blunt) }

// Returns what it costs an edge to cut these shavings. Nothing costs more than a whole edge.
pub fn cutting_cost(shavings: [Shaving], is_gouging: Bool) -> Wear {
  proved require every shaving in shavings { shaving.inner < shaving.outer }

  claim result == min(cells_in(shavings) * (if is_gouging { 100 } else { 1 }), blunt)

  points_per_cell = if is_gouging { points_per_gouged_cell } else { 1 }
  var cost: Wear = 0
  for shaving in shavings {
    cost = min(cost + points_per_cell * (shaving.outer - shaving.inner), blunt)
  }

  cost
}

// Whether these points are 500 for each degree turned back and each newton, to the nearest point,
// or else all the room that was left.
pub spec fn is_return_cost(points: Int, turn: Turn, resistance: F64, room: Int) -> Bool {
  opaque

  exact = 500.0 * F64(-turn) * resistance / 1e6
  if exact >= F64(room) {
    points == room
  } else {
    if exact >= 0.0 { (F64(points) - exact).abs() <= 0.501 }
  }
}

// Returns what it costs an edge to have the wood turn back over it, against this many newtons.
pub fn return_cost(turn: Turn, resistance: F64) -> Wear {
  proved require turn < 0

  claim every room in 0..=blunt { is_return_cost(min(result, room), turn, resistance, room) }

  (points_per_return * F64(-turn) * resistance / 1e6).round().to_int_clamped(0, blunt)
}

// Tool 1 comes first, since tool 0 has no wear to keep.
pub type Toolkit { points: [Wear; tool_count] }

pub fn Toolkit.new(points: [Wear; tool_count]) -> Toolkit { Toolkit { points } }

pub fn Toolkit.wear(self, tool: Tool) -> Wear {
  if tool == 0 { 0 } else { @points[tool - 1] }
}

// Adds to a tool's wear until it's blunt, and returns how much was added.
pub fn Toolkit.wear_down(edit self, tool: Tool, cost: Wear) -> Wear {
  claim result == (if tool == 0 { 0 } else { min(cost, blunt - (old self).wear(tool)) })

  if tool == 0 { return 0 }
  added = min(cost, blunt - @points[tool - 1])
  @points[tool - 1] += added
  added
}

pub fn Toolkit.hone(edit self, tool: Tool, passes: Passes) {
  if tool == 0 { return }
  @points[tool - 1] = max(@points[tool - 1] - passes * points_per_pass, 0)
}
