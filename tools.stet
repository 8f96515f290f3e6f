// The learner's tools, and how worn their edges are. Only this module can change a tool's wear.

import ./trig { Share }

// How many tools there are that wear.
export const tool_count = 8

// The wear of an edge that can get no duller.
export const blunt = 1_000_000_000

// A tool's number. Tool 0 never wears.
pub type Tool = Int where 0 <= it <= tool_count

// In points, from 0 for a keen edge.
pub type Wear = Int where 0 <= it <= blunt

// Passes of the honing stone.
pub type Passes = Int where 0 <= it <= 100

const points_per_pass = 50_000_000

// Returns a wear as a share of blunt.
pub fn dullness(wear: Wear) -> Share { F64(wear) / F64(blunt) }

// Tool 1 comes first, since tool 0 has no wear to keep.
pub type Toolkit { points: [Wear; tool_count] }

pub fn Toolkit.new(points: [Wear; tool_count]) -> Toolkit { Toolkit { points } }

pub fn Toolkit.wear(self, tool: Tool) -> Wear {
  if tool == 0 { 0 } else { @points[tool - 1] }
}

pub fn Toolkit.hone(edit self, tool: Tool, passes: Passes) {
  if tool == 0 { return }
  @points[tool - 1] = max(@points[tool - 1] - passes * points_per_pass, 0)
}
