// What the other proofs need to know about straight lines.
import /src/rays { Edge, Line, Ray }

pub spec fn clearance(line: Line, edge: Edge) -> Int { line.above(edge.position, edge.height) }

pub spec fn grazes(line: Line, edge: Edge) -> Bool { clearance(line, edge) == 0 }

// The edge's point lies between the two lines, or on either of them.
pub spec fn straddle(upper: Line, lower: Line, edge: Edge) -> Bool {
  clearance(upper, edge) >= 0 >= clearance(lower, edge)
}

// A point that lies between two lines says which of them is higher there.
proof fn compare_at(a: Line, b: Line, edge: Edge) {
  claim if straddle(a, b, edge) { a.above_line(b, edge.position) >= 0 }
  claim if straddle(b, a, edge) { a.above_line(b, edge.position) <= 0 }
  claim if a.above_line(b, edge.position) == 0 and (straddle(a, b, edge) or straddle(b, a, edge)) {
    grazes(a, edge) and grazes(b, edge)
  }

  // Both runs are positive, so the gap takes its sign from the two clearances.
  prove a.above_line(b, edge.position) == clearance(a, edge) * b.run - clearance(b, edge) * a.run
}

// Two lines can't swap sides and then swap back, unless they only touch.
pub proof fn cross_once(a: Line, b: Line, first: Edge, middle: Edge, last: Edge) {
  require first.position <= middle.position <= last.position
  claim if (straddle(a, b, first) and straddle(b, a, middle) and straddle(a, b, last))
      or (straddle(b, a, first) and straddle(a, b, middle) and straddle(b, a, last)) {
    (first.position == middle.position or (grazes(a, last) and grazes(b, last)))
      and (middle.position == last.position or (grazes(a, first) and grazes(b, first)))
  }

  compare_at(a, b, first)
  compare_at(a, b, middle)
  compare_at(a, b, last)
}

// Of two lines through a pivot, the one that's higher at a later position is higher at all later
// ones, and lower at all earlier ones.
proof fn turn_about(upper: Line, lower: Line, pivot: Int, later: Int, position: Int) {
  require pivot < later, upper.above_line(lower, pivot) == 0, upper.above_line(lower, later) >= 0
  claim if position <= pivot { upper.above_line(lower, position) <= 0 }
  claim if position >= pivot { upper.above_line(lower, position) >= 0 }
}

// A line that lies between two others, through the same pivot, clears any edge that both do.
pub proof fn between_clears(
  upper: Line,
  line: Line,
  lower: Line,
  pivot: Edge,
  later: Edge,
  edge: Edge,
) {
  require pivot.position < later.position, grazes(line, later), straddle(upper, lower, later)
  require grazes(upper, pivot), grazes(line, pivot), grazes(lower, pivot)
  require upper.clears(edge), lower.clears(edge)
  claim line.clears(edge)

  compare_at(upper, line, later)
  compare_at(upper, line, edge)
  turn_about(upper, line, pivot.position, later.position, edge.position)
  compare_at(line, lower, later)
  compare_at(line, lower, edge)
  turn_about(line, lower, pivot.position, later.position, edge.position)
}

// A ray that grazes a low edge and a high one bounds, from there on, every line that clears both.
pub proof fn diagonal_bounds(ray: Ray, line: Line, position: Int) {
  require ray.from.side != ray.to.side, ray.to.position <= position
  require line.clears(ray.from), line.clears(ray.to)
  claim if ray.to.side == :low { line.above_line(ray.line(), position) >= 0 }
  claim if ray.to.side == :high { line.above_line(ray.line(), position) <= 0 }

  compare_at(line, ray.line(), ray.from)
  compare_at(line, ray.line(), ray.to)
}

pub proof fn stays_above(upper: Line, lower: Line, position: Int, height: Int) {
  require upper.above_line(lower, position) >= 0
  claim if lower.above(position, height) >= 0 { upper.above(position, height) >= 0 }
  claim if upper.above(position, height) <= 0 { lower.above(position, height) <= 0 }

  prove upper.above_line(lower, position)
    == upper.above(position, height) * lower.run - lower.above(position, height) * upper.run
}
