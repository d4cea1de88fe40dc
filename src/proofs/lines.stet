// What the polygon's proofs need to know about straight lines.
import /src/rays { Edge, Line, Ray }

pub spec fn clearance(line: Line, edge: Edge) -> Int { line.above(edge.position, edge.height) }

pub spec fn grazes(line: Line, edge: Edge) -> Bool { clearance(line, edge) == 0 }

// The edge's point lies between the two lines, or on either of them.
pub spec fn straddle(upper: Line, lower: Line, edge: Edge) -> Bool {
  clearance(upper, edge) >= 0 >= clearance(lower, edge)
}

proof fn scaling_keeps_sign(value: Int, factor: Int) {
  claim if factor == 0 or value == 0 { value * factor == 0 }
  claim if factor > 0 and value > 0 { value * factor > 0 }
  claim if factor > 0 and value < 0 { value * factor < 0 }
}

// A point that lies between two lines says which of them is higher there.
pub proof fn compare_at(a: Line, b: Line, edge: Edge) {
  claim if straddle(a, b, edge) { a.above_line(b, edge.position) >= 0 }
  claim if straddle(b, a, edge) { a.above_line(b, edge.position) <= 0 }
  claim if a.above_line(b, edge.position) == 0 and (straddle(a, b, edge) or straddle(b, a, edge)) {
    grazes(a, edge) and grazes(b, edge)
  }

  prove a.above_line(b, edge.position) == clearance(a, edge) * b.run - clearance(b, edge) * a.run

  scaling_keeps_sign(clearance(a, edge), b.run)
  scaling_keeps_sign(clearance(b, edge), a.run)
}

// The gap between two lines has no dip in it.
pub proof fn gap_is_straight(a: Line, b: Line, first: Int, middle: Int, last: Int) {
  require first <= middle <= last
  claim if a.above_line(b, first) >= 0 >= a.above_line(b, middle) and a.above_line(b, last) >= 0 {
    (first == middle or a.above_line(b, last) == 0)
      and (middle == last or a.above_line(b, first) == 0)
      and a.above_line(b, middle) == 0
  }

  claim if a.above_line(b, first) <= 0 <= a.above_line(b, middle) and a.above_line(b, last) <= 0 {
    (first == middle or a.above_line(b, last) == 0)
      and (middle == last or a.above_line(b, first) == 0)
      and a.above_line(b, middle) == 0
  }

  prove a.above_line(b, middle) * (last - first)
    == a.above_line(b, first) * (last - middle) + a.above_line(b, last) * (middle - first)

  scaling_keeps_sign(a.above_line(b, middle), last - first)
  scaling_keeps_sign(a.above_line(b, first), last - middle)
  scaling_keeps_sign(a.above_line(b, last), middle - first)
}

// Two lines can't swap sides and then swap back, unless they only touch.
pub proof fn cross_once(a: Line, b: Line, first: Edge, middle: Edge, last: Edge) {
  require first.position <= middle.position <= last.position
  claim if (straddle(a, b, first) and straddle(b, a, middle) and straddle(a, b, last))
      or (straddle(b, a, first) and straddle(a, b, middle) and straddle(b, a, last)) {
    (first.position == middle.position or (grazes(a, last) and grazes(b, last)))
      and (middle.position == last.position or (grazes(a, first) and grazes(b, first)))
  }

  compare_at(a, b, first)
  compare_at(a, b, middle)
  compare_at(a, b, last)
  gap_is_straight(a, b, first.position, middle.position, last.position)
}

// Of two lines through a pivot, the one that's higher at a later position is higher at all later
// ones, and lower at all earlier ones.
proof fn turn_about(upper: Line, lower: Line, pivot: Int, later: Int, position: Int) {
  require pivot < later, upper.above_line(lower, pivot) == 0, upper.above_line(lower, later) >= 0
  claim if position <= pivot { upper.above_line(lower, position) <= 0 }
  claim if position >= pivot { upper.above_line(lower, position) >= 0 }

  if position <= pivot {
    gap_is_straight(upper, lower, position, pivot, later)
  } else if position <= later {
    gap_is_straight(upper, lower, pivot, position, later)
  } else {
    gap_is_straight(upper, lower, pivot, later, position)
  }
}

// A line that lies between two others, through the same pivot, clears any edge that both do.
pub proof fn between_clears(
  upper: Line,
  line: Line,
  lower: Line,
  pivot: Edge,
  later: Edge,
  edge: Edge,
) {
  require pivot.position < later.position, grazes(line, later), straddle(upper, lower, later)
  require grazes(upper, pivot), grazes(line, pivot), grazes(lower, pivot)
  require upper.clears(edge), lower.clears(edge)
  claim line.clears(edge)

  compare_at(upper, line, pivot)
  compare_at(upper, line, later)
  compare_at(upper, line, edge)
  turn_about(upper, line, pivot.position, later.position, edge.position)
  compare_at(line, lower, pivot)
  compare_at(line, lower, later)
  compare_at(line, lower, edge)
  turn_about(line, lower, pivot.position, later.position, edge.position)
}

// Two lines that meet at a position are treated alike by any edge there.
pub proof fn alike_at_pivot(a: Line, b: Line, pivot: Edge, edge: Edge) {
  require grazes(a, pivot), grazes(b, pivot)
  claim if edge.position == pivot.position { a.clears(edge) == b.clears(edge) }

  compare_at(a, b, pivot)
  compare_at(a, b, edge)
}

// A ray that grazes a low edge and a high one bounds, from there on, every line that clears both.
pub proof fn diagonal_bounds(ray: Ray, line: Line, position: Int) {
  require ray.from.side != ray.to.side, ray.to.position <= position
  require line.clears(ray.from), line.clears(ray.to)
  claim if ray.to.side == :low { line.above_line(ray.line(), position) >= 0 }
  claim if ray.to.side == :high { line.above_line(ray.line(), position) <= 0 }

  compare_at(line, ray.line(), ray.from)
  compare_at(line, ray.line(), ray.to)
  gap_is_straight(line, ray.line(), ray.from.position, ray.to.position, position)
}

pub proof fn stays_above(upper: Line, lower: Line, position: Int, height: Int) {
  require upper.above_line(lower, position) >= 0
  claim if lower.above(position, height) >= 0 { upper.above(position, height) >= 0 }
  claim if upper.above(position, height) <= 0 { lower.above(position, height) <= 0 }

  prove upper.above_line(lower, position)
    == upper.above(position, height) * lower.run - lower.above(position, height) * upper.run

  scaling_keeps_sign(upper.above(position, height), lower.run)
  scaling_keeps_sign(lower.above(position, height), upper.run)
}
