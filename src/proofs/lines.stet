// What the other proofs need to know about straight lines.
import /src/rays { Limit, Line, Ray }

// How far the line passes above a limit. Far enough upstream, a line is above those that climb
// more.
pub spec fn clearance(line: Line, limit: Limit) -> Int {
  match limit {
    :edge(edge) => line.above(edge.position, edge.height)
    :slope_low(slope) | :slope_high(slope) => -line.above_slope(slope)
  }
}

// How far one line is above another, where the limit is.
pub spec fn gap(a: Line, b: Line, limit: Limit) -> Int {
  match limit {
    :edge(edge) => a.above_line(b, edge.position)
    :slope_low(_) | :slope_high(_) => b.rise_per_meter() * a.run - a.rise_per_meter() * b.run
  }
}

// The limit lies between the two lines, or on either of them.
pub spec fn straddle(upper: Line, lower: Line, limit: Limit) -> Bool {
  clearance(upper, limit) >= 0 >= clearance(lower, limit)
}

// A limit that lies between two lines says which of them is higher there.
proof fn compare_at(a: Line, b: Line, limit: Limit) {
  claim if straddle(a, b, limit) { gap(a, b, limit) >= 0 }
  claim if straddle(b, a, limit) { gap(a, b, limit) <= 0 }
  claim if gap(a, b, limit) == 0 and (straddle(a, b, limit) or straddle(b, a, limit)) {
    a.grazes(limit) and b.grazes(limit)
  }

  // Both runs are positive, so the gap takes its sign from the two clearances.
  prove gap(a, b, limit) == clearance(a, limit) * b.run - clearance(b, limit) * a.run
}

// How fast one line climbs away from another, times both of their runs.
spec fn drift(a: Line, b: Line) -> Int { a.rise * b.run - b.rise * a.run }

// The gap grows steadily with the drift, so it has the opposite sign far enough upstream.
proof fn gap_is_linear(a: Line, b: Line, limit: Limit) {
  claim gap(a, b, limit)
    == if limit is :edge(edge) {
      a.above_line(b, 0) + drift(a, b) * edge.position
    } else {
      -1_000_000 * drift(a, b)
    }
}

proof fn gap_crosses_once(a: Line, b: Line, first: Limit, middle: Limit, last: Limit) {
  require first.rank() <= middle.rank() <= last.rank()
  claim if (gap(a, b, first) >= 0 and gap(a, b, middle) <= 0 and gap(a, b, last) >= 0)
      or (gap(a, b, first) <= 0 and gap(a, b, middle) >= 0 and gap(a, b, last) <= 0) {
    (first.rank() == middle.rank() or gap(a, b, last) == 0)
      and (middle.rank() == last.rank() or gap(a, b, first) == 0)
  }

  gap_is_linear(a, b, first)
}

// Two lines can't swap sides and then swap back, unless they only touch.
pub proof fn cross_once(a: Line, b: Line, first: Limit, middle: Limit, last: Limit) {
  require first.rank() <= middle.rank() <= last.rank()
  claim if (straddle(a, b, first) and straddle(b, a, middle) and straddle(a, b, last))
      or (straddle(b, a, first) and straddle(a, b, middle) and straddle(b, a, last)) {
    (first.rank() == middle.rank() or (a.grazes(last) and b.grazes(last)))
      and (middle.rank() == last.rank() or (a.grazes(first) and b.grazes(first)))
  }

  compare_at(a, b, first)
  compare_at(a, b, middle)
  compare_at(a, b, last)
  gap_crosses_once(a, b, first, middle, last)
}

// Of two lines through a pivot, the one that's higher at a later position is higher at all later
// ones, and lower at all earlier ones.
proof fn turn_about(upper: Line, lower: Line, pivot: Limit, later: Limit, limit: Limit) {
  require pivot.rank() < later.rank(), gap(upper, lower, pivot) == 0, gap(upper, lower, later) >= 0
  claim if limit.rank() <= pivot.rank() { gap(upper, lower, limit) <= 0 }
  claim if limit.rank() >= pivot.rank() { gap(upper, lower, limit) >= 0 }
}

// A line that lies between two others, through the same pivot, clears any limit that both do.
pub proof fn between_clears(
  upper: Line,
  line: Line,
  lower: Line,
  pivot: Limit,
  later: Limit,
  limit: Limit,
) {
  require pivot.rank() < later.rank(), line.grazes(later), straddle(upper, lower, later)
  require upper.grazes(pivot), line.grazes(pivot), lower.grazes(pivot)
  require upper.clears(limit), lower.clears(limit)
  claim line.clears(limit)

  compare_at(upper, line, later)
  compare_at(upper, line, limit)
  turn_about(upper, line, pivot, later, limit)
  compare_at(line, lower, later)
  compare_at(line, lower, limit)
  turn_about(line, lower, pivot, later, limit)
}

// A ray that grazes a low limit and a high one bounds, from there on, every line that clears both.
pub proof fn diagonal_bounds(ray: Ray, line: Line, position: Int) {
  require ray.from.side() != ray.to.side, ray.to.position <= position
  require line.clears(ray.from), line.clears(:edge(ray.to))
  claim if ray.to.side == :low { line.above_line(ray.line(), position) >= 0 }
  claim if ray.to.side == :high { line.above_line(ray.line(), position) <= 0 }

  // The line is on one side of the ray at the first limit, and on the other at the second.
  compare_at(line, ray.line(), ray.from)
  compare_at(line, ray.line(), :edge(ray.to))

  // The gap between them changes steadily, even from a slope limit that's infinitely far upstream.
  gap_is_linear(line, ray.line(), ray.from)

  // The line has crossed the ray by the second limit, and only drifts farther from it after that.
  prove if ray.to.side == :low {
    drift(line, ray.line()) >= 0
  } else {
    drift(line, ray.line()) <= 0
  }
}

pub proof fn stays_above(upper: Line, lower: Line, position: Int, height: Int) {
  require upper.above_line(lower, position) >= 0
  claim if lower.above(position, height) >= 0 { upper.above(position, height) >= 0 }
  claim if upper.above(position, height) <= 0 { lower.above(position, height) <= 0 }

  prove upper.above_line(lower, position)
    == upper.above(position, height) * lower.run - lower.above(position, height) * upper.run
}
