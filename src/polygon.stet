// The convex polygon of ray offsets and slopes that a row of openings lets through.
//
// A point of the polygon is a ray, a side is the rays that graze one limit, and a corner is the ray
// that grazes the limits of both its sides. Limits come in order of rank, so the sides form two
// chains, of low limits and of high ones, which meet at the lowest ray and at the highest. A clip
// only changes the ends of the chains, so n clips take time in proportion to n.
import ./proofs/lines { between_clears, cross_once }
import ./rays { Edge, Limit, Line, Ray, Side, ray_through }

part proofs/polygon

pub type Polygon { lows: Deque<Limit>, highs: Deque<Limit> }
  claim is_polygon(@lows.items(), @highs.items(), :low)

pub spec fn Polygon.contains(self, line: Line) -> Bool {
  is_inside(line, @lows.items(), @highs.items())
}

pub spec fn Polygon.has_limit(self, limit: Limit) -> Bool {
  @lows.items().has(limit) or @highs.items().has(limit)
}

// The rays that pass two pairs of limits form a parallelogram.
pub fn Polygon.new(
  first_low: Limit,
  first_high: Limit,
  next_low: Edge,
  next_high: Edge,
) -> Polygon {
  proved require is_pair(first_low, first_high) and is_pair(:edge(next_low), :edge(next_high))
  proved require first_low.rank() < next_low.position
  claim every line: Line {
    result.contains(line)
      == (line.clears(first_low)
        and line.clears(first_high)
        and line.clears(:edge(next_low))
        and line.clears(:edge(next_high)))
  }

  claim every limit: Limit {
    if result.has_limit(limit) {
      [first_low, first_high, :edge(next_low), :edge(next_high)].has(limit)
    }
  }

  Polygon {
    lows: Deque.of([first_low, :edge(next_low)]),
    highs: Deque.of([first_high, :edge(next_high)]),
  }
}

// The limits are the two edges of an opening, or the two slopes of a fan.
pub spec fn is_pair(low: Limit, high: Limit) -> Bool {
  low.side() == :low and high.side() == :high and match (low, high) {
    (:edge(bottom), :edge(top)) => bottom.position == top.position and bottom.height <= top.height
    (:slope_high(most), :slope_low(least)) => least <= most
    else => false
  }
}

// These two are the extreme rays at every position from the last edge on.
pub fn Polygon.lowest(self) -> Ray {
  claim @contains(result.line()) and @has_limit(result.from) and @has_limit(:edge(result.to))
  claim result.from.side() == :high and result.to.side == :low

  tip(@lows, @highs)
}

pub fn Polygon.highest(self) -> Ray {
  claim @contains(result.line()) and @has_limit(result.from) and @has_limit(:edge(result.to))
  claim result.from.side() == :low and result.to.side == :high

  tip(@highs, @lows)
}

// Keeps the rays that clear the edge. Returns none if there aren't any.
pub fn Polygon.clipped(take self, edge: Edge) -> Polygon? {
  proved require every limit: Limit {
    if @has_limit(limit) { limit.rank() <= edge.position }
  }

  claim every line: Line {
    (result is some(left) and left.contains(line))
      == ((old self).contains(line) and line.clears(:edge(edge)))
  }

  claim every limit: Limit {
    if result is some(left) and left.has_limit(limit) {
      limit == :edge(edge) or (old self).has_limit(limit)
    }
  }

  var lows = take @lows, highs = take @highs
  has_rays = match edge.side {
    :low => clip(edit lows, edit highs, edge)
    :high => clip(edit highs, edit lows, edge)
  }

  if has_rays { Polygon { lows, highs } } else { none }
}

// Returns the ray that ends up farthest toward the side of the chain `near`.
fn tip(near: Deque<Limit>, far: Deque<Limit>) -> Ray {
  proved require near.size > 0 and far.size > 0 and far[0].rank() < near[near.size - 1].rank()

  ray_through(far[0], near[near.size - 1])
}

fn corner(chain: Deque<Limit>, at: Int) -> Ray {
  proved require 0 <= at < chain.size - 1 and chain[at].rank() < chain[at + 1].rank()

  ray_through(chain[at], chain[at + 1])
}

// `near` is the chain on the edge's own side. Returns false if the edge stops every ray.
fn clip(edit near: Deque<Limit>, edit far: Deque<Limit>, edge: Edge) -> Bool {
  proved require can_clip(near.items(), far.items(), :edge(edge))
  claim is_polygon(near.items(), far.items(), edge.side)
  claim every line: Line {
    (result and is_inside(line, near.items(), far.items()))
      == (is_inside(line, (old near).items(), (old far).items()) and line.clears(:edge(edge)))
  }

  claim every kept in near.items() { kept == :edge(edge) or (old near).items().has(kept) }
  claim every kept in far.items() { (old far).items().has(kept) }

  limit = Limit.edge(edge)
  spec old_near = near.items()
  spec old_far = far.items()
  prove every line: Line {
    if is_inside(line, old_near, old_far) {
      if line.clears(limit) {
        tip_line(old_far, old_near).clears(limit)
      } else {
        not tip_line(old_near, old_far).clears(limit)
      }
    }
  } by {
    tips_decide(old_near, old_far, limit, line)
  }

  if tip(near, far).clears(edge) { return true }
  if not tip(far, near).clears(edge) { return false }

  // The edge cuts off the tip, and a run of corners on each side of it.
  spec var first = 0
  while far.size > 1 and not corner(far, 0).clears(edge) {
    invariant 0 <= first < old_far.size and far.items() == old_far[first..]
    invariant every at in 0..first { not corner_line(old_far, at).clears(limit) }

    far.pop_front()
    spec first += 1
  }

  while near.size > 1 and not corner(near, near.size - 2).clears(edge) {
    invariant 1 <= near.size <= old_near.size and near.items() == old_near[..near.size]
    invariant every at in near.size - 1..old_near.size - 1 {
      not corner_line(old_near, at).clears(limit)
    }

    near.pop_back()
  }

  spec last = near.size - 1
  prove is_cut(old_near, old_far, limit, first, last)
  near.push_back(limit)
  proof cut_leaves_polygon(old_near, old_far, limit, first, last)
  prove every line: Line {
    is_inside(line, near.items(), far.items())
      == (is_inside(line, old_near, old_far) and line.clears(limit))
  } by {
    cut_is_exact(old_near, old_far, limit, first, last, line)
  }

  true
}
