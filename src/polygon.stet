// The convex polygon of ray offsets and slopes that a row of openings lets through.
//
// A point of the polygon is a ray, a side is the rays that graze one edge, and a corner is the ray
// that grazes the edges of both its sides. Edges come in order of position, so the sides form two
// chains, of low edges and of high ones, which meet at the lowest ray and at the highest. A clip
// only changes the ends of the chains, so n clips take time in proportion to n.
import ./proofs/lines { between_clears, cross_once, grazes }
import ./rays { Edge, Line, Ray, Side }

part proofs/polygon

pub type Polygon { lows: Deque<Edge>, highs: Deque<Edge> }
  claim is_polygon(@lows.items(), @highs.items(), :low)

pub spec fn Polygon.contains(self, line: Line) -> Bool {
  is_inside(line, @lows.items(), @highs.items())
}

pub spec fn Polygon.has_side(self, edge: Edge) -> Bool {
  @lows.items().has(edge) or @highs.items().has(edge)
}

// The rays that pass two openings form a parallelogram.
pub fn Polygon.new(first_low: Edge, first_high: Edge, next_low: Edge, next_high: Edge) -> Polygon {
  proved require first_low.side == :low and first_high.side == :high
  proved require next_low.side == :low and next_high.side == :high
  proved require first_low.position == first_high.position and first_low.height <= first_high.height
  proved require next_low.position == next_high.position and next_low.height <= next_high.height
  proved require first_low.position < next_low.position
  claim every line: Line {
    result.contains(line)
      == (line.clears(first_low)
        and line.clears(first_high)
        and line.clears(next_low)
        and line.clears(next_high))
  }

  claim every side: Edge {
    if result.has_side(side) { [first_low, first_high, next_low, next_high].has(side) }
  }

  Polygon { lows: Deque.of([first_low, next_low]), highs: Deque.of([first_high, next_high]) }
}

// These two are the extreme rays at every position from the last edge on.
pub fn Polygon.lowest(self) -> Ray {
  claim @contains(result.line()) and @has_side(result.from) and @has_side(result.to)
  claim result.from.side == :high and result.to.side == :low

  tip(@lows, @highs)
}

pub fn Polygon.highest(self) -> Ray {
  claim @contains(result.line()) and @has_side(result.from) and @has_side(result.to)
  claim result.from.side == :low and result.to.side == :high

  tip(@highs, @lows)
}

// Keeps the rays that clear the edge. Returns none if there aren't any.
pub fn Polygon.clipped(take self, edge: Edge) -> Polygon? {
  proved require every side: Edge {
    if @has_side(side) { side.position <= edge.position }
  }

  claim every line: Line {
    (result is some(left) and left.contains(line))
      == ((old self).contains(line) and line.clears(edge))
  }

  claim every side: Edge {
    if result is some(left) and left.has_side(side) { side == edge or (old self).has_side(side) }
  }

  var lows = take @lows, highs = take @highs
  has_rays = match edge.side {
    :low => clip(edit lows, edit highs, edge)
    :high => clip(edit highs, edit lows, edge)
  }

  if has_rays { Polygon { lows, highs } } else { none }
}

// Returns the ray that ends up farthest toward the side of the chain `near`.
fn tip(near: Deque<Edge>, far: Deque<Edge>) -> Ray {
  proved require near.size > 0 and far.size > 0 and far[0].position < near[near.size - 1].position

  Ray { from: far[0], to: near[near.size - 1] }
}

fn corner(chain: Deque<Edge>, at: Int) -> Ray {
  proved require 0 <= at < chain.size - 1 and chain[at].position < chain[at + 1].position

  Ray { from: chain[at], to: chain[at + 1] }
}

// `near` is the chain on the edge's own side. Returns false if the edge stops every ray.
fn clip(edit near: Deque<Edge>, edit far: Deque<Edge>, edge: Edge) -> Bool {
  proved require can_clip(near.items(), far.items(), edge)
  claim is_polygon(near.items(), far.items(), edge.side)
  claim every line: Line {
    (result and is_inside(line, near.items(), far.items()))
      == (is_inside(line, (old near).items(), (old far).items()) and line.clears(edge))
  }

  claim every side in near.items() { side == edge or (old near).items().has(side) }
  claim every side in far.items() { (old far).items().has(side) }

  spec old_near = near.items()
  spec old_far = far.items()
  prove every line: Line {
    if is_inside(line, old_near, old_far) {
      if line.clears(edge) {
        tip_line(old_far, old_near).clears(edge)
      } else {
        not tip_line(old_near, old_far).clears(edge)
      }
    }
  } by {
    tips_decide(old_near, old_far, edge, line)
  }

  if tip(near, far).clears(edge) { return true }
  if not tip(far, near).clears(edge) { return false }

  // The edge cuts off the tip, and a run of corners on each side of it.
  spec var first = 0
  while far.size > 1 and not corner(far, 0).clears(edge) {
    invariant 0 <= first < old_far.size and far.items() == old_far[first..]
    invariant every at in 0..first { not corner_line(old_far, at).clears(edge) }

    far.pop_front()
    spec first += 1
  }

  while near.size > 1 and not corner(near, near.size - 2).clears(edge) {
    invariant 1 <= near.size <= old_near.size and near.items() == old_near[..near.size]
    invariant every at in near.size - 1..old_near.size - 1 {
      not corner_line(old_near, at).clears(edge)
    }

    near.pop_back()
  }

  spec last = near.size - 1
  prove is_cut(old_near, old_far, edge, first, last)
  near.push_back(edge)
  proof cut_leaves_polygon(old_near, old_far, edge, first, last)
  prove every line: Line {
    is_inside(line, near.items(), far.items())
      == (is_inside(line, old_near, old_far) and line.clears(edge))
  } by {
    cut_is_exact(old_near, old_far, edge, first, last, line)
  }

  true
}
