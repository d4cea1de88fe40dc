// The convex polygon of ray offsets and slopes that a row of openings lets through.
//
// A point of the polygon is a ray, a side is the rays that graze one edge, and a corner is the ray
// that grazes the edges of both its sides. Edges come in order of position, so the sides form two
// chains, of low edges and of high ones, which meet at the lowest ray and at the highest. A clip
// only changes the ends of the chains, so n clips take time in proportion to n.
import ./rays { Edge, Ray }

pub type Polygon { lows: Deque<Edge>, highs: Deque<Edge> }

// The rays that pass two openings form a parallelogram.
pub fn Polygon.new(first_low: Edge, first_high: Edge, next_low: Edge, next_high: Edge) -> Polygon {
  Polygon { lows: Deque.of([first_low, next_low]), highs: Deque.of([first_high, next_high]) }
}

// These two are the extreme rays at every position from the last edge on.
pub fn Polygon.lowest(self) -> Ray { tip(@lows, @highs) }
pub fn Polygon.highest(self) -> Ray { tip(@highs, @lows) }

// Keeps the rays that clear the edge. Returns none if there aren't any.
pub fn Polygon.clipped(take self, edge: Edge) -> Polygon? {
  var lows = take @lows, highs = take @highs
  has_rays = match edge.side {
    :low => clip(edit lows, edit highs, edge)
    :high => clip(edit highs, edit lows, edge)
  }

  if has_rays { Polygon { lows, highs } } else { none }
}

// Returns the ray that ends up farthest toward the side of the chain `near`.
fn tip(near: Deque<Edge>, far: Deque<Edge>) -> Ray { Ray { from: far[0], to: near[near.size - 1] } }

fn corner(chain: Deque<Edge>, at: Int) -> Ray { Ray { from: chain[at], to: chain[at + 1] } }

// `near` is the chain on the edge's own side. Returns false if the edge stops every ray.
fn clip(edit near: Deque<Edge>, edit far: Deque<Edge>, edge: Edge) -> Bool {
  if tip(near, far).clears(edge) { return true }
  if not tip(far, near).clears(edge) { return false }

  // The edge cuts off the tip, and a run of corners on each side of it.
  while far.size > 1 and not corner(far, 0).clears(edge) { far.pop_front() }
  while near.size > 1 and not corner(near, near.size - 2).clears(edge) { near.pop_back() }
  near.push_back(edge)
  true
}
