// Why clipping the ends of two chains gives exactly the clipped polygon.
part of polygon

spec fn is_chain(chain: [Limit], side: Side) -> Bool {
  chain.size >= 1 and (every edge in chain { edge.side() == side }) and every i in 0..chain.size {
    every j in i + 1..chain.size { chain[i].rank() < chain[j].rank() }
  }
}

spec fn opposite(side: Side) -> Side {
  if side == :low { :high } else { :low }
}

spec fn corner_line(chain: [Limit], at: Int) -> Line {
  require 0 <= at < chain.size - 1, chain[at].rank() < chain[at + 1].rank()

  ray_through(chain[at], chain[at + 1]).line()
}

spec fn tip_line(near: [Limit], far: [Limit]) -> Line {
  require near.size >= 1, far.size >= 1, far[0].rank() < near[near.size - 1].rank()

  ray_through(far[0], near[near.size - 1]).line()
}

spec fn is_inside(line: Line, near: [Limit], far: [Limit]) -> Bool {
  (every edge in near { line.clears(edge) }) and every edge in far { line.clears(edge) }
}

// Every corner clears every side. That the chains are convex follows from this.
spec fn is_polygon(near: [Limit], far: [Limit], side: Side) -> Bool {
  is_chain(near, side)
    and is_chain(far, opposite(side))
    and far[0].rank() < near[near.size - 1].rank()
    and near[0].rank() < far[far.size - 1].rank()
    and is_inside(tip_line(near, far), near, far)
    and is_inside(tip_line(far, near), near, far)
    and (every at in 0..near.size - 1 { is_inside(corner_line(near, at), near, far) })
    and every at in 0..far.size - 1 { is_inside(corner_line(far, at), near, far) }
}

spec fn can_clip(near: [Limit], far: [Limit], edge: Limit) -> Bool {
  is_polygon(near, far, edge.side())
    and near[near.size - 1].rank() <= edge.rank()
    and far[far.size - 1].rank() <= edge.rank()
}

// The edge cuts off the tip, the corners of `far` before `first`, and those of `near` from `last`
// on.
spec fn is_cut(near: [Limit], far: [Limit], edge: Limit, first: Int, last: Int) -> Bool {
  can_clip(near, far, edge)
    and 0 <= first < far.size
    and 0 <= last < near.size
    and not tip_line(near, far).clears(edge)
    and tip_line(far, near).clears(edge)
    and (every at in 0..first { not corner_line(far, at).clears(edge) })
    and (every at in last..near.size - 1 { not corner_line(near, at).clears(edge) })
    and (first == far.size - 1 or corner_line(far, first).clears(edge))
    and (last == 0 or corner_line(near, last - 1).clears(edge))
}

// The two tips say whether an edge stops none of the polygon's rays, or all of them.
proof fn tips_decide(near: [Limit], far: [Limit], edge: Limit, line: Line) {
  require can_clip(near, far, edge), is_inside(line, near, far)
  claim if tip_line(near, far).clears(edge) { line.clears(edge) }
  claim if line.clears(edge) { tip_line(far, near).clears(edge) }

  cross_once(line, tip_line(near, far), far[0], near[near.size - 1], edge)
  cross_once(line, tip_line(far, near), near[0], far[far.size - 1], edge)
}

// A dropped side stops no ray that clears both the new edge and the nearest side that's kept.
proof fn dropped_far_side(
  near: [Limit],
  far: [Limit],
  edge: Limit,
  first: Int,
  last: Int,
  line: Line,
  at: Int,
) {
  require is_cut(near, far, edge, first, last), 0 <= at <= first
  require line.clears(edge), line.clears(far[first])
  claim line.clears(far[at])
  decreases first - at

  if at < first {
    dropped_far_side(near, far, edge, first, last, line, at + 1)
    cross_once(line, corner_line(far, at), far[at], far[at + 1], edge)
  }
}

proof fn dropped_near_side(
  near: [Limit],
  far: [Limit],
  edge: Limit,
  first: Int,
  last: Int,
  line: Line,
  at: Int,
) {
  require is_cut(near, far, edge, first, last), last <= at < near.size
  require line.clears(edge), line.clears(near[last])
  claim line.clears(near[at])
  decreases at

  if at > last {
    dropped_near_side(near, far, edge, first, last, line, at - 1)
    cross_once(line, corner_line(near, at - 1), near[at - 1], near[at], edge)
  }
}

// Once one corner of a chain clears the edge, so do those that are farther from the tip.
proof fn kept_far_corner(near: [Limit], far: [Limit], edge: Limit, first: Int, last: Int, at: Int) {
  require is_cut(near, far, edge, first, last), first <= at < far.size - 1
  claim corner_line(far, at).clears(edge)

  prove corner_line(far, at).clears(far[first]) and corner_line(far, first).clears(far[at + 1])

  cross_once(corner_line(far, at), corner_line(far, first), far[first], far[at + 1], edge)
}

proof fn kept_near_corner(
  near: [Limit],
  far: [Limit],
  edge: Limit,
  first: Int,
  last: Int,
  at: Int,
) {
  require is_cut(near, far, edge, first, last), 0 <= at < last
  claim corner_line(near, at).clears(edge)

  prove corner_line(near, at).clears(near[last]) and corner_line(near, last - 1).clears(near[at])

  cross_once(corner_line(near, at), corner_line(near, last - 1), near[at], near[last], edge)
}

// Where the edge crosses a side, between a corner that's lost and one that's kept, it makes a
// corner that's inside the old polygon.
proof fn new_corner(near: [Limit], far: [Limit], edge: Limit, side: Limit, lost: Line, kept: Line) {
  require is_inside(lost, near, far), is_inside(kept, near, far), side.rank() <= edge.rank()
  require lost.grazes(side), kept.grazes(side), not lost.clears(edge), kept.clears(edge)
  claim side.rank() < edge.rank() and is_inside(ray_through(side, edge).line(), near, far)

  line = ray_through(side, edge).line()
  prove every other: Limit {
    if lost.clears(other) and kept.clears(other) { line.clears(other) }
  } by {
    if edge.side() == :high {
      between_clears(lost, line, kept, side, edge, other)
    } else {
      between_clears(kept, line, lost, side, edge, other)
    }
  }
}

proof fn cut_leaves_polygon(near: [Limit], far: [Limit], edge: Limit, first: Int, last: Int) {
  require is_cut(near, far, edge, first, last)
  claim is_polygon(near[..last + 1] + [edge], far[first..], edge.side())

  far_lost = if first == 0 { tip_line(near, far) } else { corner_line(far, first - 1) }
  far_kept = if first == far.size - 1 { tip_line(far, near) } else { corner_line(far, first) }
  new_corner(near, far, edge, far[first], far_lost, far_kept)

  near_lost = if last == near.size - 1 { tip_line(near, far) } else { corner_line(near, last) }
  near_kept = if last == 0 { tip_line(far, near) } else { corner_line(near, last - 1) }
  new_corner(near, far, edge, near[last], near_lost, near_kept)

  new_near = near[..last + 1] + [edge]
  new_far = far[first..]
  prove is_chain(new_near, edge.side())
  prove is_chain(new_far, opposite(edge.side()))
  prove every line: Line {
    if is_inside(line, near, far) and line.clears(edge) { is_inside(line, new_near, new_far) }
  }

  prove tip_line(new_far, new_near) == tip_line(far, near)
  prove every at in 0..new_far.size - 1 {
    is_inside(corner_line(new_far, at), new_near, new_far)
  } by {
    kept_far_corner(near, far, edge, first, last, first + at)
  }

  prove every at in 0..new_near.size - 1 {
    is_inside(corner_line(new_near, at), new_near, new_far)
  } by {
    if at < last { kept_near_corner(near, far, edge, first, last, at) }
  }
}

proof fn cut_is_exact(near: [Limit], far: [Limit], edge: Limit, first: Int, last: Int, line: Line) {
  require is_cut(near, far, edge, first, last)
  claim is_inside(line, near[..last + 1] + [edge], far[first..])
    == (is_inside(line, near, far) and line.clears(edge))

  new_near = near[..last + 1] + [edge]
  if is_inside(line, new_near, far[first..]) {
    prove every at in 0..far.size { line.clears(far[at]) } by {
      if at <= first { dropped_far_side(near, far, edge, first, last, line, at) }
    }

    prove every at in 0..near.size { line.clears(near[at]) } by {
      if at >= last { dropped_near_side(near, far, edge, first, last, line, at) }
    }
  }
}
