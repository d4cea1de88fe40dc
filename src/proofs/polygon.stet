// Why clipping the ends of two chains gives exactly the clipped polygon.
part of polygon

spec fn is_chain(chain: [Limit], side: Side) -> Bool {
  chain.size >= 1 and (every limit in chain { limit.side() == side }) and every i in 0..chain.size {
    every j in i + 1..chain.size { chain[i].rank() < chain[j].rank() }
  }
}

spec fn opposite(side: Side) -> Side {
  if side == :low { :high } else { :low }
}

spec fn corner_line(chain: [Limit], at: Int) -> Line {
  require 0 <= at < chain.size - 1, chain[at].rank() < chain[at + 1].rank()

  ray_through(chain[at], chain[at + 1]).line()
}

spec fn tip_line(near: [Limit], far: [Limit]) -> Line {
  require near.size >= 1, far.size >= 1, far[0].rank() < near[near.size - 1].rank()

  ray_through(far[0], near[near.size - 1]).line()
}

spec fn is_inside(line: Line, near: [Limit], far: [Limit]) -> Bool {
  (every limit in near { line.clears(limit) }) and every limit in far { line.clears(limit) }
}

// Every corner clears every limit. That the chains are convex follows from this.
spec fn is_polygon(near: [Limit], far: [Limit], side: Side) -> Bool {
  is_chain(near, side)
    and is_chain(far, opposite(side))
    and far[0].rank() < near[near.size - 1].rank()
    and near[0].rank() < far[far.size - 1].rank()
    and is_inside(tip_line(near, far), near, far)
    and is_inside(tip_line(far, near), near, far)
    and (every at in 0..near.size - 1 { is_inside(corner_line(near, at), near, far) })
    and every at in 0..far.size - 1 { is_inside(corner_line(far, at), near, far) }
}

spec fn can_clip(near: [Limit], far: [Limit], limit: Limit) -> Bool {
  is_polygon(near, far, limit.side())
    and near[near.size - 1].rank() <= limit.rank()
    and far[far.size - 1].rank() <= limit.rank()
}

// The new limit cuts off the tip, the corners of `far` before `first`, and those of `near` from
// `last` on.
spec fn is_cut(near: [Limit], far: [Limit], limit: Limit, first: Int, last: Int) -> Bool {
  can_clip(near, far, limit)
    and 0 <= first < far.size
    and 0 <= last < near.size
    and not tip_line(near, far).clears(limit)
    and tip_line(far, near).clears(limit)
    and (every at in 0..first { not corner_line(far, at).clears(limit) })
    and (every at in last..near.size - 1 { not corner_line(near, at).clears(limit) })
    and (first == far.size - 1 or corner_line(far, first).clears(limit))
    and (last == 0 or corner_line(near, last - 1).clears(limit))
}

// The two tips say whether a new limit stops none of the polygon's rays, or all of them.
proof fn tips_decide(near: [Limit], far: [Limit], limit: Limit, line: Line) {
  require can_clip(near, far, limit), is_inside(line, near, far)
  claim if tip_line(near, far).clears(limit) { line.clears(limit) }
  claim if line.clears(limit) { tip_line(far, near).clears(limit) }

  cross_once(line, tip_line(near, far), far[0], near[near.size - 1], limit)
  cross_once(line, tip_line(far, near), near[0], far[far.size - 1], limit)
}

// A dropped limit stops no ray that clears both the new one and the nearest one that's kept.
proof fn dropped_far_limit(
  near: [Limit],
  far: [Limit],
  limit: Limit,
  first: Int,
  last: Int,
  line: Line,
  at: Int,
) {
  require is_cut(near, far, limit, first, last), 0 <= at <= first
  require line.clears(limit), line.clears(far[first])
  claim line.clears(far[at])
  decreases first - at

  if at < first {
    dropped_far_limit(near, far, limit, first, last, line, at + 1)
    cross_once(line, corner_line(far, at), far[at], far[at + 1], limit)
  }
}

proof fn dropped_near_limit(
  near: [Limit],
  far: [Limit],
  limit: Limit,
  first: Int,
  last: Int,
  line: Line,
  at: Int,
) {
  require is_cut(near, far, limit, first, last), last <= at < near.size
  require line.clears(limit), line.clears(near[last])
  claim line.clears(near[at])
  decreases at

  if at > last {
    dropped_near_limit(near, far, limit, first, last, line, at - 1)
    cross_once(line, corner_line(near, at - 1), near[at - 1], near[at], limit)
  }
}

// Once one corner of a chain clears the new limit, so do those that are farther from the tip.
proof fn kept_far_corner(
  near: [Limit],
  far: [Limit],
  limit: Limit,
  first: Int,
  last: Int,
  at: Int,
) {
  require is_cut(near, far, limit, first, last), first <= at < far.size - 1
  claim corner_line(far, at).clears(limit)

  prove corner_line(far, at).clears(far[first]) and corner_line(far, first).clears(far[at + 1])

  cross_once(corner_line(far, at), corner_line(far, first), far[first], far[at + 1], limit)
}

proof fn kept_near_corner(
  near: [Limit],
  far: [Limit],
  limit: Limit,
  first: Int,
  last: Int,
  at: Int,
) {
  require is_cut(near, far, limit, first, last), 0 <= at < last
  claim corner_line(near, at).clears(limit)

  prove corner_line(near, at).clears(near[last]) and corner_line(near, last - 1).clears(near[at])

  cross_once(corner_line(near, at), corner_line(near, last - 1), near[at], near[last], limit)
}

// Where the new limit crosses an old one, between a corner that's lost and one that's kept, it
// makes a corner that's inside the old polygon.
proof fn new_corner(
  near: [Limit],
  far: [Limit],
  limit: Limit,
  crossed: Limit,
  lost: Line,
  kept: Line,
) {
  require is_inside(lost, near, far), is_inside(kept, near, far), crossed.rank() <= limit.rank()
  require lost.grazes(crossed), kept.grazes(crossed), not lost.clears(limit), kept.clears(limit)
  claim crossed.rank() < limit.rank() and is_inside(ray_through(crossed, limit).line(), near, far)

  line = ray_through(crossed, limit).line()
  prove every other: Limit {
    if lost.clears(other) and kept.clears(other) { line.clears(other) }
  } by {
    if limit.side() == :high {
      between_clears(lost, line, kept, crossed, limit, other)
    } else {
      between_clears(kept, line, lost, crossed, limit, other)
    }
  }
}

proof fn cut_leaves_polygon(near: [Limit], far: [Limit], limit: Limit, first: Int, last: Int) {
  require is_cut(near, far, limit, first, last)
  claim is_polygon(near[..last + 1] + [limit], far[first..], limit.side())

  far_lost = if first == 0 { tip_line(near, far) } else { corner_line(far, first - 1) }
  far_kept = if first == far.size - 1 { tip_line(far, near) } else { corner_line(far, first) }
  new_corner(near, far, limit, far[first], far_lost, far_kept)

  near_lost = if last == near.size - 1 { tip_line(near, far) } else { corner_line(near, last) }
  near_kept = if last == 0 { tip_line(far, near) } else { corner_line(near, last - 1) }
  new_corner(near, far, limit, near[last], near_lost, near_kept)

  new_near = near[..last + 1] + [limit]
  new_far = far[first..]
  prove is_chain(new_near, limit.side())
  prove is_chain(new_far, opposite(limit.side()))
  prove every line: Line {
    if is_inside(line, near, far) and line.clears(limit) { is_inside(line, new_near, new_far) }
  }

  prove tip_line(new_far, new_near) == tip_line(far, near)
  prove every at in 0..new_far.size - 1 {
    is_inside(corner_line(new_far, at), new_near, new_far)
  } by {
    kept_far_corner(near, far, limit, first, last, first + at)
  }

  prove every at in 0..new_near.size - 1 {
    is_inside(corner_line(new_near, at), new_near, new_far)
  } by {
    if at < last { kept_near_corner(near, far, limit, first, last, at) }
  }
}

proof fn cut_is_exact(
  near: [Limit],
  far: [Limit],
  limit: Limit,
  first: Int,
  last: Int,
  line: Line,
) {
  require is_cut(near, far, limit, first, last)
  claim is_inside(line, near[..last + 1] + [limit], far[first..])
    == (is_inside(line, near, far) and line.clears(limit))

  new_near = near[..last + 1] + [limit]
  if is_inside(line, new_near, far[first..]) {
    prove every at in 0..far.size { line.clears(far[at]) } by {
      if at <= first { dropped_far_limit(near, far, limit, first, last, line, at) }
    }

    prove every at in 0..near.size { line.clears(near[at]) } by {
      if at >= last { dropped_near_limit(near, far, limit, first, last, line, at) }
    }
  }
}
