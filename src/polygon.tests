type Small = Int where -12 <= it <= 12
type Gap = Int where 0 <= it <= 3
data Step { gap: Gap, is_low: Bool, height: Small }

fn edge(is_low: Bool, position: Int, height: Int) -> Edge {
  Edge { owner: :source, side: if is_low { :low } else { :high }, position, height }
}

const first_edges = [edge(true, 0, -3), edge(false, 0, 3), edge(true, 2, -2), edge(false, 2, 2)]

fn parallelogram() -> Polygon {
  Polygon(:edge(first_edges[0]), :edge(first_edges[1]), first_edges[2], first_edges[3])
}

fn span(polygon: Polygon, position: Int) -> Text {
  "{polygon.lowest().height_at(position).mixed()} to {polygon.highest().height_at(position).mixed()}"
}

test "a polygon can shrink to a single ray, and then to nothing" {
  expect span(parallelogram(), 4) == "-7 to 7"
  single = parallelogram().clipped(edge(true, 4, 7)) else panic("a grazing ray passes")
  expect span(single, 5) == "9 1/2 to 9 1/2"
  expect single.clipped(edge(false, 5, 9)) is none
}

fn obeys(ray: Ray, limit: Limit) -> Bool {
  match limit {
    :edge(each) => ray.clears(each)
    :slope_low(slope) => ray.slope().numerator >= i128(slope) * ray.slope().denominator
    :slope_high(slope) => ray.slope().numerator <= i128(slope) * ray.slope().denominator
  }
}

// Tries the ray through every pair of limits against all of the limits.
fn all_corners(limits: [Limit]) -> List<Ray> {
  var corners = List<Ray>()
  for from in limits {
    for later in limits {
      if from.rank() < later.rank() { corners.push(ray_through(from, later)) }
    }
  }

  corners.filter(ray => limits.all(each => obeys(ray, each)))
}

fn is_at_or_below(ray: Ray, other: Ray, position: Int) -> Bool {
  (a, b) = (ray.height_at(position), other.height_at(position))
  a.numerator * b.denominator <= b.numerator * a.denominator
}

fn check_clipping(first_low: Limit, first_high: Limit, steps: [Step]) {
  var polygon = Polygon(first_low, first_high, first_edges[2], first_edges[3]), position = 2
  var limits: List<Limit> = [first_low, first_high, :edge(first_edges[2]), :edge(first_edges[3])]
  for step in steps {
    position += step.gap
    next = edge(step.is_low, position, step.height)
    corners = all_corners(limits + [Limit.edge(next)])
    clipped = polygon.clipped(next)
    expect (clipped is none) == corners.is_empty()

    polygon = clipped else continue
    limits.push(:edge(next))
    expect corners.has(polygon.lowest()) and corners.has(polygon.highest())
    for at in [position, position + 100] {
      expect corners.all(ray => is_at_or_below(polygon.lowest(), ray, at))
      expect corners.all(ray => is_at_or_below(ray, polygon.highest(), at))
    }
  }
}

test "clipping finds the same extremes as trying every pair of edges" (steps: [Step; 8]) {
  check_clipping(:edge(first_edges[0]), :edge(first_edges[1]), steps)
}

// Slopes in halves often tie with those of the rays through two edges.
test "clipping finds the same extremes within a fan" (
  halves: Small,
  spread: Gap,
  steps: [Step; 8],
) {
  check_clipping(:slope_high((halves + spread) * 500_000), :slope_low(halves * 500_000), steps)
}
