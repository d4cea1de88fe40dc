fn edge(side: Side, position: Micrometers, height: Height) -> Edge {
  Edge { owner: :source, side, position, height }
}

test "misalignment moves an opening's edges outward" {
  opening = Extent { low: -2, high: 5, misalignment: 3 }
  expect outermost_edge(:source, 9, opening, :low) == edge(:low, 9, -5)
  expect outermost_edge(:source, 9, opening, :high) == edge(:high, 9, 8)
}

test "a ray's heights and slope are exact" {
  ray = Ray { from: :edge(edge(:low, 1, -1)), to: edge(:high, 4, 1) }
  expect [0, 1, 4, 6].map(at => ray.height_at(at).mixed()) == ["-1 2/3", "-1", "1", "2 1/3"]
  expect ray.slope().mixed() == "666666 2/3"
  expect ray.clears(edge(:low, 6, 2)) and not ray.clears(edge(:low, 6, 3))
  expect ray.clears(edge(:high, 6, 3)) and not ray.clears(edge(:high, 6, 2))
}

test "a ray at a slope limit has just that slope" {
  from: Limit = each(Limit.slope_low(-250), Limit.slope_high(-250))
  ray = Ray { from, to: edge(:high, 1000, 7) }
  expect [0, 1000, 1_001_000].map(at => ray.height_at(at).mixed()) == ["7 1/4", "7", "-243"]
  expect ray.slope().mixed() == "-250"
  expect ray.clears(edge(:high, 0, 8)) and not ray.clears(edge(:high, 0, 7))
}

test "a ray clears the edges that it grazes" (ray: Ray) {
  expect ray.clears(ray.to)
  if ray.from is :edge(from) { expect ray.clears(from) }
}
