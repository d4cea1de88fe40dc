// Straight rays, and the edges and slopes that limit them.
import ./beamline { Extent, Micrometers, Slope, max_micrometers }
import ./fraction { Fraction }

const meter = 1_000_000

pub type Height = Int where -2 * max_micrometers <= it <= 2 * max_micrometers
pub type Side = low | high
pub type Owner = source | component(Size)

// A low edge stops the rays below it, and a high edge those above it. A ray that grazes it passes.
pub data Edge { owner: Owner, side: Side, position: Micrometers, height: Height }

// Returns an opening's edge, as far out as its misalignment could put it.
pub fn outermost_edge(owner: Owner, position: Micrometers, opening: Extent, side: Side) -> Edge {
  height = match side {
    :low => opening.low - opening.misalignment
    :high => opening.high + opening.misalignment
  }

  Edge { owner, side, position, height }
}

// Anything that stops some rays. A ray that has just a limit's slope passes it.
//
// A limit on the slope acts like an edge that's infinitely far upstream, since the more a ray
// climbs, the lower it is back there. So it has a side and a place in the order, as an edge does.
pub type Limit = edge(Edge) | slope_low(Slope) | slope_high(Slope)

pub fn Limit.side(self) -> Side {
  match self {
    :edge(edge) => edge.side
    :slope_low(_) => :high
    :slope_high(_) => :low
  }
}

// This is only for comparing limits. The one that's farther upstream has the lower rank.
pub fn Limit.rank(self) -> Int {
  match self {
    :edge(edge) => edge.position
    :slope_low(_) | :slope_high(_) => Int.min_value()
  }
}

// The ray that grazes two limits. Keeping the limits, and not an offset and a slope, means that
// numbers don't grow from one opening to the next, and says what limits the ray.
pub data Ray { from: Limit, to: Edge } where from.rank() < to.position

pub fn ray_through(from: Limit, later: Limit) -> Ray {
  proved require from.rank() < later.rank()

  :edge(to) = later else panic("nothing ranks below a slope limit")
  Ray { from, to }
}

fn Ray.rise_and_run(self) -> (Int, Int) {
  match @from {
    :edge(from) => (@to.height - from.height, @to.position - from.position)
    :slope_low(slope) | :slope_high(slope) => (slope, meter)
  }
}

pub fn Ray.height_at(self, position: Micrometers) -> Fraction {
  claim result.denominator == @line().run
  claim result.numerator == @line().offset + @line().rise * position

  (rise, run) = @rise_and_run()
  numerator = i128(@to.height) * run + i128(rise) * (position - @to.position)
  Fraction { numerator, denominator: run }
}

// Returns the slope in micrometers per meter.
pub fn Ray.slope(self) -> Fraction {
  claim result.numerator == @line().rise_per_meter() and result.denominator == @line().run

  (rise, run) = @rise_and_run()
  Fraction { numerator: i128(rise) * meter, denominator: run }
}

pub fn Ray.clears(self, edge: Edge) -> Bool {
  claim result == @line().clears(:edge(edge))

  height = @height_at(edge.position)
  limit = i128(edge.height) * height.denominator
  match edge.side {
    :low => height.numerator >= limit
    :high => height.numerator <= limit
  }
}

// Any straight ray with a rational offset and slope, for claims to speak of. Its height at a
// position is (offset + rise * position) / run.
pub spec data Line { offset: Int, rise: Int, run: Int } where run > 0

// How far the line passes above a point, times its run.
pub spec fn Line.above(self, position: Int, height: Int) -> Int {
  @offset + @rise * position - height * @run
}

// How much higher the line is after a meter, times its run.
pub spec fn Line.rise_per_meter(self) -> Int { @above(1_000_000, 0) - @above(0, 0) }

// How far the line passes above another, times both of their runs.
pub spec fn Line.above_line(self, other: Line, position: Int) -> Int {
  (@offset + @rise * position) * other.run - (other.offset + other.rise * position) * @run
}

// How far the line's slope is above this one, times its run.
pub spec fn Line.above_slope(self, slope: Int) -> Int { @rise_per_meter() - slope * @run }

pub spec fn Line.clears(self, limit: Limit) -> Bool {
  match limit {
    :edge(edge) if edge.side == :low => @above(edge.position, edge.height) >= 0
    :edge(edge) => @above(edge.position, edge.height) <= 0
    :slope_low(slope) => @above_slope(slope) >= 0
    :slope_high(slope) => @above_slope(slope) <= 0
  }
}

pub spec fn Line.grazes(self, limit: Limit) -> Bool {
  match limit {
    :edge(edge) => @above(edge.position, edge.height) == 0
    :slope_low(slope) | :slope_high(slope) => @above_slope(slope) == 0
  }
}

pub spec fn Ray.line(self) -> Line {
  claim result.grazes(@from) and result.grazes(:edge(@to))

  match @from {
    :edge(from) => Line {
      offset: from.height * @to.position - @to.height * from.position,
      rise: @to.height - from.height,
      run: @to.position - from.position,
    }
    :slope_low(slope) | :slope_high(slope) => Line {
      offset: @to.height * 1_000_000 - slope * @to.position,
      rise: slope,
      run: 1_000_000,
    }
  }
}
