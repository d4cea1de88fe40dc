// Straight rays, and the edges that they graze.
import ./beamline { Extent, Micrometers, max_micrometers }
import ./fraction { Fraction }

pub type Height = Int where -2 * max_micrometers <= it <= 2 * max_micrometers
pub type Side = low | high
pub type Owner = source | component(Size)

// A low edge stops the rays below it, and a high edge those above it. A ray that grazes it passes.
pub data Edge { owner: Owner, side: Side, position: Micrometers, height: Height }

// Returns an opening's edge, as far out as its misalignment could put it.
pub fn outermost_edge(owner: Owner, position: Micrometers, opening: Extent, side: Side) -> Edge {
  height = match side {
    :low => opening.low - opening.misalignment
    :high => opening.high + opening.misalignment
  }

  Edge { owner, side, position, height }
}

// The ray that grazes two edges. Keeping the edges, and not an offset and a slope, means that
// numbers don't grow from one opening to the next, and says which openings limit the ray.
pub data Ray { from: Edge, to: Edge } where from.position < to.position

pub fn Ray.height_at(self, position: Micrometers) -> Fraction {
  claim result.denominator == @line().run
  claim result.numerator == @line().offset + @line().rise * position

  run = @to.position - @from.position
  rise = @to.height - @from.height
  numerator = i128(@from.height) * run + i128(rise) * (position - @from.position)
  Fraction { numerator, denominator: run }
}

// Returns the slope in micrometers per meter.
pub fn Ray.slope(self) -> Fraction {
  claim result.numerator == @line().rise_per_meter() and result.denominator == @line().run

  rise = i128(@to.height - @from.height)
  Fraction { numerator: rise * 1_000_000, denominator: @to.position - @from.position }
}

pub fn Ray.clears(self, edge: Edge) -> Bool {
  claim result == @line().clears(edge)

  height = @height_at(edge.position)
  limit = i128(edge.height) * height.denominator
  match edge.side {
    :low => height.numerator >= limit
    :high => height.numerator <= limit
  }
}

// Any straight ray with a rational offset and slope, for claims to speak of. Its height at a
// position is (offset + rise * position) / run.
pub spec data Line { offset: Int, rise: Int, run: Int } where run > 0

// How far the line passes above a point, times its run.
pub spec fn Line.above(self, position: Int, height: Int) -> Int {
  @offset + @rise * position - height * @run
}

// How much higher the line is after a meter, times its run.
pub spec fn Line.rise_per_meter(self) -> Int { @above(1_000_000, 0) - @above(0, 0) }

// How far the line passes above another, times both of their runs.
pub spec fn Line.above_line(self, other: Line, position: Int) -> Int {
  (@offset + @rise * position) * other.run - (other.offset + other.rise * position) * @run
}

pub spec fn Line.clears(self, edge: Edge) -> Bool {
  match edge.side {
    :low => @above(edge.position, edge.height) >= 0
    :high => @above(edge.position, edge.height) <= 0
  }
}

pub spec fn Ray.line(self) -> Line {
  claim result.above(@from.position, @from.height) == 0
  claim result.above(@to.position, @to.height) == 0

  Line {
    offset: @from.height * @to.position - @to.height * @from.position,
    rise: @to.height - @from.height,
    run: @to.position - @from.position,
  }
}
