// A length in millimeters is safe to copy onto a drawing, just as it's printed. Unlike the report's
// claims, these don't say how anything is rounded.
import ./beamline { Beamline, Extent, Barrier }
import ./passing { gets_past, is_extreme }
import ./rays { Line, Side }
import ./true_report { is_span_end, tells_amount, tells_spare }
import ./units { Millimeters }

part proofs/drawing

pub proof fn no_ray_lands_past_a_printed_end(
  cell: Str,
  side: Side,
  beamline: Beamline,
  count: Int,
  position: Int,
) {
  require is_span_end(cell, side, beamline, count, position, :mm)
  claim any end: Millimeters {
    cell == end.written() and holds_beam(end.thousandths, side, beamline, count, position)
  }
}

// An edge keeps its margin at its worst shift if it's trimmed by what it's said to have to spare,
// or extended by what it's said to be short. This is only about clearance from the beam: a body may
// have less metal than that, and can't be trimmed past its opening.
pub proof fn a_redrawn_edge_keeps_its_margin(
  phrase: Str,
  barrier: Barrier,
  side: Side,
  beamline: Beamline,
  index: Size,
) {
  require index < beamline.components.size, tells_spare(phrase, barrier, side, beamline, index, :mm)
  claim is_safe_to_follow(phrase, barrier, side, beamline, index)

  spec position = beamline.components[index].position
  prove every line: Line {
    if is_extreme(line, side, beamline, index, position)
        and tells_amount(phrase, spare(line, barrier, side, position), line.run, :mm) {
      is_safe_to_follow(phrase, barrier, side, beamline, index)
    }
  } by {
    extreme_ray_decides(phrase, line, barrier, side, beamline, index)
  }
}

pub spec fn is_safe_to_follow(
  phrase: Str,
  barrier: Barrier,
  side: Side,
  beamline: Beamline,
  index: Int,
) -> Bool {
  require 0 <= index < beamline.components.size

  any amount: Millimeters {
    if phrase == "has " + amount.written() + " to spare" {
      may_trim(amount.thousandths, barrier, side, beamline, index)
    } else {
      phrase == "is " + amount.written() + " short"
        and may_trim(-amount.thousandths, barrier, side, beamline, index)
    }
  }
}

pub spec fn may_trim(
  length: Int,
  barrier: Barrier,
  side: Side,
  beamline: Beamline,
  index: Int,
) -> Bool {
  require 0 <= index < beamline.components.size

  inset = length + barrier.extent.misalignment + barrier.margin
  height = if side == :low { barrier.extent.low + inset } else { barrier.extent.high - inset }
  holds_beam(height, side, beamline, index, beamline.components[index].position)
}

// No ray that passes the first `count` components lands past this height, on this side.
pub spec fn holds_beam(
  height: Int,
  side: Side,
  beamline: Beamline,
  count: Int,
  position: Int,
) -> Bool {
  every line: Line {
    if gets_past(line, beamline, count) {
      if side == :low {
        line.above(position, height) >= 0
      } else {
        line.above(position, height) <= 0
      }
    }
  }
}
