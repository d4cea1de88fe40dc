// Why what's printed for the extreme ray holds for every ray.
part of drawing

// How far the line lands inside the margin at the barrier's worst shift, times its run.
spec fn spare(line: Line, barrier: Barrier, side: Side, position: Int) -> Int {
  Extent { low, high, misalignment } = barrier.extent
  match side {
    :low => line.above(position, low + misalignment + barrier.margin)
    :high => -line.above(position, high - misalignment - barrier.margin)
  }
}

proof fn extreme_ray_decides(
  phrase: Str,
  line: Line,
  barrier: Barrier,
  side: Side,
  beamline: Beamline,
  index: Size,
) {
  require index < beamline.components.size

  spec position = beamline.components[index].position

  require is_extreme(line, side, beamline, index, position)
  require tells_amount(phrase, spare(line, barrier, side, position), line.run, :mm)

  claim is_safe_to_follow(phrase, barrier, side, beamline, index)

  prove every amount: Millimeters {
    (amount.thousandths * line.run > spare(line, barrier, side, position)
        or may_trim(amount.thousandths, barrier, side, beamline, index))
      and (-amount.thousandths * line.run > spare(line, barrier, side, position)
        or may_trim(-amount.thousandths, barrier, side, beamline, index))
  } by {
    spare_may_be_trimmed(amount.thousandths, line, barrier, side, beamline, index)
    spare_may_be_trimmed(-amount.thousandths, line, barrier, side, beamline, index)
  }
}

proof fn spare_may_be_trimmed(
  length: Int,
  line: Line,
  barrier: Barrier,
  side: Side,
  beamline: Beamline,
  index: Size,
) {
  require index < beamline.components.size

  spec position = beamline.components[index].position

  require is_extreme(line, side, beamline, index, position)

  claim if length * line.run <= spare(line, barrier, side, position) {
    may_trim(length, barrier, side, beamline, index)
  }
}
