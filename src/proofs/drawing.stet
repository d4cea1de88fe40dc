// Why what's printed for the extreme ray holds for every ray.
part of drawing

// How far the line lands inside the margin at the stop's worst shift, times its run.
spec fn spare(line: Line, stop: Stop, side: Side, position: Int) -> Int {
  Extent { low, high, misalignment } = stop.extent
  match side {
    :low => line.above(position, low + misalignment + stop.margin)
    :high => -line.above(position, high - misalignment - stop.margin)
  }
}

proof fn extreme_ray_decides(
  phrase: Str,
  line: Line,
  stop: Stop,
  side: Side,
  beamline: Beamline,
  index: Size,
) {
  require index < beamline.components.size

  spec position = beamline.components[index].position

  require is_extreme(line, side, beamline, index, position)
  require tells_amount(phrase, spare(line, stop, side, position), line.run, :mm)

  claim is_safe_to_follow(phrase, stop, side, beamline, index)

  prove every amount: Millimeters {
    (amount.thousandths * line.run > spare(line, stop, side, position)
        or may_trim(amount.thousandths, stop, side, beamline, index))
      and (-amount.thousandths * line.run > spare(line, stop, side, position)
        or may_trim(-amount.thousandths, stop, side, beamline, index))
  } by {
    spare_may_be_trimmed(amount.thousandths, line, stop, side, beamline, index)
    spare_may_be_trimmed(-amount.thousandths, line, stop, side, beamline, index)
  }
}

proof fn spare_may_be_trimmed(
  length: Int,
  line: Line,
  stop: Stop,
  side: Side,
  beamline: Beamline,
  index: Size,
) {
  require index < beamline.components.size

  spec position = beamline.components[index].position

  require is_extreme(line, side, beamline, index, position)

  claim if length * line.run <= spare(line, stop, side, position) {
    may_trim(length, stop, side, beamline, index)
  }
}
