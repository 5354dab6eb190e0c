part of ice

// `offset` is how far the coil is along one axis.
proof fn tug_is_small(magnet: Magnet, offset: Int, slack: Int) {
  require offset >= 0, 0 < slack <= magnet.reach * magnet.reach - offset * offset
  claim offset * ((slack * magnet.gain) >> (2 * fraction_bits)) <= max_tug * unit

  reach = magnet.reach
  gain = magnet.gain

  // u * (1 - u * u) peaks near 7 / 12, and its tangent there keeps it under 343 / 864.
  square_keeps_sign(12 * offset - 7 * reach, 6 * offset + 7 * reach)
  prove 864 * offset * slack * gain <= 343 * reach * reach * reach * gain
}

proof fn square_keeps_sign(root: Int, factor: Int) {
  require factor >= 0
  claim root * root * factor >= 0
}

// `total` has the tugs of the coils that come before this column and row, in reading order.
spec fn Magnet.has_summed(
  self,
  position: Point,
  pulse: Pulse,
  column: Int,
  row: Int,
  total: Point,
) -> Bool {
  every own: Coil? {
    if @feels_only(position, pulse, own) {
      if own is some(coil)
          and @feels(position, pulse, coil)
          and (coil.row < row or (coil.row == row and coil.column < column)) {
        @tug(position, coil) == total
      } else {
        total == Point {}
      }
    }
  }
}

proof fn felt_lines_are_near(magnet: Magnet, position: Point, pulse: Pulse, coil: Coil) {
  claim if magnet.feels(position, pulse, coil) {
    (coil.row * unit - position.y).abs() < magnet.reach
      and (coil.column * unit - position.x).abs() < magnet.reach
  }

  side_is_shorter(position.x - coil.column * unit, position.y - coil.row * unit, magnet.reach)
}

proof fn side_is_shorter(across: Int, down: Int, distance: Int) {
  require distance >= 0
  claim if across * across + down * down < distance * distance {
    -distance < across < distance and -distance < down < distance
  }
}
