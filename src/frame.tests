import ./fixtures { area_of }

test "the frame holds every cell, and fits on a terminal" (
  top: i16,
  left: i16,
  height: u16,
  width: u16,
) {
  (bottom, right) = (Int(top) + height, Int(left) + width)
  frame = Frame.around([
    area_of("South-west", [(bottom, Int(left), Int(left) + 1)]),
    area_of("North-east", [(Int(top), right, right + 1)]),
  ])
  expect frame.rows <= 24 and frame.columns <= 38
  expect frame.tile_at(top, left) == (0, 0)
  expect frame.tile_at(bottom, right) == (frame.rows - 1, frame.columns - 1)

  end = frame.tile_end(right)
  expect frame.tile_at(top, end - 1) == (0, frame.columns - 1)
  expect frame.tile_at(top, end) == (0, frame.columns)
}
