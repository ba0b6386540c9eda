import sim

const mask = Mask { cloud_red: 3000, shadow_infrared: 1200 }

// With this line a cell's forage is its greenness, so no error in the division is rounded away.
const identity = Line { base: 0, rise: 1024, heaviest: 1024 }

fn bytes_of(values: [u16]) -> List<u8> { values.flat_map(value => copy value.le_bytes()[..]) }

test "a cell keeps the first clear reading that it's offered" {
  var strip = Strip.new(4)
  expect strip.fill(bytes_of([1000, 6000, 300, 0]), bytes_of([3000, 6500, 700, 0]), mask) == 1
  expect strip.fill(bytes_of([500, 1000, 5000, 0]), bytes_of([4000, 2000, 5000, 0]), mask) == 1
  expect strip.red == [1000, 1000, 0, 0]
  expect strip.infrared == [3000, 2000, 0, 0]
  expect strip.tally(0, 4, identity) == Tally { clear: 2, hidden: 2, forage: 512 + 341 }
  expect strip.tally(1, 3, identity) == Tally { clear: 1, hidden: 1, forage: 341 }
}

// Favors the values on either side of each threshold.
fn any_value(threshold: u16) -> u16 {
  if Sim.below(3) > 0 { return u16(Sim.below(11_000)) }
  sim.one_of([0, 1, threshold - 1, threshold, threshold + 1, 10_000, 10_001, 65_535])
}

test "the SIMD loops match the plain ones" (width: u8, any_mask: Mask, line: Line) {
  var strip = Strip.new(width), red = copy strip.red, infrared = copy strip.infrared
  for _ in 0..3 {
    new_red = bytes_of(List.filled_by(width, _ => any_value(any_mask.cloud_red)))
    new_infrared = bytes_of(List.filled_by(width, _ => any_value(any_mask.shadow_infrared)))
    filled = plain_fill(edit red, edit infrared, new_red, new_infrared, any_mask)
    expect strip.fill(new_red, new_infrared, any_mask) == filled
    expect strip.red == red and strip.infrared == infrared
    expect strip.tally(0, width, line) == plain_tally(red, infrared, line)
  }
}

test "the longest strip of the heaviest grass fits in the lanes" {
  var strip = Strip.new(max_cells)
  red = bytes_of(List.filled(max_cells, u16(1)))
  infrared = bytes_of(List.filled(max_cells, u16(10_000)))
  expect strip.fill(red, infrared, mask) == max_cells

  steepest = Line { base: 50_000, rise: 1_000_000, heaviest: 50_000 }
  expect strip.tally(0, max_cells, steepest).forage == max_cells * 50_000
}
