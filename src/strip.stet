// The hot loops, which work on a strip of neighbouring cells. Each SIMD loop has a plain integer
// version beside it that says what it has to do.
import ./cell { Line, Mask, Reading }

// A strip this long stays in the processor's cache, and its sums fit in narrow lanes.
pub const max_cells = 4096

pub type Width = Int where 0 <= it <= max_cells

// Holds one clear reading for each cell, or zeros if it has none yet. The bands are kept apart so
// that vectors can load them without shuffling.
pub type Strip { pub readonly red: List<u16>, pub readonly infrared: List<u16> }
  where red.size == infrared.size, red.size <= max_cells

pub fn Strip.new(width: Width) -> Strip {
  Strip { red: List.filled(width, u16(0)), infrared: List.filled(width, u16(0)) }
}

// Gives each cell that has no reading its reading from a scene, if that's clear, and returns how
// many got one. `red` and `infrared` have two little-endian bytes for each cell.
pub fn Strip.fill(edit self, red: [u8], infrared: [u8], mask: Mask) -> Width {
  require red.size == 2 * @red.size, infrared.size == 2 * @red.size
  claim @red.size == old @red.size

  // A cell never takes a cloud or a shadow, and never gives up a reading for an older one.
  claim every i in 0..@red.size {
    offered = Reading { red: red.load_le16(2 * i), infrared: infrared.load_le16(2 * i) }
    kept = Reading { red: (old @red)[i], infrared: (old @infrared)[i] }
    Reading { red: @red[i], infrared: @infrared[i] }
      == if kept.infrared == 0 and mask.is_clear(offered) { offered } else { kept }
  }

  simd_fill(edit @red, edit @infrared, red, infrared, mask)
}

fn plain_fill(
  edit red: [u16],
  edit infrared: [u16],
  new_red: [u8],
  new_infrared: [u8],
  mask: Mask,
) -> Width {
  require red.size <= max_cells, infrared.size == red.size
  require new_red.size == 2 * red.size, new_infrared.size == 2 * red.size

  var filled = 0
  for i in 0..red.size {
    reading = Reading { red: new_red.load_le16(2 * i), infrared: new_infrared.load_le16(2 * i) }
    if infrared[i] == 0 and mask.is_clear(reading) {
      red[i] = reading.red
      infrared[i] = reading.infrared
      filled += 1
    }
  }

  filled
}

simd fn simd_fill(
  edit red: [u16],
  edit infrared: [u16],
  new_red: [u8],
  new_infrared: [u8],
  mask: Mask,
) -> Width {
  require red.size <= max_cells, infrared.size == red.size
  require new_red.size == 2 * red.size, new_infrared.size == 2 * red.size
  claim same as plain_fill

  // Each band's range takes one comparison, since a value below it wraps around to above it.
  infrared_range = cell.full_reflectance - mask.shadow_infrared
  var filled: u16 = 0
  for i in 0..red.size {
    offered_red = new_red.load_le16(2 * i)
    offered_infrared = new_infrared.load_le16(2 * i)
    has_clear_red = offered_red -% 1 < mask.cloud_red
    has_clear_infrared = offered_infrared -% mask.shadow_infrared <= infrared_range
    is_taken = has_clear_red & has_clear_infrared & (infrared[i] == 0)
    if is_taken {
      red[i] = offered_red
      infrared[i] = offered_infrared
      filled += 1
    }
  }

  filled
}

// `forage` is the sum of the clear cells' kg/ha.
pub data Tally { clear: Size = 0, hidden: Size = 0, forage: Size = 0 }

pub fn Tally.add(edit self, other: Tally) {
  @clear += other.clear
  @hidden += other.hidden
  @forage += other.forage
}

// Counts and weighs the cells in `from..to`.
pub fn Strip.tally(self, from: Int, to: Int, line: Line) -> Tally {
  require 0 <= from <= to <= @red.size
  claim result.clear + result.hidden == to - from

  simd_tally(@red[from..to], @infrared[from..to], line)
}

fn plain_tally(red: [u16], infrared: [u16], line: Line) -> Tally {
  require red.size <= max_cells, infrared.size == red.size

  var total = Tally {}
  for i in 0..red.size {
    if infrared[i] == 0 {
      total.hidden += 1
    } else {
      total.clear += 1
      total.forage += line.forage(Reading { red: red[i], infrared: infrared[i] }.greenness())
    }
  }

  total
}

// Vectors can't divide integers, so this divides floats. For a clear reading the answer is exact:
// both numbers are below 2^24, and a quotient that isn't whole is at least 1/20,000 from one that
// is, while rounding moves it by at most 1/32,768.
inline fn lane_greenness(red: i32, infrared: i32) -> i32 {
  quotient = F32((infrared - red) * cell.full_greenness) / F32(max(infrared + red, 1))
  i32(quotient.to_int_clamped(0, cell.full_greenness))
}

simd fn simd_tally(red: [u16], infrared: [u16], line: Line) -> Tally {
  require red.size <= max_cells, infrared.size == red.size
  tested claim same as plain_tally
  claim result.clear == infrared.count(value => value != 0)
  claim result.hidden == infrared.count(value => value == 0)
  claim result.clear + result.hidden == red.size

  (base, rise, heaviest) = (i32(line.base), i32(line.rise), i32(line.heaviest))
  var clear: i32 = 0, forage: i32 = 0
  for i in 0..red.size {
    // A hidden cell has no greenness, so it adds no forage.
    greenness = lane_greenness(i32(red[i]), i32(infrared[i]))
    on_line = (base + ((rise * greenness) >> 10)).clamp(0, heaviest)
    forage += if greenness < cell.bare_below { 0 } else { on_line }
    clear += min(i32(infrared[i]), 1)
  }

  Tally { clear, hidden: red.size - clear, forage }
}
