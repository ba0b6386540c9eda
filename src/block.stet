// The vector code, which works on blocks of 32 neighbouring cells. Each routine has a plain integer
// version beside it that says what it has to do. They're inlined into the SIMD loops of strip.stet.
//
// A band has two little-endian bytes for each cell, as in the files. A set of a block's cells is a
// u32, whose lowest bit is the first cell.
import masks
import ./cell { Line, Mask, Reading }

pub const cells = 32
pub const bytes = 2 * cells

pub fn reading_at(red: [u8], infrared: [u8], i: Int) -> Reading {
  require 0 <= i, 2 * i + 2 <= red.size, infrared.size == red.size

  Reading { red: red.load_le16(2 * i), infrared: infrared.load_le16(2 * i) }
}

// The same for claims, where a cell beyond the bands has no data.
pub spec fn reading_in(red: [u8], infrared: [u8], i: Int) -> Reading {
  Reading { red: value_in(red, i), infrared: value_in(infrared, i) }
}

pub spec fn value_in(band: [u8], i: Int) -> u16 {
  if 0 <= i and 2 * i + 2 <= band.size { u16(band[2 * i] + 256 * band[2 * i + 1]) } else { 0 }
}

pub inline fn has(set: u32, i: Int) -> Bool {
  require 0 <= i < cells

  (set >> i) & 1 != 0
}

fn plain_clear_cells(red: [u8], infrared: [u8], mask: Mask) -> u32 {
  require red.size == bytes, infrared.size == bytes

  masks.bitmask_x32(i => mask.is_clear(reading_at(red, infrared, i)))
}

pub inline fn clear_cells(red: [u8], infrared: [u8], mask: Mask) -> u32 {
  require red.size == bytes, infrared.size == bytes
  claim same as plain_clear_cells

  // Each band's range takes one comparison, since a value below it wraps around to above it.
  infrared_range = cell.full_reflectance - mask.shadow_infrared
  masks.bitmask_x32(i => {
    has_clear_red = red.load_le16(2 * i) -% 1 < mask.cloud_red
    has_clear_infrared = infrared.load_le16(2 * i) -% mask.shadow_infrared <= infrared_range
    has_clear_red & has_clear_infrared
  })
}

// Gives each hidden cell its reading from an older scene if that's clear, and returns the cells
// that are still hidden.
pub inline fn fill(
  edit red: [u8],
  edit infrared: [u8],
  hidden: u32,
  older_red: [u8],
  older_infrared: [u8],
  mask: Mask,
) -> u32 {
  require red.size == bytes, infrared.size == bytes
  require older_red.size == bytes, older_infrared.size == bytes

  // A cell never takes a cloud or a shadow, and never gives up a reading for an older one.
  claim every i in 0..cells {
    offered = reading_at(older_red, older_infrared, i)
    is_taken = has(hidden, i) and mask.is_clear(offered)
    has(result, i) == (has(hidden, i) and not is_taken)
      and reading_at(red, infrared, i)
        == if is_taken { offered } else { reading_at(old red, old infrared, i) }
  }

  taken = hidden & clear_cells(older_red, older_infrared, mask)
  copy_cells(edit red, older_red, taken)
  copy_cells(edit infrared, older_infrared, taken)
  hidden & ~taken
}

inline fn copy_cells(edit to: [u8], from: [u8], set: u32) {
  require to.size == bytes, from.size == bytes

  for i in 0..cells {
    (offered, kept) = (from.load_le16(2 * i), to.load_le16(2 * i))
    to.store_le16(2 * i, if has(set, i) { offered } else { kept })
  }
}

// Vectors can't divide integers, so this divides floats. The nearest whole number to that quotient
// is the answer or one more, however the floats were rounded, and a product tells which.
inline fn lane_greenness(red: u16, infrared: u16) -> i32 {
  claim max(result, 0) == Reading { red, infrared }.greenness()

  (scaled, sum) = ((i32(infrared) - red) * cell.full_greenness, i32(infrared) + red)
  nearest = nearest_quotient(scaled, sum)
  nearest - i32(nearest * sum > scaled)
}

inline fn nearest_quotient(scaled: i32, sum: i32) -> i32 {
  proved require 0 <= sum <= 2 * u16.max_value(), scaled.abs() <= cell.full_greenness * sum
  claim 0 <= result <= cell.full_greenness
  claim if scaled > 0 { (result - 1) * sum <= scaled < (result + 1) * sum }
  claim if scaled <= 0 { result == 0 }

  i32((F32(scaled) / F32(sum) + 0.5).to_int_clamped(0, cell.full_greenness))
}

// Forage takes 32-bit lanes, so it's worked out for half a block at a time.
pub const lanes = cells / 2

// Returns each cell's forage, or 0 if it's hidden.
pub inline fn weigh(red: [u8], infrared: [u8], hidden: u16, line: Line) -> [i32; lanes] {
  require red.size == 2 * lanes, infrared.size == 2 * lanes
  claim every lane in 0..lanes {
    plain = line.forage(reading_at(red, infrared, lane).greenness())
    result[lane] == if has(hidden, lane) { 0 } else { plain }
  }

  (base, rise, heaviest) = (i32(line.base), i32(line.rise), i32(line.heaviest))
  var forage = [i32(0); lanes]
  for lane in 0..lanes {
    greenness = lane_greenness(red.load_le16(2 * lane), infrared.load_le16(2 * lane))
    on_line = (base + ((rise * greenness) >> 10)).clamp(0, heaviest)
    has_grass = ((hidden >> lane) & 1 == 0) & (greenness >= cell.bare_below)
    forage[lane] = if has_grass { on_line } else { 0 }
  }

  forage
}
