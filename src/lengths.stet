// Lengths and points on the ground, in whole numbers.

// Lengths count hundred-millionths of a metre, so that geometry is exact to eight decimal places.
pub const metre = 100_000_000
pub const equator = 40_000_000 * metre

pub type Length = Int where -equator <= it <= equator

pub data Point { east: Length, north: Length }

pub fn Point.from_metres(east: F64, north: F64) -> Point? {
  Point { east: try length_of(east), north: try length_of(north) }
}

// On Earth, a float is within 0.38 of a hundred-millionth of the decimal that it was read from, so
// this gives back eight places exactly. Scaling the whole metres as a float would lose the eighth.
pub fn length_of(metres: F64) -> Length? {
  whole = try metres.to_int()
  fraction = try ((metres - F64(whole)) * F64(metre)).round().to_int()
  Length.of(try (try whole.checked_mul(metre)).checked_add(fraction))
}

pub fn in_metres(length: Length) -> F64 { F64(length) / F64(metre) }
