// Reads the JSON arrays of a polygon's corners straight into millimetres. It gives up on anything
// unusual or wrong, and leaves that to the JSON library.
import json
import ./grid { Millimetres, Point }
import ./outline { Ring }

// `is_multi` says whether it was written as a list of polygons.
pub data Shape { polygons: List<List<Ring>>, is_multi: Bool }

// Reads the `: [[[…]]]` that follows a member's name, and moves `at` past it.
pub fn read(text: [u8], edit at: Size) -> Shape? {
  if not eat(text, edit at, ':') { return none }

  var ahead = at, depth = 0
  while eat(text, edit ahead, '[') { depth += 1 }
  if depth == 3 {
    return Shape { polygons: [try polygon(text, edit at)], is_multi: false }
  }

  Shape {
    polygons: try array(text, edit at, (edit start) => polygon(text, edit start)),
    is_multi: true,
  }
}

fn polygon(text: [u8], edit at: Size) -> List<Ring>? {
  array(
    text,
    edit at,
    (edit ring_at) => array(text, edit ring_at, (edit start) => position(text, edit start)),
  )
}

// Reads an array that isn't empty.
inline fn array<T: Owned>(text: [u8], edit at: Size, item: fn(edit Size) -> T?) -> List<T>? {
  var items = List<T>(), next = at
  if not eat(text, edit next, '[') { return none }
  loop {
    items.push(try item(edit next))
    if not eat(text, edit next, ',') { break }
  }

  if not eat(text, edit next, ']') { return none }
  at = next
  items
}

inline fn position(text: [u8], edit at: Size) -> Point? {
  if not eat(text, edit at, '[') { return none }
  east = try number(text, edit at)
  if not eat(text, edit at, ',') { return none }
  north = try number(text, edit at)

  // Any other numbers, such as a height, aren't used.
  while not eat(text, edit at, ']') {
    if not eat(text, edit at, ',') { return none }
    _ = try number(text, edit at)
  }

  Point { east, north }
}

const spaces = ascii_set(" \t\r\n")

// Moves past any spaces, and then past the byte if it's next.
inline fn eat(text: [u8], edit at: Size, wanted: u8) -> Bool {
  if text.get(at) != wanted {
    skip_spaces(text, edit at)
    if text.get(at) != wanted { return false }
  }

  at += 1
  true
}

inline fn skip_spaces(text: [u8], edit at: Size) {
  while text.get(at) is some(byte) and byte <= ' ' and spaces.has(byte) { at += 1 }
}

const number_bytes = ascii_set("0123456789+-.eE")

// Returns what the JSON library and `Point.from_metres` make of the number, and where it ends.
fn plain_number(text: [u8], at: Size) -> (Millimetres, Size)? {
  require at <= text.size

  end = text.skip(at, number_bytes)
  (try grid.millimetres(try json.try_decode<F64>(try text[at..end].utf8())), end)
}

inline fn number(text: [u8], edit at: Size) -> Millimetres? {
  skip_spaces(text, edit at)
  (value, end) = try (quick_number(text, at) else plain_number(text, at))
  at = end
  value
}

// A number's sign, eight digits, its point, eight more digits and the byte after them.
const quick_bytes = 19

// Handles a plain decimal, with no floats. It counts in hundred-millionths of a metre, and leaves
// one that's near half a millimetre, where a float's own rounding may decide.
inline fn quick_number(text: [u8], at: Size) -> (Millimetres, Size)? {
  tested claim if result is not none { result == plain_number(text, at) }

  window = try text.slice(at, at + quick_bytes)
  is_negative = window[0] == '-'
  start = Int(is_negative)
  word = window.load_le64(start) ^ zeros
  count = count_digits(word)
  if count == 0 or (window[start] == '0' and count > 1) { return none }

  var size = start + count, fraction = 0
  if window[size] == '.' {
    decimals = window.load_le64(size + 1) ^ zeros
    places = count_digits(decimals)
    if places == 0 { return none }
    fraction = value_of(decimals & (u64.max_value() >> (64 - 8 * places)))
    size += 1 + places
    if places == 8 {
      while text.get(at + size) is some(byte) and byte.is_digit() { size += 1 }
    }
  }

  if number_bytes.has(try text.get(at + size)) { return none }
  (thousandths, rest) = ((fraction + 50_000) / 100_000, (fraction + 50_000) % 100_000)
  if not 100 <= rest < 99_900 { return none }

  length = 1000 * value_of(word <<% (64 - 8 * count)) + thousandths
  (try Millimetres.of(if is_negative { -length } else { length }), at + size)
}

// The words below have eight characters, the first in the lowest byte, each xored with '0'.
const zeros: u64 = 0x3030_3030_3030_3030

// A byte that's over 9 has its top bit set once 0x76 is added, or had it before.
inline fn count_digits(word: u64) -> Int {
  (((word +% 0x7676_7676_7676_7676) | word) & 0x8080_8080_8080_8080).trailing_zeros() / 8
}

// Joins the eight digits in pairs, then in fours, and then all together.
inline fn value_of(digits: u64) -> Int {
  pairs = ((digits *% (10 * 256 + 1)) >> 8) & 0x00ff_00ff_00ff_00ff
  fours = ((pairs *% (100 * 65_536 + 1)) >> 16) & 0x0000_ffff_0000_ffff
  Int((fours *% (10_000 * 4_294_967_296 + 1)) >> 32)
}
