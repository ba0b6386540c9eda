// Reads the JSON arrays of a polygon's corners straight into lengths. It gives up on anything
// unusual or wrong, and leaves that to the JSON library.
part proofs/coordinates

import json
import ./lengths { Length, Point, metre }
import ./outline { Ring }

// `is_multi` says whether it was written as a list of polygons.
pub data Shape { polygons: List<List<Ring>>, is_multi: Bool }

// Reads the `: [[[…]]]` that follows a member's name, and moves `at` past it.
pub fn read(text: [u8], edit at: Size) -> Shape? {
  if not eat(text, edit at, ':') { return none }

  var ahead = at, depth = 0
  while eat(text, edit ahead, '[') { depth += 1 }
  if depth == 3 {
    return Shape { polygons: [try polygon(text, edit at)], is_multi: false }
  }

  Shape {
    polygons: try array(text, edit at, (edit start) => polygon(text, edit start)),
    is_multi: true,
  }
}

fn polygon(text: [u8], edit at: Size) -> List<Ring>? {
  array(
    text,
    edit at,
    (edit ring_at) => array(text, edit ring_at, (edit start) => position(text, edit start)),
  )
}

// Reads an array that isn't empty.
inline fn array<T: Owned>(text: [u8], edit at: Size, item: fn(edit Size) -> T?) -> List<T>? {
  var items = List<T>(), next = at
  if not eat(text, edit next, '[') { return none }
  loop {
    items.push(try item(edit next))
    if not eat(text, edit next, ',') { break }
  }

  if not eat(text, edit next, ']') { return none }
  at = next
  items
}

inline fn position(text: [u8], edit at: Size) -> Point? {
  if not eat(text, edit at, '[') { return none }
  east = try number(text, edit at)
  if not eat(text, edit at, ',') { return none }
  north = try number(text, edit at)

  // Any other numbers, such as a height, aren't used.
  while not eat(text, edit at, ']') {
    if not eat(text, edit at, ',') { return none }
    _ = try number(text, edit at)
  }

  Point { east, north }
}

const spaces = ascii_set(" \t\r\n")

// Moves past any spaces, and then past the byte if it's next.
inline fn eat(text: [u8], edit at: Size, wanted: u8) -> Bool {
  if text.get(at) != wanted {
    skip_spaces(text, edit at)
    if text.get(at) != wanted { return false }
  }

  at += 1
  true
}

inline fn skip_spaces(text: [u8], edit at: Size) {
  while text.get(at) is some(byte) and byte <= ' ' and spaces.has(byte) { at += 1 }
}

const number_bytes = ascii_set("0123456789+-.eE")

// Returns what the JSON library and `Point.from_metres` make of the number, and where it ends.
fn plain_number(text: [u8], at: Size) -> (Length, Size)? {
  require at <= text.size

  end = text.skip(at, number_bytes)
  (try lengths.length_of(try json.try_decode<F64>(try text[at..end].utf8())), end)
}

inline fn number(text: [u8], edit at: Size) -> Length? {
  skip_spaces(text, edit at)
  (value, end) = try (quick_number(text, at) else plain_number(text, at))
  at = end
  value
}

spec fn are_digits(text: [u8], from: Int, to: Int) -> Bool {
  0 <= from < to <= text.size and every i in from..to { text[i] is '0'..='9' }
}

// The number that the digits `from..to` spell, if any from `end` on are taken to be 0.
spec fn spelled(text: [u8], from: Int, to: Int, end: Int) -> Int {
  decreases to - from

  if to <= from { return 0 }
  digit = if 0 < to <= min(end, text.size) { text[to - 1] - '0' } else { 0 }
  10 * spelled(text, from, to - 1, end) + digit
}

// Whether `text[at..end]` is a decimal number of metres, which is this length to eight places.
spec fn rounds_to(text: [u8], at: Int, end: Int, length: Int) -> Bool {
  is_negative = text.get(at) == '-'
  start = at + Int(is_negative)
  any point in start..end + 1 {
    billionths = spelled(text, point + 1, point + 10, end)
    distance = metre * spelled(text, start, point, end) + (billionths + 5) / 10
    are_digits(text, start, point)
      and (point == end or text.get(point) == '.' and are_digits(text, point + 1, end))
      and length == if is_negative { -distance } else { distance }
  }
}

// A number's sign, eight digits, its point, eight more digits and the byte after them.
const quick_bytes = 19

// Handles a plain decimal, with no floats. It leaves one with over eight places if a float's own
// rounding may decide which way it goes.
inline fn quick_number(text: [u8], at: Size) -> (Length, Size)? {
  claim if result is some((length, end)) {
    rounds_to(text, at, end, length) and end < text.size and not number_bytes.has(text[end])
  }

  // The JSON library doesn't say which float it reads, so this can't be proved.
  tested claim if result is not none { result == plain_number(text, at) }

  window = try text.slice(at, at + quick_bytes)
  is_negative = window[0] == '-'
  start = Int(is_negative)
  word = window.load_le64(start) ^ zeros
  count = count_digits(word)
  if count == 0 or (window[start] == '0' and count > 1) { return none }

  var size = start + count, fraction = 0, rounds_up = false
  spec point = at + size
  if window[size] == '.' {
    decimals = window.load_le64(size + 1) ^ zeros
    places = count_digits(decimals)
    if places == 0 { return none }
    proof word_has_digits(text, point + 1, decimals, places)
    fraction = fraction_of(decimals, places)
    size += 1 + places
    if places == 8 and window[size].is_digit() {
      // Under 10,000 km, a float is out by less than 1 in the ninth place.
      if count == 8 or window[size] is '4' | '5' { return none }
      rounds_up = window[size] > '5'
      while text.get(at + size) is some(byte) and byte.is_digit() { size += 1 }
    }

    proof word_spells(text, point + 1, 8, at + size, decimals, places)
  }

  if number_bytes.has(try text.get(at + size)) { return none }

  distance = metre * whole_of(word, count) + fraction + Int(rounds_up)
  proof {
    word_spells(text, at + start, count, at + size, word, count)
    ninth_place_rounds(text, point + 1, at + size)
  }

  (try Length.of(if is_negative { -distance } else { distance }), at + size)
}

// The words below have eight characters, the first in the lowest byte, each xored with '0'.
const zeros: u64 = 0x3030_3030_3030_3030

// A byte that's over 9 has its top bit set once 0x76 is added, or had it before.
inline fn count_digits(word: u64) -> Int {
  claim 0 <= result <= 8 and starts_with_digits(word, result)

  (((word +% 0x7676_7676_7676_7676) | word) & 0x8080_8080_8080_8080).trailing_zeros() / 8
}

// The number that the first `count` digits spell.
inline fn whole_of(word: u64, count: Int) -> Int {
  proved require 1 <= count <= 8 and starts_with_digits(word, count)
  claim result == spelled_in(word, count, count)

  value_of(word <<% (64 - 8 * count))
}

// The same, with zeros after them to make eight.
inline fn fraction_of(word: u64, count: Int) -> Int {
  proved require 1 <= count <= 8 and starts_with_digits(word, count)
  claim result == spelled_in(word, 8, count)

  value_of(word & (u64.max_value() >> (64 - 8 * count)))
}

// Joins the eight digits in pairs, then in fours, and then all together.
inline fn value_of(digits: u64) -> Int {
  claim if starts_with_digits(digits, 8) { result == spelled_in(digits, 8, 8) }

  pairs = ((digits *% (10 * 256 + 1)) >> 8) & 0x00ff_00ff_00ff_00ff
  fours = ((pairs *% (100 * 65_536 + 1)) >> 16) & 0x0000_ffff_0000_ffff
  Int((fours *% (10_000 * 4_294_967_296 + 1)) >> 32)
}
