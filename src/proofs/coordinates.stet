// Why a word's digits stand for those of the text.
part of coordinates

spec fn starts_with_digits(word: u64, count: Int) -> Bool {
  every k in 0..8 { k >= count or byte_of(word, k) <= 9 }
}

// The number that the first `size` bytes spell, if any from `count` on are taken to be 0.
spec fn spelled_in(word: u64, size: Int, count: Int) -> Int {
  decreases size

  if not 0 < size <= 8 { return 0 }
  10 * spelled_in(word, size - 1, count) + if size <= count { byte_of(word, size - 1) } else { 0 }
}

spec fn has_digits(text: [u8], at: Int, word: u64, count: Int) -> Bool {
  count <= 8
    and are_digits(text, at, at + count)
    and every k in 0..count { byte_of(word, k) == text[at + k] - '0' }
}

proof fn word_has_digits(text: [u8], at: Int, word: u64, count: Int) {
  require 0 <= at, at + 8 <= text.size, word == text.load_le64(at) ^ zeros
  require 1 <= count <= 8, starts_with_digits(word, count)
  claim has_digits(text, at, word, count)

  loaded_word_has_bytes(text, at)
  prove every k in 0..8 { byte_of(word, k) == byte_of(text.load_le64(at), k) ^ 0x30 }
}

proof fn word_spells(text: [u8], at: Int, size: Int, end: Int, word: u64, count: Int) {
  require has_digits(text, at, word, count), 0 <= size <= 8
  require end == at + count or end > at + count and size <= count
  decreases size
  claim spelled_in(word, size, count) == spelled(text, at, at + size, end)

  if size > 0 { word_spells(text, at, size - 1, end, word, count) }
}

proof fn ninth_place_rounds(text: [u8], from: Int, end: Int) {
  require end <= from or are_digits(text, from, end)
  claim (spelled(text, from, from + 9, end) + 5) / 10
    == spelled(text, from, from + 8, end) + Int(from + 8 < end and text[from + 8] >= '5')
  claim if end <= from { spelled(text, from, from + 8, end) == 0 }
}
