// The terms and lemmas that the proofs about a strip's buffers use.
part of strip

spec fn is_rising(blocks: [u16]) -> Bool {
  every j in 0..blocks.size {
    every i in 0..j { blocks[i] < blocks[j] }
  }
}

spec fn has_block(blocks: [u16], at: Int) -> Bool {
  any each in blocks { each == at }
}

spec fn is_hidden(hidden: [u32], i: Int) -> Bool {
  0 <= i < hidden.size * block.cells and block.has(hidden[i / block.cells], i % block.cells)
}

// Whether the buffers have the picture's readings in these blocks of the strip.
spec fn has_read(
  picture: Picture,
  first_cell: Int,
  width: Int,
  blocks: [u16],
  red: [u8],
  infrared: [u8],
) -> Bool {
  every i in 0..width {
    if has_block(blocks, i / block.cells) {
      block.reading_in(red, infrared, i) == picture.reading(first_cell + i)
    }
  }
}

// Whether `after` has, in order, each block of `before` that has a hidden cell.
spec fn are_still_pending(before: [u16], hidden: [u32], after: [u16]) -> Bool {
  is_rising(after) and every at in before {
    at < hidden.size and (hidden[at] == 0 or has_block(after, at))
  }
}

// Whether the cells of these blocks are now hidden just where the mask says, and no others changed.
spec fn is_masked(
  red: [u8],
  infrared: [u8],
  mask: Mask,
  blocks: [u16],
  before: [u32],
  after: [u32],
) -> Bool {
  every i in 0..after.size * block.cells {
    is_hidden(after, i)
      == if has_block(blocks, i / block.cells) {
        not mask.is_clear(block.reading_in(red, infrared, i))
      } else {
        is_hidden(before, i)
      }
  }
}

// A cell's reading, or none while it's hidden.
spec data Cell { reading: Reading? }

spec fn cell_in(red: [u8], infrared: [u8], hidden: [u32], i: Int) -> Cell {
  Cell { reading: if is_hidden(hidden, i) { none } else { block.reading_in(red, infrared, i) } }
}

spec fn Cell.offered(self, is_pending: Bool, older: Reading, mask: Mask) -> Cell {
  if @reading is none and is_pending and mask.is_clear(older) {
    Cell { reading: older }
  } else {
    self
  }
}

// Whether this is the strip `before`, once its pending blocks have been offered these bands.
spec fn Strip.is_after(self, before: Strip, red: [u8], infrared: [u8], mask: Mask) -> Bool {
  @first_cell == before.first_cell
    and @width == before.width
    and @scenes == before.scenes + 1
    and (every n in 0..@scenes { @hidden[n] == before.hidden[n] })
    and are_still_pending(before.pending, @hidden[@scenes], @pending)
    and every i in 0..@width {
      cell_in(@red, @infrared, @hidden[@scenes], i)
        == cell_in(before.red, before.infrared, before.hidden[before.scenes], i).offered(
          has_block(before.pending, i / block.cells),
          block.reading_in(red, infrared, i),
          mask,
        )
    }
}

// What the plain integer rules make of a cell of the buffers.
spec fn forage_at(red: [u8], infrared: [u8], hidden: [u32], line: Line, i: Int) -> Int {
  claim 0 <= result <= 50_000

  if is_hidden(hidden, i) { 0 } else { line.forage(block.reading_in(red, infrared, i).greenness()) }
}

spec fn forage_between(
  red: [u8],
  infrared: [u8],
  hidden: [u32],
  line: Line,
  from: Int,
  to: Int,
) -> Int {
  decreases to - from
  claim 0 <= result <= 50_000 * max(to - from, 0)

  if to <= from { return 0 }
  forage_between(red, infrared, hidden, line, from, to - 1)
    + forage_at(red, infrared, hidden, line, to - 1)
}

spec fn are_weighed(
  red: [u8],
  infrared: [u8],
  hidden: [u32],
  pieces: [Piece],
  line: Line,
  totals: [u32],
) -> Bool {
  totals.size == pieces.size and every i, piece in pieces {
    totals[i] == forage_between(red, infrared, hidden, line, piece.from, piece.to)
  }
}

spec fn word(sums: [u8], i: Int) -> u32 {
  if 0 <= i and 4 * i + 4 <= sums.size { sums.load_le32(4 * i) } else { 0 }
}

spec fn has_words(sums: [u8], first: Int, words: [u32; block.lanes]) -> Bool {
  every i in first..first + block.lanes { word(sums, i) == words[i - first] }
}

spec fn words_from(sums: [u8], first: Int, count: Int) -> Int {
  decreases count

  if count <= 0 {
    0
  } else {
    words_from(sums, first, count - 1) + word(sums, first + count - 1)
  }
}

// Whether the cell's forage has been added to its lane's running sum.
spec fn is_added(red: [u8], infrared: [u8], hidden: [u32], line: Line, sums: [u8], i: Int) -> Bool {
  word(sums, i + block.lanes)
    == (word(sums, i) + forage_at(red, infrared, hidden, line, i)) % (1 << 32)
}

proof fn window_slides(sums: [u8], first: Int, count: Int) {
  require count >= 0
  claim words_from(sums, first + 1, count)
    == words_from(sums, first, count) - word(sums, first) + word(sums, first + count)
}

// Each step along a piece adds a cell's forage to the sum of 16 words.
proof fn windows_differ(
  red: [u8],
  infrared: [u8],
  hidden: [u32],
  line: Line,
  sums: [u8],
  from: Int,
  to: Int,
) {
  require from <= to <= from + max_cells
  require every i in from..to { is_added(red, infrared, hidden, line, sums, i) }
  decreases to - from
  claim (words_from(sums, to, block.lanes) - words_from(sums, from, block.lanes)).floor_mod(1 << 32)
    == forage_between(red, infrared, hidden, line, from, to)

  if from < to {
    windows_differ(red, infrared, hidden, line, sums, from, to - 1)
    window_slides(sums, to - 1, block.lanes)
  }
}

spec fn hidden_between(hidden: [u32], from: Int, to: Int) -> Int {
  decreases to - from
  claim 0 <= result <= max(to - from, 0)
  claim if (every i in from..to { not is_hidden(hidden, i) }) { result == 0 }

  if to <= from {
    0
  } else {
    hidden_between(hidden, from, to - 1) + Int(is_hidden(hidden, to - 1))
  }
}

spec fn hidden_in(hidden: [u32], piece: Piece) -> Int {
  hidden_between(hidden, piece.from, piece.to)
}

proof fn one_more_bit(set: u32, i: Int) {
  require 0 <= i < block.cells
  claim count_below(set, i + 1) == count_below(set, i) + Int(block.has(set, i)) by bits
}

proof fn ones_split(set: u32, i: Int) {
  require 0 <= i <= block.cells
  claim set.count_ones() == count_below(set, i) + (u64(set) >> i).count_ones()
}

// Whole blocks are counted, less what's before `from` in the first and from `to` on in the last.
proof fn ones_are_hidden_cells(hidden: [u32], from: Int, to: Int) {
  require 0 <= from < to <= hidden.size * block.cells
  decreases to - from

  spec last = (to - 1) / block.cells
  claim hidden_between(hidden, from, to)
    == hidden[from / block.cells..last].sum(cells => cells.count_ones())
      + count_below(hidden[last], (to - 1) % block.cells + 1)
      - count_below(hidden[from / block.cells], from % block.cells)

  one_more_bit(hidden[last], (to - 1) % block.cells)
  prove count_below(hidden[last], 0) == 0
  if from < to - 1 {
    ones_are_hidden_cells(hidden, from, to - 1)
    ones_split(hidden[(to - 2) / block.cells], block.cells)
  }
}

// What `count_piece` does to a total's clear cells and its scenes.
spec fn is_counted(
  hidden: [List<u32>],
  scenes: Int,
  piece: Piece,
  before: Total,
  after: Total,
) -> Bool {
  require 0 <= scenes < hidden.size

  left = hidden_in(hidden[scenes], piece)
  added = after.tally.clear - before.tally.clear
  if hidden_in(hidden[min(before.scenes, scenes)], piece) == 0
      and added == piece.to - piece.from
      and after.scenes == before.scenes {
    return true
  }

  added == piece.to - piece.from - left
    and (after.scenes >= scenes or hidden_in(hidden[after.scenes], piece) <= left)
    and (after.scenes == before.scenes
      or (before.scenes < after.scenes <= scenes
        and hidden_in(hidden[after.scenes - 1], piece) > left))
}

spec fn has_added(
  question: Question,
  first_cell: Int,
  piece: Piece,
  before: Total,
  after: Total,
) -> Bool {
  measure = question.measure
  measure.agrees(
    after.amount(measure),
    before.amount(measure)
      + question.ground.between(measure, first_cell + piece.from, first_cell + piece.to),
  )
}

// Ties the sums over a strip's buffers to those over the ground.
proof fn sums_match(strip: Strip, ground: Ground, piece: Piece, to: Int, n: Size) {
  require strip.has_settled(ground, piece), piece.from <= to <= piece.to
  decreases to

  spec (first, from, last) = (strip.first_cell, Int(piece.from), strip.hidden[strip.scenes])
  claim ground.between(:clear, first + from, first + to)
    == to - from - hidden_between(last, from, to)
  claim ground.between(:forage, first + from, first + to)
    == forage_between(strip.red, strip.infrared, last, ground.line, from, to)
  claim ground.between(:from_scene(n), first + from, first + to)
    == hidden_between(strip.hidden[min(n, strip.scenes)], from, to) - hidden_between(last, from, to)

  if from < to {
    sums_match(strip, ground, piece, to - 1, n)
    prove strip.knows(ground, to - 1)
  }
}

proof fn older_scenes_have_fewer(ground: Ground, newer: Size, older: Size, from: Int, to: Int) {
  claim if newer <= older {
    ground.between(:from_scene(older), from, to) <= ground.between(:from_scene(newer), from, to)
  }
}

proof fn piece_is_added(
  strip: Strip,
  question: Question,
  piece: Piece,
  before: Total,
  after: Total,
) {
  spec ground = question.ground

  require is_counted(strip.hidden, strip.scenes, piece, before, after)
  require after.amount(:cells) == before.amount(:cells) + piece.to - piece.from
  require question.measure is :cells
    or strip.has_settled(ground, piece)
      and after.tally.forage
        == before.tally.forage + forage_between(
          strip.red,
          strip.infrared,
          strip.hidden[strip.scenes],
          ground.line,
          piece.from,
          piece.to,
        )

  claim has_added(question, strip.first_cell, piece, before, after)

  if question.measure is :cells { return }
  (from, to) = (strip.first_cell + piece.from, strip.first_cell + piece.to)
  sums_match(strip, ground, piece, piece.to, before.scenes)
  if question.measure is :from_scene(n) {
    sums_match(strip, ground, piece, piece.to, after.scenes)
    older_scenes_have_fewer(ground, after.scenes, n, from, to)
    if after.scenes > 0 { sums_match(strip, ground, piece, piece.to, after.scenes - 1) }
  }
}
