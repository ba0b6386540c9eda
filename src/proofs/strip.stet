// The terms and lemmas that the proofs about a strip's buffers use.
part of strip

spec fn is_rising(blocks: [u16]) -> Bool {
  every j in 0..blocks.size {
    every i in 0..j { blocks[i] < blocks[j] }
  }
}

spec fn has_block(blocks: [u16], at: Int) -> Bool {
  any each in blocks { each == at }
}

spec fn is_hidden(hidden: [u32], i: Int) -> Bool {
  0 <= i < hidden.size * block.cells and block.has(hidden[i / block.cells], i % block.cells)
}

// Whether the buffers have the picture's readings in these blocks of the strip.
spec fn has_read(
  picture: Picture,
  first_cell: Int,
  width: Int,
  blocks: [u16],
  red: [u8],
  infrared: [u8],
) -> Bool {
  every i in 0..width {
    if has_block(blocks, i / block.cells) {
      block.reading_in(red, infrared, i) == picture.reading(first_cell + i)
    }
  }
}

// Whether `after` has, in order, each block of `before` that has a hidden cell.
spec fn are_still_pending(before: [u16], hidden: [u32], after: [u16]) -> Bool {
  is_rising(after) and every at in before {
    at < hidden.size and (hidden[at] == 0 or has_block(after, at))
  }
}

// Whether the cells of these blocks are now hidden just where the mask says, and no others changed.
spec fn is_masked(
  red: [u8],
  infrared: [u8],
  mask: Mask,
  blocks: [u16],
  before: [u32],
  after: [u32],
) -> Bool {
  every i in 0..after.size * block.cells {
    is_hidden(after, i)
      == if has_block(blocks, i / block.cells) {
        not mask.is_clear(block.reading_in(red, infrared, i))
      } else {
        is_hidden(before, i)
      }
  }
}

// A cell's reading, or none while it's hidden.
spec data Cell { reading: Reading? }

spec fn cell_in(red: [u8], infrared: [u8], hidden: [u32], i: Int) -> Cell {
  Cell { reading: if is_hidden(hidden, i) { none } else { block.reading_in(red, infrared, i) } }
}

spec fn Cell.offered(self, is_pending: Bool, older: Reading, mask: Mask) -> Cell {
  if @reading is none and is_pending and mask.is_clear(older) {
    Cell { reading: older }
  } else {
    self
  }
}

// Whether this is the strip `before`, once its pending blocks have been offered these bands.
spec fn Strip.is_after(self, before: Strip, red: [u8], infrared: [u8], mask: Mask) -> Bool {
  @first_cell == before.first_cell
    and @width == before.width
    and @scenes == before.scenes + 1
    and (every n in 0..@scenes { @hidden[n] == before.hidden[n] })
    and are_still_pending(before.pending, @hidden[@scenes], @pending)
    and every i in 0..@width {
      cell_in(@red, @infrared, @hidden[@scenes], i)
        == cell_in(before.red, before.infrared, before.hidden[before.scenes], i).offered(
          has_block(before.pending, i / block.cells),
          block.reading_in(red, infrared, i),
          mask,
        )
    }
}

proof fn block_of_bands(red: [u8], infrared: [u8], at: Size) {
  require (at + 1) * block.bytes <= red.size <= 1 << 48, infrared.size == red.size
  claim every i in at * block.cells..(at + 1) * block.cells {
    block.reading_in(red, infrared, i) == block.reading_at(
      red[at * block.bytes..(at + 1) * block.bytes],
      infrared[at * block.bytes..(at + 1) * block.bytes],
      i % block.cells,
    )
  }
}

// What the plain integer rules make of a cell of the buffers.
spec fn forage_at(red: [u8], infrared: [u8], hidden: [u32], line: Line, i: Int) -> Int {
  claim 0 <= result <= 50_000

  if is_hidden(hidden, i) { 0 } else { line.forage(block.reading_in(red, infrared, i).greenness()) }
}

spec fn forage_between(
  red: [u8],
  infrared: [u8],
  hidden: [u32],
  line: Line,
  from: Int,
  to: Int,
) -> Int {
  decreases to - from
  claim 0 <= result <= 50_000 * max(to - from, 0)

  if to <= from { return 0 }
  forage_between(red, infrared, hidden, line, from, to - 1)
    + forage_at(red, infrared, hidden, line, to - 1)
}

spec fn are_weighed(
  red: [u8],
  infrared: [u8],
  hidden: [u32],
  pieces: [Piece],
  line: Line,
  totals: [u32],
) -> Bool {
  totals.size == pieces.size and every i, piece in pieces {
    totals[i] == forage_between(red, infrared, hidden, line, piece.from, piece.to)
  }
}

spec fn word(sums: [u8], i: Int) -> u32 {
  if 0 <= i and 4 * i + 4 <= sums.size { sums.load_le32(4 * i) } else { 0 }
}

spec fn has_words(sums: [u8], first: Int, words: [u32; block.lanes]) -> Bool {
  every i in first..first + block.lanes { word(sums, i) == words[i - first] }
}

spec fn words_from(sums: [u8], first: Int, count: Int) -> Int {
  decreases count

  if count <= 0 {
    0
  } else {
    words_from(sums, first, count - 1) + word(sums, first + count - 1)
  }
}

// Whether the cell's forage has been added to its lane's running sum.
spec fn is_added(red: [u8], infrared: [u8], hidden: [u32], line: Line, sums: [u8], i: Int) -> Bool {
  word(sums, i + block.lanes)
    == (word(sums, i) + forage_at(red, infrared, hidden, line, i)) % (1 << 32)
}

proof fn window_slides(sums: [u8], first: Int, count: Int) {
  require count >= 0
  claim words_from(sums, first + 1, count)
    == words_from(sums, first, count) - word(sums, first) + word(sums, first + count)
}

// Each step along a piece adds a cell's forage to the sum of 16 words.
proof fn windows_differ(
  red: [u8],
  infrared: [u8],
  hidden: [u32],
  line: Line,
  sums: [u8],
  from: Int,
  to: Int,
) {
  require from <= to <= from + max_cells
  require every i in from..to { is_added(red, infrared, hidden, line, sums, i) }
  decreases to - from
  claim (words_from(sums, to, block.lanes) - words_from(sums, from, block.lanes)).floor_mod(1 << 32)
    == forage_between(red, infrared, hidden, line, from, to)

  if from < to {
    windows_differ(red, infrared, hidden, line, sums, from, to - 1)
    window_slides(sums, to - 1, block.lanes)
    prove is_added(red, infrared, hidden, line, sums, to - 1)
  }
}
