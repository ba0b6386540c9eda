// The hot loops, which work on a strip of cells that follow each other in the scenes' files. A
// strip may span several rows and many areas, so that the files are read in few calls.
part proofs/strip

import masks
import cpu/simd512
import ./block
import ./cell { Line, Mask }

// A strip this long stays in the processor's cache, and its sums fit in narrow lanes.
pub const max_cells = 32_768

pub type Width = Int where 0 <= it <= max_cells

// `forage` is the sum of the clear cells' kg/ha.
pub data Tally { clear: Size = 0, hidden: Size = 0, forage: Size = 0 }

pub fn Tally.add(edit self, other: Tally) {
  @clear += other.clear
  @hidden += other.hidden
  @forage += other.forage
}

// The clear cells of `tally` got their readings from the newest `scenes` scenes, and no fewer.
pub data Total { tally: Tally = Tally {}, scenes: Size = 0 }

// The strip's cells in `from..to`, and the position of the Total that they count toward.
pub data Piece { from: u32, to: u32, total: u32 } where from < to <= max_cells

pub type Strip {
  width: Width,
  // These hold the latest clear reading of each cell that isn't hidden.
  red: List<u8>,
  infrared: List<u8>,
  // `hidden[n]` has each block's hidden cells after n scenes. It's valid up to `hidden[scenes]`.
  hidden: List<List<u32>>,
  scenes: Size,
  // The blocks that are wanted and still have a hidden cell, in order.
  pending: List<u16>,
  // This holds both bands of an older scene, and later the running sums of the forage.
  scratch: List<u8>,
}
  claim @scenes < @hidden.size and 2 * @width <= @red.size
  claim every cells in @hidden { @red.size == cells.size * block.bytes }
  claim @infrared.size == @red.size and @scratch.size == 2 * (@red.size + block.bytes)

// These let a vector be loaded from any block.
const spare_blocks = 16

pub fn Strip.new(max_width: Width) -> Strip {
  blocks = max_width.ceil_div(block.cells) + spare_blocks
  Strip {
    width: 0,
    red: List.filled(blocks * block.bytes, u8(0)),
    infrared: List.filled(blocks * block.bytes, u8(0)),
    hidden: [List.filled(blocks, u32.max_value())],
    scenes: 0,
    pending: [],
    scratch: List.filled(2 * (blocks + 1) * block.bytes, u8(0)),
  }
}

// Starts again with `width` cells that are all hidden. Only the pieces have to be filled.
pub fn Strip.restart(edit self, width: Width, pieces: [Piece]) {
  require 2 * width <= @red.size

  @width = width
  @scenes = 0
  @pending = wanted_blocks(pieces)
}

// Returns the blocks that the pieces touch, in order, and any between them if those are few.
fn wanted_blocks(pieces: [Piece]) -> List<u16> {
  claim is_rising(result)
  claim every piece in pieces {
    every i in Int(piece.from)..Int(piece.to) { has_block(result, i / block.cells) }
  }

  claim every at in result {
    any piece in pieces { at * block.cells < piece.to }
  }

  var from: u32 = max_cells, to: u32 = 0, cells = 0
  for done, piece in pieces {
    invariant every each in pieces[..done] { from <= each.from and each.to <= to }
    invariant to == 0 or any each in pieces { each.to == to }

    (from, to) = (min(from, piece.from), max(to, piece.to))
    cells = min(cells + (piece.to - piece.from), max_cells)
  }

  (first, end) = (Int(from) / block.cells, Int(to).ceil_div(block.cells))
  var blocks = List.filled_by(max(end - first, 0), i => u16(first + i))
  prove every at in first..end { blocks[at - first] == at and has_block(blocks, at) }
  if 16 * cells >= 15 * (Int(to) - from) { return blocks }

  var is_wanted = List.filled(end, false)
  for done, piece in pieces {
    invariant is_wanted.size == end
    invariant every each in pieces[..done] {
      every i in Int(each.from)..Int(each.to) { is_wanted[i / block.cells] }
    }

    is_wanted[piece.from / block.cells..piece.to.ceil_div(block.cells)].fill(true)
  }

  blocks.retain(at => is_wanted[at])
  blocks
}

pub fn Strip.is_full(self) -> Bool { @pending.is_empty() }

// A read costs about as much as copying this many blocks, so a shorter gap is read with the rest.
const max_gap = 80

// Counts the blocks before the first long gap.
simd fn stretch_size(blocks: [u16]) -> Size {
  for i in 1..blocks.size {
    if blocks[i].saturating_sub(blocks[i - 1]) > max_gap { return i }
  }

  blocks.size
}

// Offers the hidden cells the next scene, newest first. `read` has to fill both bands, starting
// from one of the strip's cells, and is only asked for the stretches that have hidden cells.
pub fn Strip.offer<E>(edit self, mask: Mask, read: fn(Size, edit [u8], edit [u8]) fails E) {
  half = @red.size
  var next = 0
  while next < @pending.size {
    from = Int(@pending[next]) * block.bytes
    next += stretch_size(@pending[next..])
    to = min((Int(@pending[next - 1]) + 1) * block.bytes, 2 * @width)
    if @scenes == 0 {
      read(from / 2, edit @red[from..to], edit @infrared[from..to])
    } else {
      read(from / 2, edit @scratch[..half][from..to], edit @scratch[half..][from..to])
    }
  }

  @scenes += 1
  if @scenes == @hidden.size { @hidden.push(copy @hidden[0]) }
  @hidden.edit_two(@scenes - 1, @scenes, (before, after) => after.copy_from(before))
  edit hidden = @hidden[@scenes]
  count = if @scenes == 1 {
    mask_blocks(@red, @infrared, mask, edit hidden, edit @pending)
  } else {
    fill_blocks(
      edit @red,
      edit @infrared,
      @scratch[..half],
      @scratch[half..2 * half],
      mask,
      edit hidden,
      edit @pending,
    )
  }

  @pending.truncate(count)
}

// This and `fill_blocks` move the blocks that are still pending to the front, and count them.
simd fn mask_blocks(
  red: [u8],
  infrared: [u8],
  mask: Mask,
  edit hidden: [u32],
  edit pending: [u16],
) -> Size {
  require red.size == hidden.size * block.bytes, infrared.size == red.size

  simd512.enable()
  var count = 0
  for i in 0..pending.size {
    at = pending[i]
    hidden[at] =
      ~block.clear_cells(red.chunk(at, block.bytes), infrared.chunk(at, block.bytes), mask)
    pending[count] = at
    count += Int(hidden[at] != 0)
  }

  count
}

simd fn fill_blocks(
  edit red: [u8],
  edit infrared: [u8],
  older_red: [u8],
  older_infrared: [u8],
  mask: Mask,
  edit hidden: [u32],
  edit pending: [u16],
) -> Size {
  require red.size == hidden.size * block.bytes, infrared.size == red.size
  require older_red.size == red.size, older_infrared.size == red.size

  simd512.enable()
  var count = 0
  for i in 0..pending.size {
    at = pending[i]
    hidden[at] = block.fill(
      edit red.chunk(at, block.bytes),
      edit infrared.chunk(at, block.bytes),
      hidden[at],
      older_red.chunk(at, block.bytes),
      older_infrared.chunk(at, block.bytes),
      mask,
    )
    pending[count] = at
    count += Int(hidden[at] != 0)
  }

  count
}

// Counts and weighs each piece's cells, and adds them to its total.
pub simd fn Strip.tally(edit self, pieces: [Piece], line: Line, edit totals: [Total]) {
  require every piece in pieces { piece.to <= @width }

  simd512.enable()
  hidden = @hidden[@scenes]
  forage = simd_forage(@red, @infrared, hidden, pieces, line, edit @scratch)
  for i, piece in pieces {
    edit total = totals[piece.total]

    // Usually the scenes that the total already counts leave nothing hidden near the piece.
    var hidden_cells = 0
    if has_hidden_near(@hidden[min(total.scenes, @scenes)], piece) {
      hidden_cells = count_hidden(hidden, piece)
      while total.scenes < @scenes and count_hidden(@hidden[total.scenes], piece) > hidden_cells {
        total.scenes += 1
      }
    }

    clear = Int(piece.to - piece.from) - hidden_cells
    total.tally.add(Tally { clear, hidden: hidden_cells, forage: forage[i] })
  }
}

// Whether any block that the piece touches has a hidden cell.
inline fn has_hidden_near(hidden: [u32], piece: Piece) -> Bool {
  end = Int(piece.to).ceil_div(block.cells)
  for at in Int(piece.from) / block.cells..end by 16 {
    blocks = hidden[at..at + 16]
    if masks.first_set_bit(masks.bitmask_x16(i => blocks[i] != 0)) < min(end - at, 16) {
      return true
    }
  }

  false
}

inline fn count_hidden(hidden: [u32], piece: Piece) -> Int {
  (first, last) = (Int(piece.from), Int(piece.to) - 1)
  blocks = hidden[first / block.cells..last / block.cells + 1]
  before = u64(blocks[0]) & ((u64(1) << (first % block.cells)) - 1)
  after = u64(blocks[blocks.size - 1]) >> (last % block.cells + 1)
  blocks.sum(cells => cells.count_ones()) - before.count_ones() - after.count_ones()
}

// Returns the sum of each piece's kg/ha. Only the SIMD version uses `sums`.
fn plain_forage(
  red: [u8],
  infrared: [u8],
  hidden: [u32],
  pieces: [Piece],
  line: Line,
  edit sums: [u8],
) -> List<u32> {
  require red.size == hidden.size * block.bytes, infrared.size == red.size
  require sums.size == 2 * (red.size + block.bytes)
  require every piece in pieces { piece.to <= hidden.size * block.cells }
  claim are_weighed(red, infrared, hidden, pieces, line, result)

  var totals = List<u32>()
  for done, piece in pieces {
    invariant are_weighed(red, infrared, hidden, pieces[..done], line, totals)

    var forage = 0
    for i in Int(piece.from)..Int(piece.to) {
      invariant forage == forage_between(red, infrared, hidden, line, piece.from, i)

      if block.has(hidden[i / block.cells], i % block.cells) { continue }
      forage += line.forage(block.reading_at(red, infrared, i).greenness())
    }

    totals.push(u32(forage))
  }

  totals
}

// This weighs all the blocks in one even loop, and keeps a running sum for each lane. Word i of
// `sums` is its lane's sum before cell i, so the 16 words from there on add up all that's before
// that cell. A piece's forage is then the difference between those at its two ends. That's worked
// out modulo 2^32, which is exact because a whole strip of the heaviest grass comes to less.
simd fn simd_forage(
  red: [u8],
  infrared: [u8],
  hidden: [u32],
  pieces: [Piece],
  line: Line,
  edit sums: [u8],
) -> List<u32> {
  require red.size == hidden.size * block.bytes, infrared.size == red.size
  require sums.size == 2 * (red.size + block.bytes)
  require every piece in pieces { piece.to <= hidden.size * block.cells }
  claim are_weighed(red, infrared, hidden, pieces, line, result)
  claim same as plain_forage except [sums]

  simd512.enable()
  blocks = wanted_blocks(pieces)
  var running = [u32(0); block.lanes]
  for done, at in blocks {
    invariant every i in 0..max_cells {
      if has_block(blocks[..done], i / block.cells) {
        is_added(red, infrared, hidden, line, sums, i)
      }
    }

    invariant done == 0 or has_words(sums, (blocks[done - 1] + 1) * block.cells, running)

    add_block(red, infrared, hidden, line, at, edit running, edit sums)
  }

  var totals = List.filled(pieces.size, u32(0))
  for i, piece in pieces {
    invariant totals.size == pieces.size
    invariant are_weighed(red, infrared, hidden, pieces[..i], line, totals[..i])

    totals[i] = difference(sums, piece.from, piece.to)
    proof windows_differ(red, infrared, hidden, line, sums, piece.from, piece.to)
  }

  totals
}

// Weighs a block, and stores the running sums from before, between and after its halves.
inline fn add_block(
  red: [u8],
  infrared: [u8],
  hidden: [u32],
  line: Line,
  at: Size,
  edit running: [u32; block.lanes],
  edit sums: [u8],
) {
  spec first = at * block.cells
  require red.size == hidden.size * block.bytes, infrared.size == red.size
  require sums.size == 2 * (red.size + block.bytes), at < hidden.size
  claim every i in 0..first { word(sums, i) == word(old sums, i) }
  claim has_words(sums, first, old running) and has_words(sums, first + block.cells, running)
  claim every i in first..first + block.cells { is_added(red, infrared, hidden, line, sums, i) }

  add_half(red, infrared, hidden, line, at, 0, edit running, edit sums)
  add_half(red, infrared, hidden, line, at, 1, edit running, edit sums)
}

inline fn add_half(
  red: [u8],
  infrared: [u8],
  hidden: [u32],
  line: Line,
  at: Size,
  half: Size,
  edit running: [u32; block.lanes],
  edit sums: [u8],
) {
  spec first = at * block.cells + half * block.lanes
  require red.size == hidden.size * block.bytes, infrared.size == red.size
  require sums.size == 2 * (red.size + block.bytes), at < hidden.size, half < 2
  claim every i in 0..first { word(sums, i) == word(old sums, i) }
  claim has_words(sums, first, old running) and has_words(sums, first + block.lanes, running)
  claim every i in first..first + block.lanes { is_added(red, infrared, hidden, line, sums, i) }

  start = at * block.bytes + half * 2 * block.lanes
  forage = block.weigh(
    red[start..start + 2 * block.lanes],
    infrared[start..start + 2 * block.lanes],
    u16.wrap(hidden[at] >> (half * block.lanes)),
    line,
  )
  prove every lane in 0..block.lanes {
    forage[lane] == forage_at(red, infrared, hidden, line, first + lane)
  }

  store_words(edit sums, start / 2, running)
  for lane in 0..block.lanes { running[lane] = running[lane] +% u32.wrap(forage[lane]) }
  store_words(edit sums, start / 2 + block.lanes, running)
}

inline fn store_words(edit sums: [u8], first: Size, words: [u32; block.lanes]) {
  require 4 * (first + block.lanes) <= sums.size
  claim every i in 0..first { word(sums, i) == word(old sums, i) }
  claim has_words(sums, first, words)

  for lane in 0..block.lanes {
    invariant every i in 0..first { word(sums, i) == word(old sums, i) }
    invariant every i in first..first + lane { word(sums, i) == words[i - first] }

    sums.store_le32(4 * (first + lane), words[lane])
  }
}

inline fn difference(sums: [u8], from: Size, to: Size) -> u32 {
  require from <= to, 4 * (to + block.lanes) <= sums.size
  claim result
    == (words_from(sums, to, block.lanes) - words_from(sums, from, block.lanes)).floor_mod(1 << 32)

  var total: u32 = 0
  for lane in 0..block.lanes {
    invariant total
      == (words_from(sums, to, lane) - words_from(sums, from, lane)).floor_mod(1 << 32)

    total = total +% (sums.load_le32(4 * (to + lane)) -% sums.load_le32(4 * (from + lane)))
  }

  total
}
