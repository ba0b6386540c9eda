// Adds up the forage of a strip's pieces, both plainly and with vectors.
part of strip

// Returns the sum of each piece's kg/ha. Only the SIMD version uses `sums`.
fn plain_forage(
  red: [u8],
  infrared: [u8],
  hidden: [u32],
  pieces: [Piece],
  line: Line,
  edit sums: [u8],
) -> List<u32> {
  require red.size == hidden.size * block.bytes, infrared.size == red.size
  require sums.size == 2 * (red.size + block.bytes)
  claim are_weighed(red, infrared, hidden, pieces, line, result)

  var totals = List<u32>()
  for done, piece in pieces {
    invariant are_weighed(red, infrared, hidden, pieces[..done], line, totals)

    var forage = 0
    for i in Int(piece.from)..Int(piece.to) {
      invariant forage == forage_between(red, infrared, hidden, line, piece.from, i)

      if block.has(hidden[i / block.cells], i % block.cells) { continue }
      forage += line.forage(block.reading_at(red, infrared, i).greenness())
    }

    totals.push(u32(forage))
  }

  totals
}

// This weighs all the blocks in one even loop, and keeps a running sum for each lane. Word i of
// `sums` is its lane's sum before cell i, so the 16 words from there on add up all that's before
// that cell. A piece's forage is then the difference between those at its two ends. That's worked
// out modulo 2^32, which is exact because a whole strip of the heaviest grass comes to less.
simd fn simd_forage(
  red: [u8],
  infrared: [u8],
  hidden: [u32],
  pieces: [Piece],
  line: Line,
  edit sums: [u8],
) -> List<u32> {
  require red.size == hidden.size * block.bytes, infrared.size == red.size
  require sums.size == 2 * (red.size + block.bytes)
  proved require every piece in pieces { piece.to <= hidden.size * block.cells }
  claim are_weighed(red, infrared, hidden, pieces, line, result)
  claim same as plain_forage except [sums]

  simd512.enable()
  blocks = wanted_blocks(pieces)
  var running = [u32(0); block.lanes]
  for done, at in blocks {
    invariant every i in 0..max_cells {
      if has_block(blocks[..done], i / block.cells) {
        is_added(red, infrared, hidden, line, sums, i)
      }
    }

    invariant done == 0 or has_words(sums, (blocks[done - 1] + 1) * block.cells, running)

    add_block(red, infrared, hidden, line, at, edit running, edit sums)
  }

  var totals = List.filled(pieces.size, u32(0))
  for i, piece in pieces {
    invariant are_weighed(red, infrared, hidden, pieces[..i], line, totals[..i])

    totals[i] = difference(sums, piece.from, piece.to)
    proof windows_differ(red, infrared, hidden, line, sums, piece.from, piece.to)
  }

  totals
}

// Weighs a block, and stores the running sums from before, between and after its halves.
inline fn add_block(
  red: [u8],
  infrared: [u8],
  hidden: [u32],
  line: Line,
  at: Size,
  edit running: [u32; block.lanes],
  edit sums: [u8],
) {
  spec first = at * block.cells
  require red.size == hidden.size * block.bytes, infrared.size == red.size
  require sums.size == 2 * (red.size + block.bytes), at < hidden.size
  claim every i in 0..first { word(sums, i) == word(old sums, i) }
  claim has_words(sums, first, old running) and has_words(sums, first + block.cells, running)
  claim every i in first..first + block.cells { is_added(red, infrared, hidden, line, sums, i) }

  add_half(red, infrared, hidden, line, at, 0, edit running, edit sums)
  add_half(red, infrared, hidden, line, at, 1, edit running, edit sums)
}

inline fn add_half(
  red: [u8],
  infrared: [u8],
  hidden: [u32],
  line: Line,
  at: Size,
  half: Size,
  edit running: [u32; block.lanes],
  edit sums: [u8],
) {
  spec first = at * block.cells + half * block.lanes
  require red.size == hidden.size * block.bytes, infrared.size == red.size
  require sums.size == 2 * (red.size + block.bytes), at < hidden.size, half < 2
  claim every i in 0..first { word(sums, i) == word(old sums, i) }
  claim has_words(sums, first, old running) and has_words(sums, first + block.lanes, running)
  claim every i in first..first + block.lanes { is_added(red, infrared, hidden, line, sums, i) }

  start = at * block.bytes + half * 2 * block.lanes
  forage = block.weigh(
    red[start..start + 2 * block.lanes],
    infrared[start..start + 2 * block.lanes],
    u16.wrap(hidden[at] >> (half * block.lanes)),
    line,
  )
  prove every lane in 0..block.lanes {
    forage[lane] == forage_at(red, infrared, hidden, line, first + lane)
  }

  store_words(edit sums, start / 2, running)
  for lane in 0..block.lanes { running[lane] = running[lane] +% u32.wrap(forage[lane]) }
  store_words(edit sums, start / 2 + block.lanes, running)
}

inline fn store_words(edit sums: [u8], first: Size, words: [u32; block.lanes]) {
  require 4 * (first + block.lanes) <= sums.size
  claim every i in 0..first { word(sums, i) == word(old sums, i) }
  claim has_words(sums, first, words)

  for lane in 0..block.lanes { sums.store_le32(4 * (first + lane), words[lane]) }
}

inline fn difference(sums: [u8], from: Size, to: Size) -> u32 {
  require from <= to, 4 * (to + block.lanes) <= sums.size
  claim result
    == (words_from(sums, to, block.lanes) - words_from(sums, from, block.lanes)).floor_mod(1 << 32)

  var total: u32 = 0
  for lane in 0..block.lanes {
    invariant total
      == (words_from(sums, to, lane) - words_from(sums, from, lane)).floor_mod(1 << 32)

    total = total +% (sums.load_le32(4 * (to + lane)) -% sums.load_le32(4 * (from + lane)))
  }

  total
}
