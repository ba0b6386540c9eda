// Counts the clear and hidden cells of a strip's pieces, and the scenes that they needed.
part of strip

// Counts and weighs each piece's cells, and adds them to its total.
pub simd fn Strip.tally(edit self, pieces: [Piece], line: Line, edit totals: [Total]) {
  proved require every piece in pieces { piece.fits(@width, totals) }
  claim every at, total in totals { total.area == (old totals)[at].area }

  // Each cell is counted once, whatever was read. It's counted as clear, weighed and dated by its
  // latest clear reading, and as hidden if it has none.
  claim every question: Question {
    if (old self).can_answer(question, pieces, line) {
      question.measure.agrees(
        counted(question, totals),
        counted(question, old totals) + owed(question, old @first_cell, pieces),
      )
    }
  }

  simd512.enable()
  forage = simd_forage(@red, @infrared, @hidden[@scenes], pieces, line, edit @scratch)
  for i, piece in pieces {
    invariant every question: Question {
      if (old self).can_answer(question, pieces, line) {
        question.measure.agrees(
          counted(question, totals),
          counted(question, old totals) + owed(question, @first_cell, pieces[..i]),
        )
      }
    }

    spec before = totals[piece.total]
    count_piece(@hidden, @scenes, piece, forage[i], edit totals[piece.total])
    prove every question: Question {
      if (old self).can_answer(question, pieces, line) {
        has_added(question, @first_cell, piece, before, totals[piece.total])
      }
    } by {
      piece_is_added(old self, question, piece, before, totals[piece.total])
    }
  }
}

pub spec fn Strip.can_answer(self, question: Question, pieces: [Piece], line: Line) -> Bool {
  question.measure is :cells
    or question.ground.line == line
      and every piece in pieces { @has_settled(question.ground, piece) }
}

inline fn count_piece(
  hidden: [List<u32>],
  scenes: Size,
  piece: Piece,
  forage: u32,
  edit total: Total,
) {
  claim total.area == old total.area and total.tally.forage == old total.tally.forage + forage
  claim total.amount(:cells) == (old total).amount(:cells) + piece.to - piece.from
  claim scenes < hidden.size and is_counted(hidden, scenes, piece, old total, total)

  last = hidden[scenes]

  // Usually the scenes that the total already counts leave nothing hidden near the piece.
  var hidden_cells = 0
  if has_hidden_near(hidden[min(total.scenes, scenes)], piece) {
    hidden_cells = count_hidden(last, piece)
    while total.scenes < scenes and count_hidden(hidden[total.scenes], piece) > hidden_cells {
      // If a scene was added, the piece needed it or an older one.
      invariant total.scenes == old total.scenes
        or (old total.scenes < total.scenes <= scenes
          and hidden_in(hidden[total.scenes - 1], piece) > hidden_cells)

      total.scenes += 1
    }
  }

  clear = Int(piece.to - piece.from) - hidden_cells
  total.tally.add(Tally { clear, hidden: hidden_cells, forage })
}

// Whether any block that the piece touches has a hidden cell.
inline fn has_hidden_near(hidden: [u32], piece: Piece) -> Bool {
  claim result or hidden_in(hidden, piece) == 0

  end = Int(piece.to).ceil_div(block.cells)
  for at in Int(piece.from) / block.cells..end by 16 {
    invariant every each in Int(piece.from) / block.cells..min(at, end) {
      each < hidden.size and hidden[each] == 0
    }

    blocks = hidden[at..at + 16]
    if masks.first_set_bit(masks.bitmask_x16(i => blocks[i] != 0)) < min(end - at, 16) {
      return true
    }
  }

  false
}

inline fn count_hidden(hidden: [u32], piece: Piece) -> Int {
  claim result == hidden_in(hidden, piece)

  (first, last) = (Int(piece.from), Int(piece.to) - 1)
  blocks = hidden[first / block.cells..last / block.cells + 1]
  before = count_below(blocks[0], first % block.cells)
  after = u64(blocks[blocks.size - 1]) >> (last % block.cells + 1)
  proof {
    ones_are_hidden_cells(hidden, first, last + 1)
    ones_split(blocks[blocks.size - 1], last % block.cells + 1)
  }

  blocks.sum(cells => cells.count_ones()) - before - after.count_ones()
}

// Counts the set's cells that are before this one.
inline fn count_below(set: u32, i: Int) -> Int {
  require 0 <= i <= block.cells

  (u64(set) & ((u64(1) << i) - 1)).count_ones()
}
