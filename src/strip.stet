// The hot loops, which work on a strip of cells that follow each other in the scenes' files. A
// strip may span several rows and many areas, so that the files are read in few calls.
part strip/filling, strip/counting, strip/weighing, proofs/strip

import masks
import cpu/simd512
import ./block
import ./cell { Line, Mask, Reading }
import ./frame { Tile }
import ./ground { Ground, Measure, Picture, Question }
import ./scenes { Scene }

// A strip this long stays in the processor's cache, and its sums fit in narrow lanes.
pub const max_cells = 32_768

pub type Width = Int where 0 <= it <= max_cells

// `forage` is the sum of the clear cells' kg/ha.
pub data Tally { clear: Size = 0, hidden: Size = 0, forage: Size = 0 }

pub fn Tally.add(edit self, other: Tally) {
  @clear += other.clear
  @hidden += other.hidden
  @forage += other.forage
}

pub spec fn Tally.amount(self, measure: Measure) -> Int {
  match measure {
    :cells => @clear + @hidden
    :clear => @clear
    :forage => @forage
    :from_scene(_) => 0
  }
}

// The cells of one area that are in one tile of the map. The clear ones got their readings from the
// newest `scenes` scenes, and no fewer.
pub data Total { area: Size = 0, tile: Tile = (0, 0), tally: Tally = Tally {}, scenes: Size = 0 }

pub spec fn Total.amount(self, measure: Measure) -> Int {
  if measure is :from_scene(n) { Int(@scenes > n) } else { @tally.amount(measure) }
}

// The answer that these totals give.
pub spec fn counted(question: Question, totals: [Total]) -> Int {
  claim result >= 0

  totals.sum(total => if total.area == question.area { total.amount(question.measure) } else { 0 })
}

// The strip's cells in `from..to`, and the position of the Total that they count toward.
pub data Piece { from: u32, to: u32, total: u32, area: ProofOnly<Size> = proof_only(0) }
  where from < to <= max_cells

pub spec fn Piece.fits(self, width: Int, totals: [Total]) -> Bool {
  @to <= width and @total < totals.size and totals[@total].area == @area
}

// The right answer for these pieces of the strip that starts at `first_cell`.
pub spec fn owed(question: Question, first_cell: Int, pieces: [Piece]) -> Int {
  claim result >= 0

  pieces.sum(piece => if piece.area == question.area {
    question.ground.between(question.measure, first_cell + piece.from, first_cell + piece.to)
  } else {
    0
  })
}

pub type Strip {
  pub readonly first_cell: Size,
  pub readonly width: Width,
  // These hold the latest clear reading of each cell that isn't hidden.
  red: List<u8>,
  infrared: List<u8>,
  // `hidden[n]` has each block's hidden cells after n scenes. It's valid up to `hidden[scenes]`.
  hidden: List<List<u32>>,
  pub readonly scenes: Size,
  // The blocks that are wanted and still have a hidden cell, in order.
  pending: List<u16>,
  // This holds both bands of an older scene, and later the running sums of the forage.
  scratch: List<u8>,
}
  claim @scenes < @hidden.size and 2 * @width <= @red.size
  claim every cells in @hidden { @red.size == cells.size * block.bytes }
  claim @infrared.size == @red.size and @scratch.size == 2 * (@red.size + block.bytes)
  claim every cells in @hidden[0] { cells == u32.max_value() }
  claim is_rising(@pending)

// Whether the strip is right about its cell i, given the scenes that it has been offered: the cell
// was hidden until the first that shows it, and has had that one's reading since.
pub spec fn Strip.knows(self, ground: Ground, i: Int) -> Bool {
  source = ground.source(@first_cell + i)
  0 <= i < @width
    and @scenes <= ground.pictures.size
    and (every n in 0..@scenes + 1 { is_hidden(@hidden[n], i) == (n <= source) })
    and if source < @scenes {
      block.reading_in(@red, @infrared, i) == ground.pictures[source].reading(@first_cell + i)
    } else {
      has_block(@pending, i / block.cells)
    }
}

// Whether it's right about the piece's cells, and no other scene would add to them.
pub spec fn Strip.has_settled(self, ground: Ground, piece: Piece) -> Bool {
  every i in Int(piece.from)..Int(piece.to) {
    @knows(ground, i)
      and (ground.source(@first_cell + i) < @scenes or @scenes == ground.pictures.size)
  }
}

// These let a vector be loaded from any block.
const spare_blocks = 16

pub fn Strip.new(max_width: Width) -> Strip {
  blocks = max_width.ceil_div(block.cells) + spare_blocks
  Strip {
    first_cell: 0,
    width: 0,
    red: List.filled(blocks * block.bytes, u8(0)),
    infrared: List.filled(blocks * block.bytes, u8(0)),
    hidden: [List.filled(blocks, u32.max_value())],
    scenes: 0,
    pending: [],
    scratch: List.filled(2 * (blocks + 1) * block.bytes, u8(0)),
  }
}

// Starts again with `width` cells that are all hidden. Only the pieces have to be filled.
pub fn Strip.restart(edit self, first_cell: Size, width: Width, pieces: [Piece]) {
  require 2 * width <= @red.size
  claim @first_cell == first_cell and @width == width and @scenes == 0

  // Nothing that an earlier strip left in the buffers counts.
  claim every ground: Ground {
    every piece in pieces {
      every i in Int(piece.from)..min(Int(piece.to), width) { @knows(ground, i) }
    }
  }

  (@first_cell, @width, @scenes) = (first_cell, width, 0)
  @pending = wanted_blocks(pieces)
}

// Returns the blocks that the pieces touch, in order, and any between them if those are few.
fn wanted_blocks(pieces: [Piece]) -> List<u16> {
  claim is_rising(result)
  claim every piece in pieces {
    every i in Int(piece.from)..Int(piece.to) { has_block(result, i / block.cells) }
  }

  claim every at in result {
    any piece in pieces { at * block.cells < piece.to }
  }

  var from: u32 = max_cells, to: u32 = 0, cells = 0
  for done, piece in pieces {
    invariant every each in pieces[..done] { from <= each.from and each.to <= to }
    invariant to == 0 or any each in pieces { each.to == to }

    (from, to) = (min(from, piece.from), max(to, piece.to))
    cells = min(cells + (piece.to - piece.from), max_cells)
  }

  (first, end) = (Int(from) / block.cells, Int(to).ceil_div(block.cells))
  var blocks = List.filled_by(max(end - first, 0), i => u16(first + i))
  prove every at in first..end { blocks[at - first] == at and has_block(blocks, at) }
  if 16 * cells >= 15 * (Int(to) - from) { return blocks }

  var is_wanted = List.filled(end, false)
  for done, piece in pieces {
    invariant every each in pieces[..done] {
      every i in Int(each.from)..Int(each.to) { is_wanted[i / block.cells] }
    }

    is_wanted[piece.from / block.cells..piece.to.ceil_div(block.cells)].fill(true)
  }

  blocks.retain(at => is_wanted[at])
  blocks
}

pub fn Strip.is_full(self) -> Bool {
  claim if result {
    every ground: Ground {
      every i in 0..@width {
        if @knows(ground, i) { ground.source(@first_cell + i) < @scenes }
      }
    }
  }

  @pending.is_empty()
}
