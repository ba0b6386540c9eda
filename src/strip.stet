// The hot loops, which work on a strip of cells that follow each other in the scenes' files. A
// strip may span several rows and many areas, so that the files are read in few calls.
part proofs/strip

import masks
import cpu/simd512
import ./block
import ./cell { Line, Mask, Reading }
import ./frame { Tile }
import ./ground { Ground, Measure, Picture, Question }
import ./scenes { Scene }

// A strip this long stays in the processor's cache, and its sums fit in narrow lanes.
pub const max_cells = 32_768

pub type Width = Int where 0 <= it <= max_cells

// `forage` is the sum of the clear cells' kg/ha.
pub data Tally { clear: Size = 0, hidden: Size = 0, forage: Size = 0 }

pub fn Tally.add(edit self, other: Tally) {
  @clear += other.clear
  @hidden += other.hidden
  @forage += other.forage
}

pub spec fn Tally.amount(self, measure: Measure) -> Int {
  match measure {
    :cells => @clear + @hidden
    :clear => @clear
    :forage => @forage
    :from_scene(_) => 0
  }
}

// The cells of one area that are in one tile of the map. The clear ones got their readings from the
// newest `scenes` scenes, and no fewer.
pub data Total { area: Size = 0, tile: Tile = (0, 0), tally: Tally = Tally {}, scenes: Size = 0 }

pub spec fn Total.amount(self, measure: Measure) -> Int {
  if measure is :from_scene(n) { Int(@scenes > n) } else { @tally.amount(measure) }
}

// The answer that these totals give.
pub spec fn counted(question: Question, totals: [Total]) -> Int {
  claim result >= 0

  totals.sum(total => if total.area == question.area { total.amount(question.measure) } else { 0 })
}

// The strip's cells in `from..to`, and the position of the Total that they count toward.
pub data Piece { from: u32, to: u32, total: u32, area: ProofOnly<Size> = proof_only(0) }
  where from < to <= max_cells

pub spec fn Piece.fits(self, width: Int, totals: [Total]) -> Bool {
  @to <= width and @total < totals.size and totals[@total].area == @area
}

// The right answer for these pieces of the strip that starts at `first_cell`.
pub spec fn owed(question: Question, first_cell: Int, pieces: [Piece]) -> Int {
  claim result >= 0

  pieces.sum(piece => if piece.area == question.area {
    question.ground.between(question.measure, first_cell + piece.from, first_cell + piece.to)
  } else {
    0
  })
}

pub type Strip {
  pub readonly first_cell: Size,
  pub readonly width: Width,
  // These hold the latest clear reading of each cell that isn't hidden.
  red: List<u8>,
  infrared: List<u8>,
  // `hidden[n]` has each block's hidden cells after n scenes. It's valid up to `hidden[scenes]`.
  hidden: List<List<u32>>,
  pub readonly scenes: Size,
  // The blocks that are wanted and still have a hidden cell, in order.
  pending: List<u16>,
  // This holds both bands of an older scene, and later the running sums of the forage.
  scratch: List<u8>,
}
  claim @scenes < @hidden.size and 2 * @width <= @red.size
  claim every cells in @hidden { @red.size == cells.size * block.bytes }
  claim @infrared.size == @red.size and @scratch.size == 2 * (@red.size + block.bytes)
  claim every cells in @hidden[0] { cells == u32.max_value() }
  claim is_rising(@pending)

// Whether the strip is right about its cell i, given the scenes that it has been offered: the cell
// was hidden until the first that shows it, and has had that one's reading since.
pub spec fn Strip.knows(self, ground: Ground, i: Int) -> Bool {
  source = ground.source(@first_cell + i)
  0 <= i < @width
    and @scenes <= ground.pictures.size
    and (every n in 0..@scenes + 1 { is_hidden(@hidden[n], i) == (n <= source) })
    and if source < @scenes {
      block.reading_in(@red, @infrared, i) == ground.pictures[source].reading(@first_cell + i)
    } else {
      has_block(@pending, i / block.cells)
    }
}

// Whether it's right about the piece's cells, and no other scene would add to them.
pub spec fn Strip.has_settled(self, ground: Ground, piece: Piece) -> Bool {
  every i in Int(piece.from)..Int(piece.to) {
    @knows(ground, i)
      and (ground.source(@first_cell + i) < @scenes or @scenes == ground.pictures.size)
  }
}

// These let a vector be loaded from any block.
const spare_blocks = 16

pub fn Strip.new(max_width: Width) -> Strip {
  blocks = max_width.ceil_div(block.cells) + spare_blocks
  Strip {
    first_cell: 0,
    width: 0,
    red: List.filled(blocks * block.bytes, u8(0)),
    infrared: List.filled(blocks * block.bytes, u8(0)),
    hidden: [List.filled(blocks, u32.max_value())],
    scenes: 0,
    pending: [],
    scratch: List.filled(2 * (blocks + 1) * block.bytes, u8(0)),
  }
}

// Starts again with `width` cells that are all hidden. Only the pieces have to be filled.
pub fn Strip.restart(edit self, first_cell: Size, width: Width, pieces: [Piece]) {
  require 2 * width <= @red.size
  claim @first_cell == first_cell and @width == width and @scenes == 0

  // Nothing that an earlier strip left in the buffers counts.
  claim every ground: Ground {
    every piece in pieces {
      every i in Int(piece.from)..min(Int(piece.to), width) { @knows(ground, i) }
    }
  }

  (@first_cell, @width, @scenes) = (first_cell, width, 0)
  @pending = wanted_blocks(pieces)
}

// Returns the blocks that the pieces touch, in order, and any between them if those are few.
fn wanted_blocks(pieces: [Piece]) -> List<u16> {
  claim is_rising(result)
  claim every piece in pieces {
    every i in Int(piece.from)..Int(piece.to) { has_block(result, i / block.cells) }
  }

  claim every at in result {
    any piece in pieces { at * block.cells < piece.to }
  }

  var from: u32 = max_cells, to: u32 = 0, cells = 0
  for done, piece in pieces {
    invariant every each in pieces[..done] { from <= each.from and each.to <= to }
    invariant to == 0 or any each in pieces { each.to == to }

    (from, to) = (min(from, piece.from), max(to, piece.to))
    cells = min(cells + (piece.to - piece.from), max_cells)
  }

  (first, end) = (Int(from) / block.cells, Int(to).ceil_div(block.cells))
  var blocks = List.filled_by(max(end - first, 0), i => u16(first + i))
  prove every at in first..end { blocks[at - first] == at and has_block(blocks, at) }
  if 16 * cells >= 15 * (Int(to) - from) { return blocks }

  var is_wanted = List.filled(end, false)
  for done, piece in pieces {
    invariant every each in pieces[..done] {
      every i in Int(each.from)..Int(each.to) { is_wanted[i / block.cells] }
    }

    is_wanted[piece.from / block.cells..piece.to.ceil_div(block.cells)].fill(true)
  }

  blocks.retain(at => is_wanted[at])
  blocks
}

pub fn Strip.is_full(self) -> Bool {
  claim if result {
    every ground: Ground {
      every i in 0..@width {
        if @knows(ground, i) { ground.source(@first_cell + i) < @scenes }
      }
    }
  }

  @pending.is_empty()
}

// A read costs about as much as copying this many blocks, so a shorter gap is read with the rest.
const max_gap = 80

// Counts the blocks before the first long gap.
simd fn stretch_size(blocks: [u16]) -> Size {
  claim min(blocks.size, 1) <= result <= blocks.size

  for i in 1..blocks.size {
    if blocks[i].saturating_sub(blocks[i - 1]) > max_gap { return i }
  }

  blocks.size
}

// Reads the blocks into their places in the buffers. The other cells are left with anything.
fn read_blocks(
  scene: Scene,
  first_cell: Size,
  width: Width,
  blocks: [u16],
  edit red: [u8],
  edit infrared: [u8],
) {
  proved require is_rising(blocks)
  claim every picture: Picture {
    if succeeds and picture.date == scene.date and picture.was_read() {
      has_read(picture, first_cell, width, blocks, red, infrared)
    }
  }

  var next = 0
  while next < blocks.size {
    // The stretches so far cover every block before `next`.
    invariant every picture: Picture {
      if picture.date == scene.date and picture.was_read() {
        has_read(picture, first_cell, width, blocks[..next], red, infrared)
      }
    }

    from = Int(blocks[next]) * block.cells
    next += stretch_size(blocks[next..])
    to = min((Int(blocks[next - 1]) + 1) * block.cells, width)
    read_stretch(scene, first_cell, from, to, edit red, edit infrared)
  }
}

inline fn read_stretch(
  scene: Scene,
  first_cell: Size,
  from: Size,
  to: Size,
  edit red: [u8],
  edit infrared: [u8],
) {
  claim every i in 0..from {
    block.reading_in(red, infrared, i) == block.reading_in(old red, old infrared, i)
  }

  claim every picture: Picture {
    if succeeds and picture.date == scene.date and picture.was_read() {
      every i in from..to {
        block.reading_in(red, infrared, i) == picture.reading(first_cell + i)
      }
    }
  }

  scene.read(first_cell + from, edit red[2 * from..2 * to], edit infrared[2 * from..2 * to])
}

// Offers the hidden cells the next scene, newest first. It only reads the stretches that have some.
pub fn Strip.offer(edit self, scene: Scene, mask: Mask) {
  claim @first_cell == old @first_cell and @width == old @width
  claim if succeeds { @scenes == old @scenes + 1 }

  // A cell never takes a cloud, a shadow or what was left in a buffer, and never gives up a reading
  // for an older one.
  claim every ground: Ground {
    if succeeds and ground.is_next(old @scenes, scene, mask) and ground.was_read() {
      every i in 0..@width {
        if (old self).knows(ground, i) { @knows(ground, i) }
      }
    }
  }

  half = @red.size
  if @scenes == 0 {
    read_blocks(scene, @first_cell, @width, @pending, edit @red, edit @infrared)
    @mask_first(mask)
  } else {
    read_blocks(
      scene,
      @first_cell,
      @width,
      @pending,
      edit @scratch[..half],
      edit @scratch[half..2 * half],
    )
    @fill_from_scratch(mask)
  }
}

fn Strip.mask_first(edit self, mask: Mask) {
  require @scenes == 0
  claim @is_after(old self, old @red, old @infrared, mask)

  add_layer(edit @hidden, 0)
  count = mask_blocks(@red, @infrared, mask, edit @hidden[1], edit @pending)
  @pending.truncate(count)
  @scenes = 1
}

fn Strip.fill_from_scratch(edit self, mask: Mask) {
  spec size = old @red.size
  claim @is_after(old self, (old @scratch)[..size], (old @scratch)[size..2 * size], mask)

  half = @red.size
  add_layer(edit @hidden, @scenes)
  count = fill_blocks(
    edit @red,
    edit @infrared,
    @scratch[..half],
    @scratch[half..2 * half],
    mask,
    edit @hidden[@scenes + 1],
    edit @pending,
  )
  @pending.truncate(count)
  @scenes += 1
}

// Starts the hidden cells after one more scene as a copy of those after `scenes`.
inline fn add_layer(edit hidden: List<List<u32>>, scenes: Size) {
  require scenes < hidden.size
  claim hidden.size == max(old hidden.size, scenes + 2)
  claim every n, cells in hidden {
    cells == (old hidden)[if n == scenes + 1 { scenes } else { n }]
  }

  if scenes + 1 == hidden.size {
    hidden.push(copy hidden[scenes])
  } else {
    hidden.edit_two(scenes, scenes + 1, (before, after) => after.copy_from(before))
  }
}

// This and `fill_blocks` move the blocks that are still pending to the front, and count them.
simd fn mask_blocks(
  red: [u8],
  infrared: [u8],
  mask: Mask,
  edit hidden: [u32],
  edit pending: [u16],
) -> Size {
  require red.size == hidden.size * block.bytes, infrared.size == red.size
  proved require is_rising(pending)
  claim result <= pending.size and are_still_pending(old pending, hidden, pending[..result])
  claim is_masked(red, infrared, mask, old pending, old hidden, hidden)

  simd512.enable()
  var count = 0
  for i in 0..pending.size {
    invariant 0 <= count <= i and every j in i..pending.size { pending[j] == (old pending)[j] }
    invariant i == 0 or every j in 0..count { pending[j] <= (old pending)[i - 1] }

    at = pending[i]
    hidden[at] = mask_block(red, infrared, mask, at)
    pending[count] = at
    count += Int(hidden[at] != 0)
  }

  count
}

// Returns the block's hidden cells.
inline fn mask_block(red: [u8], infrared: [u8], mask: Mask, at: Size) -> u32 {
  claim every i in at * block.cells..(at + 1) * block.cells {
    block.has(result, i % block.cells) != mask.is_clear(block.reading_in(red, infrared, i))
  }

  ~block.clear_cells(red.chunk(at, block.bytes), infrared.chunk(at, block.bytes), mask)
}

simd fn fill_blocks(
  edit red: [u8],
  edit infrared: [u8],
  older_red: [u8],
  older_infrared: [u8],
  mask: Mask,
  edit hidden: [u32],
  edit pending: [u16],
) -> Size {
  require red.size == hidden.size * block.bytes, infrared.size == red.size
  require older_red.size == red.size, older_infrared.size == red.size
  proved require is_rising(pending)
  claim result <= pending.size and are_still_pending(old pending, hidden, pending[..result])
  claim every i in 0..hidden.size * block.cells {
    cell_in(red, infrared, hidden, i) == cell_in(old red, old infrared, old hidden, i).offered(
      has_block(old pending, i / block.cells),
      block.reading_in(older_red, older_infrared, i),
      mask,
    )
  }

  simd512.enable()
  var count = 0
  for done in 0..pending.size {
    invariant 0 <= count <= done
      and every j in done..pending.size { pending[j] == (old pending)[j] }
    invariant done == 0 or every j in 0..count { pending[j] <= (old pending)[done - 1] }
    invariant every i in 0..hidden.size * block.cells {
      cell_in(red, infrared, hidden, i) == cell_in(old red, old infrared, old hidden, i).offered(
        has_block((old pending)[..done], i / block.cells),
        block.reading_in(older_red, older_infrared, i),
        mask,
      )
    }

    at = pending[done]
    fill_block(edit red, edit infrared, older_red, older_infrared, mask, edit hidden, at)
    pending[count] = at
    count += Int(hidden[at] != 0)
  }

  count
}

inline fn fill_block(
  edit red: [u8],
  edit infrared: [u8],
  older_red: [u8],
  older_infrared: [u8],
  mask: Mask,
  edit hidden: [u32],
  at: Size,
) {
  require red.size == hidden.size * block.bytes, infrared.size == red.size
  require older_red.size == red.size, older_infrared.size == red.size, at < hidden.size
  claim every other in 0..hidden.size { other == at or hidden[other] == (old hidden)[other] }
  claim every i in 0..hidden.size * block.cells {
    cell_in(red, infrared, hidden, i) == cell_in(old red, old infrared, old hidden, i)
      .offered(i / block.cells == at, block.reading_in(older_red, older_infrared, i), mask)
  }

  hidden[at] = block.fill(
    edit red.chunk(at, block.bytes),
    edit infrared.chunk(at, block.bytes),
    hidden[at],
    older_red.chunk(at, block.bytes),
    older_infrared.chunk(at, block.bytes),
    mask,
  )
}

// Counts and weighs each piece's cells, and adds them to its total.
pub simd fn Strip.tally(edit self, pieces: [Piece], line: Line, edit totals: [Total]) {
  proved require every piece in pieces { piece.fits(@width, totals) }
  claim every at, total in totals { total.area == (old totals)[at].area }

  // Each cell is counted once, whatever was read. It's counted as clear, weighed and dated by its
  // latest clear reading, and as hidden if it has none.
  claim every question: Question {
    if (old self).can_answer(question, pieces, line) {
      question.measure.agrees(
        counted(question, totals),
        counted(question, old totals) + owed(question, old @first_cell, pieces),
      )
    }
  }

  simd512.enable()
  forage = simd_forage(@red, @infrared, @hidden[@scenes], pieces, line, edit @scratch)
  for i, piece in pieces {
    invariant every question: Question {
      if (old self).can_answer(question, pieces, line) {
        question.measure.agrees(
          counted(question, totals),
          counted(question, old totals) + owed(question, @first_cell, pieces[..i]),
        )
      }
    }

    spec before = totals[piece.total]
    add_piece(@hidden, @scenes, piece, forage[i], edit totals[piece.total])
    prove every question: Question {
      if (old self).can_answer(question, pieces, line) {
        has_added(question, @first_cell, piece, before, totals[piece.total])
      }
    } by {
      piece_is_added(old self, question, piece, before, totals[piece.total])
    }
  }
}

pub spec fn Strip.can_answer(self, question: Question, pieces: [Piece], line: Line) -> Bool {
  question.measure is :cells
    or question.ground.line == line
      and every piece in pieces { @has_settled(question.ground, piece) }
}

inline fn add_piece(
  hidden: [List<u32>],
  scenes: Size,
  piece: Piece,
  forage: u32,
  edit total: Total,
) {
  claim total.area == old total.area and total.tally.forage == old total.tally.forage + forage
  claim total.amount(:cells) == (old total).amount(:cells) + piece.to - piece.from
  claim scenes < hidden.size and is_counted(hidden, scenes, piece, old total, total)

  last = hidden[scenes]

  // Usually the scenes that the total already counts leave nothing hidden near the piece.
  var hidden_cells = 0
  if has_hidden_near(hidden[min(total.scenes, scenes)], piece) {
    hidden_cells = count_hidden(last, piece)
    while total.scenes < scenes and count_hidden(hidden[total.scenes], piece) > hidden_cells {
      invariant total.scenes == old total.scenes
        or (old total.scenes < total.scenes <= scenes
          and hidden_in(hidden[total.scenes - 1], piece) > hidden_cells)

      total.scenes += 1
    }
  }

  clear = Int(piece.to - piece.from) - hidden_cells
  total.tally.add(Tally { clear, hidden: hidden_cells, forage })
}

// Whether any block that the piece touches has a hidden cell.
inline fn has_hidden_near(hidden: [u32], piece: Piece) -> Bool {
  claim result or hidden_in(hidden, piece) == 0

  end = Int(piece.to).ceil_div(block.cells)
  for at in Int(piece.from) / block.cells..end by 16 {
    invariant every each in Int(piece.from) / block.cells..min(at, end) {
      each < hidden.size and hidden[each] == 0
    }

    blocks = hidden[at..at + 16]
    if masks.first_set_bit(masks.bitmask_x16(i => blocks[i] != 0)) < min(end - at, 16) {
      return true
    }
  }

  false
}

inline fn count_hidden(hidden: [u32], piece: Piece) -> Int {
  claim result == hidden_in(hidden, piece)

  (first, last) = (Int(piece.from), Int(piece.to) - 1)
  blocks = hidden[first / block.cells..last / block.cells + 1]
  before = count_below(blocks[0], first % block.cells)
  after = u64(blocks[blocks.size - 1]) >> (last % block.cells + 1)
  proof {
    ones_are_hidden_cells(hidden, first, last + 1)
    ones_split(blocks[blocks.size - 1], last % block.cells + 1)
  }

  blocks.sum(cells => cells.count_ones()) - before - after.count_ones()
}

// Counts the set's cells that are before this one.
inline fn count_below(set: u32, i: Int) -> Int {
  require 0 <= i <= block.cells

  (u64(set) & ((u64(1) << i) - 1)).count_ones()
}

// Returns the sum of each piece's kg/ha. Only the SIMD version uses `sums`.
fn plain_forage(
  red: [u8],
  infrared: [u8],
  hidden: [u32],
  pieces: [Piece],
  line: Line,
  edit sums: [u8],
) -> List<u32> {
  require red.size == hidden.size * block.bytes, infrared.size == red.size
  require sums.size == 2 * (red.size + block.bytes)
  claim are_weighed(red, infrared, hidden, pieces, line, result)

  var totals = List<u32>()
  for done, piece in pieces {
    invariant are_weighed(red, infrared, hidden, pieces[..done], line, totals)

    var forage = 0
    for i in Int(piece.from)..Int(piece.to) {
      invariant forage == forage_between(red, infrared, hidden, line, piece.from, i)

      if block.has(hidden[i / block.cells], i % block.cells) { continue }
      forage += line.forage(block.reading_at(red, infrared, i).greenness())
    }

    totals.push(u32(forage))
  }

  totals
}

// This weighs all the blocks in one even loop, and keeps a running sum for each lane. Word i of
// `sums` is its lane's sum before cell i, so the 16 words from there on add up all that's before
// that cell. A piece's forage is then the difference between those at its two ends. That's worked
// out modulo 2^32, which is exact because a whole strip of the heaviest grass comes to less.
simd fn simd_forage(
  red: [u8],
  infrared: [u8],
  hidden: [u32],
  pieces: [Piece],
  line: Line,
  edit sums: [u8],
) -> List<u32> {
  require red.size == hidden.size * block.bytes, infrared.size == red.size
  require sums.size == 2 * (red.size + block.bytes)
  proved require every piece in pieces { piece.to <= hidden.size * block.cells }
  claim are_weighed(red, infrared, hidden, pieces, line, result)
  claim same as plain_forage except [sums]

  simd512.enable()
  blocks = wanted_blocks(pieces)
  var running = [u32(0); block.lanes]
  for done, at in blocks {
    invariant every i in 0..max_cells {
      if has_block(blocks[..done], i / block.cells) {
        is_added(red, infrared, hidden, line, sums, i)
      }
    }

    invariant done == 0 or has_words(sums, (blocks[done - 1] + 1) * block.cells, running)

    add_block(red, infrared, hidden, line, at, edit running, edit sums)
  }

  var totals = List.filled(pieces.size, u32(0))
  for i, piece in pieces {
    invariant are_weighed(red, infrared, hidden, pieces[..i], line, totals[..i])

    totals[i] = difference(sums, piece.from, piece.to)
    proof windows_differ(red, infrared, hidden, line, sums, piece.from, piece.to)
  }

  totals
}

// Weighs a block, and stores the running sums from before, between and after its halves.
inline fn add_block(
  red: [u8],
  infrared: [u8],
  hidden: [u32],
  line: Line,
  at: Size,
  edit running: [u32; block.lanes],
  edit sums: [u8],
) {
  spec first = at * block.cells
  require red.size == hidden.size * block.bytes, infrared.size == red.size
  require sums.size == 2 * (red.size + block.bytes), at < hidden.size
  claim every i in 0..first { word(sums, i) == word(old sums, i) }
  claim has_words(sums, first, old running) and has_words(sums, first + block.cells, running)
  claim every i in first..first + block.cells { is_added(red, infrared, hidden, line, sums, i) }

  add_half(red, infrared, hidden, line, at, 0, edit running, edit sums)
  add_half(red, infrared, hidden, line, at, 1, edit running, edit sums)
}

inline fn add_half(
  red: [u8],
  infrared: [u8],
  hidden: [u32],
  line: Line,
  at: Size,
  half: Size,
  edit running: [u32; block.lanes],
  edit sums: [u8],
) {
  spec first = at * block.cells + half * block.lanes
  require red.size == hidden.size * block.bytes, infrared.size == red.size
  require sums.size == 2 * (red.size + block.bytes), at < hidden.size, half < 2
  claim every i in 0..first { word(sums, i) == word(old sums, i) }
  claim has_words(sums, first, old running) and has_words(sums, first + block.lanes, running)
  claim every i in first..first + block.lanes { is_added(red, infrared, hidden, line, sums, i) }

  start = at * block.bytes + half * 2 * block.lanes
  forage = block.weigh(
    red[start..start + 2 * block.lanes],
    infrared[start..start + 2 * block.lanes],
    u16.wrap(hidden[at] >> (half * block.lanes)),
    line,
  )
  prove every lane in 0..block.lanes {
    forage[lane] == forage_at(red, infrared, hidden, line, first + lane)
  }

  store_words(edit sums, start / 2, running)
  for lane in 0..block.lanes { running[lane] = running[lane] +% u32.wrap(forage[lane]) }
  store_words(edit sums, start / 2 + block.lanes, running)
}

inline fn store_words(edit sums: [u8], first: Size, words: [u32; block.lanes]) {
  require 4 * (first + block.lanes) <= sums.size
  claim every i in 0..first { word(sums, i) == word(old sums, i) }
  claim has_words(sums, first, words)

  for lane in 0..block.lanes { sums.store_le32(4 * (first + lane), words[lane]) }
}

inline fn difference(sums: [u8], from: Size, to: Size) -> u32 {
  require from <= to, 4 * (to + block.lanes) <= sums.size
  claim result
    == (words_from(sums, to, block.lanes) - words_from(sums, from, block.lanes)).floor_mod(1 << 32)

  var total: u32 = 0
  for lane in 0..block.lanes {
    invariant total
      == (words_from(sums, to, lane) - words_from(sums, from, lane)).floor_mod(1 << 32)

    total = total +% (sums.load_le32(4 * (to + lane)) -% sums.load_le32(4 * (from + lane)))
  }

  total
}
