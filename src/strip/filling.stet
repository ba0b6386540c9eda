// Gives a strip's hidden cells their readings from one scene after another.
part of strip

// A read costs about as much as copying this many blocks, so a shorter gap is read with the rest.
const max_gap = 80

// Counts the blocks before the first long gap.
simd fn stretch_size(blocks: [u16]) -> Size {
  claim min(blocks.size, 1) <= result <= blocks.size

  for i in 1..blocks.size {
    if blocks[i].saturating_sub(blocks[i - 1]) > max_gap { return i }
  }

  blocks.size
}

// Reads the blocks into their places in the buffers. The other cells are left with anything.
fn read_blocks(
  scene: Scene,
  first_cell: Size,
  width: Width,
  blocks: [u16],
  edit red: [u8],
  edit infrared: [u8],
) {
  proved require is_rising(blocks)
  claim every picture: Picture {
    if succeeds and picture.date == scene.date and picture.was_read() {
      has_read(picture, first_cell, width, blocks, red, infrared)
    }
  }

  var next = 0
  while next < blocks.size {
    // The stretches so far cover every block before `next`.
    invariant every picture: Picture {
      if picture.date == scene.date and picture.was_read() {
        has_read(picture, first_cell, width, blocks[..next], red, infrared)
      }
    }

    from = Int(blocks[next]) * block.cells
    next += stretch_size(blocks[next..])
    to = min((Int(blocks[next - 1]) + 1) * block.cells, width)
    read_stretch(scene, first_cell, from, to, edit red, edit infrared)
  }
}

inline fn read_stretch(
  scene: Scene,
  first_cell: Size,
  from: Size,
  to: Size,
  edit red: [u8],
  edit infrared: [u8],
) {
  claim every i in 0..from {
    block.reading_in(red, infrared, i) == block.reading_in(old red, old infrared, i)
  }

  claim every picture: Picture {
    if succeeds and picture.date == scene.date and picture.was_read() {
      every i in from..to {
        block.reading_in(red, infrared, i) == picture.reading(first_cell + i)
      }
    }
  }

  scene.read(first_cell + from, edit red[2 * from..2 * to], edit infrared[2 * from..2 * to])
}

// Offers the hidden cells the next scene, newest first. It only reads the stretches that have some.
pub fn Strip.offer(edit self, scene: Scene, mask: Mask) {
  claim @first_cell == old @first_cell and @width == old @width
  claim if succeeds { @scenes == old @scenes + 1 }

  // A cell never takes a cloud, a shadow or what was left in a buffer, and never gives up a reading
  // for an older one.
  claim every ground: Ground {
    if succeeds and ground.is_next(old @scenes, scene, mask) and ground.was_read() {
      every i in 0..@width {
        if (old self).knows(ground, i) { @knows(ground, i) }
      }
    }
  }

  half = @red.size
  if @scenes == 0 {
    read_blocks(scene, @first_cell, @width, @pending, edit @red, edit @infrared)
    @mask_first(mask)
  } else {
    read_blocks(
      scene,
      @first_cell,
      @width,
      @pending,
      edit @scratch[..half],
      edit @scratch[half..2 * half],
    )
    @fill_from_scratch(mask)
  }
}

fn Strip.mask_first(edit self, mask: Mask) {
  require @scenes == 0
  claim @is_after(old self, old @red, old @infrared, mask)

  add_layer(edit @hidden, 0)
  count = mask_blocks(@red, @infrared, mask, edit @hidden[1], edit @pending)
  @pending.truncate(count)
  @scenes = 1
}

fn Strip.fill_from_scratch(edit self, mask: Mask) {
  spec size = old @red.size
  claim @is_after(old self, (old @scratch)[..size], (old @scratch)[size..2 * size], mask)

  half = @red.size
  add_layer(edit @hidden, @scenes)
  count = fill_blocks(
    edit @red,
    edit @infrared,
    @scratch[..half],
    @scratch[half..2 * half],
    mask,
    edit @hidden[@scenes + 1],
    edit @pending,
  )
  @pending.truncate(count)
  @scenes += 1
}

// Starts the hidden cells after one more scene as a copy of those after `scenes`.
inline fn add_layer(edit hidden: List<List<u32>>, scenes: Size) {
  require scenes < hidden.size
  claim hidden.size == max(old hidden.size, scenes + 2)
  claim every n, cells in hidden {
    cells == (old hidden)[if n == scenes + 1 { scenes } else { n }]
  }

  if scenes + 1 == hidden.size {
    hidden.push(copy hidden[scenes])
  } else {
    hidden.edit_two(scenes, scenes + 1, (before, after) => after.copy_from(before))
  }
}

// This and `fill_blocks` move the blocks that are still pending to the front, and count them.
simd fn mask_blocks(
  red: [u8],
  infrared: [u8],
  mask: Mask,
  edit hidden: [u32],
  edit pending: [u16],
) -> Size {
  require red.size == hidden.size * block.bytes, infrared.size == red.size
  proved require is_rising(pending)
  claim result <= pending.size and are_still_pending(old pending, hidden, pending[..result])
  claim is_masked(red, infrared, mask, old pending, old hidden, hidden)

  simd512.enable()
  var count = 0
  for i in 0..pending.size {
    invariant 0 <= count <= i and every j in i..pending.size { pending[j] == (old pending)[j] }
    invariant i == 0 or every j in 0..count { pending[j] <= (old pending)[i - 1] }

    at = pending[i]
    hidden[at] = mask_block(red, infrared, mask, at)
    pending[count] = at
    count += Int(hidden[at] != 0)
  }

  count
}

// Returns the block's hidden cells.
inline fn mask_block(red: [u8], infrared: [u8], mask: Mask, at: Size) -> u32 {
  claim every i in at * block.cells..(at + 1) * block.cells {
    block.has(result, i % block.cells) != mask.is_clear(block.reading_in(red, infrared, i))
  }

  ~block.clear_cells(red.chunk(at, block.bytes), infrared.chunk(at, block.bytes), mask)
}

simd fn fill_blocks(
  edit red: [u8],
  edit infrared: [u8],
  older_red: [u8],
  older_infrared: [u8],
  mask: Mask,
  edit hidden: [u32],
  edit pending: [u16],
) -> Size {
  require red.size == hidden.size * block.bytes, infrared.size == red.size
  require older_red.size == red.size, older_infrared.size == red.size
  proved require is_rising(pending)
  claim result <= pending.size and are_still_pending(old pending, hidden, pending[..result])
  claim every i in 0..hidden.size * block.cells {
    cell_in(red, infrared, hidden, i) == cell_in(old red, old infrared, old hidden, i).offered(
      has_block(old pending, i / block.cells),
      block.reading_in(older_red, older_infrared, i),
      mask,
    )
  }

  simd512.enable()
  var count = 0
  for done in 0..pending.size {
    invariant 0 <= count <= done
      and every j in done..pending.size { pending[j] == (old pending)[j] }
    invariant done == 0 or every j in 0..count { pending[j] <= (old pending)[done - 1] }
    invariant every i in 0..hidden.size * block.cells {
      cell_in(red, infrared, hidden, i) == cell_in(old red, old infrared, old hidden, i).offered(
        has_block((old pending)[..done], i / block.cells),
        block.reading_in(older_red, older_infrared, i),
        mask,
      )
    }

    at = pending[done]
    fill_block(edit red, edit infrared, older_red, older_infrared, mask, edit hidden, at)
    pending[count] = at
    count += Int(hidden[at] != 0)
  }

  count
}

inline fn fill_block(
  edit red: [u8],
  edit infrared: [u8],
  older_red: [u8],
  older_infrared: [u8],
  mask: Mask,
  edit hidden: [u32],
  at: Size,
) {
  require red.size == hidden.size * block.bytes, infrared.size == red.size
  require older_red.size == red.size, older_infrared.size == red.size, at < hidden.size
  claim every other in 0..hidden.size { other == at or hidden[other] == (old hidden)[other] }
  claim every i in 0..hidden.size * block.cells {
    cell_in(red, infrared, hidden, i) == cell_in(old red, old infrared, old hidden, i)
      .offered(i / block.cells == at, block.reading_in(older_red, older_infrared, i), mask)
  }

  hidden[at] = block.fill(
    edit red.chunk(at, block.bytes),
    edit infrared.chunk(at, block.bytes),
    hidden[at],
    older_red.chunk(at, block.bytes),
    older_infrared.chunk(at, block.bytes),
    mask,
  )
}
