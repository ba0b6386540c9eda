import sim
import system { FakeDisk }
import ./fixtures { scene_of }

with Fs, Disk, FileInfo, FileControl = FakeDisk.new()

const mask = Mask { cloud_red: 3000, shadow_infrared: 1200 }

// With this line a cell's forage is its greenness, so no error in the division is rounded away.
const identity = Line { base: 0, rise: 1024, heaviest: 1024 }

data Pass { red: List<u16>, infrared: List<u16> }

// The strips start after a cell of grass, which is none of theirs.
const first_cell = 1

// Returns the stretches of cells that were read.
fn Strip.offer_pass(edit self, pass: Pass, any_mask: Mask) -> List<(Int, Int)> {
  scene = scene_of([1000] + pass.red, [3000] + pass.infrared)
  earlier = Disk.read_at.calls.size
  @offer(scene, any_mask)

  var stretches = List<(Int, Int)>()
  for call in Disk.read_at.calls[earlier..] {
    some(:ok(size)) = call.result else panic("the disk works")
    from = call.args.at / 2 - first_cell
    stretches.push_unique((from, from + size / 2))
  }

  stretches
}

fn pieces_of(ends: [(Int, Int)]) -> List<Piece> {
  List.filled_by(ends.size, i => Piece { from: u32(ends[i].0), to: u32(ends[i].1), total: u32(i) })
}

// Returns each piece's total, after the passes have been offered in order.
fn Strip.totals(
  edit self,
  passes: [Pass],
  pieces: [Piece],
  any_mask: Mask,
  line: Line,
) -> List<Total> {
  @restart(first_cell, passes[0].red.size, pieces)
  for pass in passes { _ = @offer_pass(pass, any_mask) }
  var totals = List.filled(pieces.size, Total {})
  @tally(pieces, line, edit totals)
  totals
}

test "a cell keeps the first clear reading that it's offered" {
  passes = [
    Pass { red: [1000, 6000, 300, 0], infrared: [3000, 6500, 700, 0] },
    Pass { red: [500, 1000, 5000, 0], infrared: [4000, 2000, 5000, 0] },
  ]
  var strip = Strip.new(4)
  expect strip.totals(passes, pieces_of([(0, 4), (1, 3), (0, 1), (2, 4)]), mask, identity) == [
    Total { tally: Tally { clear: 2, hidden: 2, forage: 512 + 341 }, scenes: 2 },
    Total { tally: Tally { clear: 1, hidden: 1, forage: 341 }, scenes: 2 },
    Total { tally: Tally { clear: 1, forage: 512 }, scenes: 1 },
    Total { tally: Tally { hidden: 2 }, scenes: 0 },
  ]
  expect block.reading_at(strip.red, strip.infrared, 0) == Reading { red: 1000, infrared: 3000 }
  expect block.reading_at(strip.red, strip.infrared, 1) == Reading { red: 1000, infrared: 2000 }
}

test "only the stretches with wanted cells that are still hidden are read" {
  var pass = Pass { red: List.filled(9000, u16(1000)), infrared: List.filled(9000, u16(3000)) }
  for cloud in [40, 700, 3000, 8999] { pass.red[cloud] = 6000 }
  pieces = pieces_of([(0, 1000), (8000, 9000)])
  var strip = Strip.new(9000)
  strip.restart(first_cell, 9000, pieces)
  expect strip.offer_pass(pass, mask) == [(0, 1024), (8000, 9000)]
  expect strip.offer_pass(pass, mask) == [(32, 704), (8992, 9000)]
}

// Favors the values on either side of each threshold.
fn any_value(threshold: u16) -> u16 {
  if Sim.below(3) > 0 { return u16(Sim.below(11_000)) }
  sim.one_of([0, 1, threshold - 1, threshold, threshold + 1, 10_000, 10_001, 65_535])
}

fn plain_total(passes: [Pass], piece: Piece, any_mask: Mask, line: Line) -> Total {
  var total = Total {}
  for i in piece.from..piece.to {
    readings = passes.map(pass => Reading { red: pass.red[i], infrared: pass.infrared[i] })
    if readings.find_where(reading => any_mask.is_clear(reading)) is some(scene) {
      total.tally.add(Tally { clear: 1, forage: line.forage(readings[scene].greenness()) })
      total.scenes = max(total.scenes, scene + 1)
    } else {
      total.tally.hidden += 1
    }
  }

  total
}

test "the SIMD loops match the plain ones" (widths: (u8, u8), any_mask: Mask, line: Line) {
  var strip = Strip.new(255)
  for width in [Int(widths.0), Int(widths.1)] {
    passes = List.filled_by(3, _ => Pass {
      red: List.filled_by(width, _ => any_value(any_mask.cloud_red)),
      infrared: List.filled_by(width, _ => any_value(any_mask.shadow_infrared)),
    })

    ends = List.filled_by(4, _ => (Sim.below(width + 1), Sim.below(width + 1)))
    pieces = pieces_of((ends + [(0, width * Sim.below(2))]).filter(((from, to)) => from < to))
    expect strip.totals(passes, pieces, any_mask, line)
      == pieces.map(piece => plain_total(passes, piece, any_mask, line))
  }
}

// Stays hidden for the first `depth` passes.
data Cloud { from: Int, to: Int, depth: Int }

// The gaps between these are short, long or on either side of `max_gap`.
fn any_clouds(width: Int) -> List<Cloud> {
  var clouds = List<Cloud>(), from = Sim.below(100)
  while from < width {
    to = min(from + 1 + Sim.below(100), width)
    clouds.push(Cloud { from, to, depth: 1 + Sim.below(8) })
    gap = sim.one_of([Sim.below(10), max_gap - 2 + Sim.below(4), 2 * max_gap])
    from = to + gap * block.cells
  }

  clouds
}

// Every cell differs from its neighbours and from the other passes, so a stale reading would show.
fn pass_under(clouds: [Cloud], width: Int, number: Int) -> Pass {
  shift = Sim.below(1000)
  var pass = Pass {
    red: List.filled_by(width, i => u16(500 + (i + shift) % 997)),
    infrared: List.filled(width, u16(2000 + Sim.below(8000))),
  }

  for cloud in clouds {
    if number < cloud.depth { pass.red[cloud.from..cloud.to].fill(6000) }
  }

  pass
}

type PassCount = Int where 4 <= it <= 7

test "long strips skip the gaps between clouds" (counts: (PassCount, PassCount)) {
  set_time_limit(120s)
  var strip = Strip.new(9000)
  for count in [counts.0, counts.1] {
    width = 8000 + Sim.below(1001)
    clouds = any_clouds(width)
    passes = List.filled_by(count, number => pass_under(clouds, width, number))

    // Each cloud has a piece at one of its edges, and one piece may span the gaps.
    ends = clouds.map(cloud => (max(cloud.from - Sim.below(70), 0), cloud.from + 1))
    from = Sim.below(width)
    pieces = pieces_of(ends + [(from, min(from + sim.one_of([40, 4000]), width))])
    expect strip.totals(passes, pieces, mask, identity)
      == pieces.map(piece => plain_total(passes, piece, mask, identity))
  }
}

test "a gap is skipped only if it's longer than max_gap" {
  (gap, reads) = each((max_gap, 1), (max_gap + 1, 2))
  width = (gap + 1) * block.cells
  var pass = Pass { red: List.filled(width, u16(1000)), infrared: List.filled(width, u16(3000)) }
  for cloud in [0, width - 1] { pass.red[cloud] = 6000 }
  var strip = Strip.new(width)
  strip.restart(first_cell, width, pieces_of([(0, width)]))
  _ = strip.offer_pass(pass, mask)
  expect strip.offer_pass(pass, mask).size == reads
}

test "a hidden cell is found anywhere in a long piece" {
  var cloudy = Pass { red: List.filled(1100, u16(1000)), infrared: List.filled(1100, u16(3000)) }
  passes = [copy cloudy, copy cloudy]
  cloudy.red[each(4, 5, 511, 512, 1023, 1024, 1055, 1056)] = 6000
  pieces = pieces_of([(5, 1056)])
  var strip = Strip.new(1100)
  expect strip.totals([cloudy] + passes, pieces, mask, identity)
    == [plain_total([cloudy] + passes, pieces[0], mask, identity)]
}

test "the longest strip of the heaviest grass fits in the lanes" {
  pass = Pass { red: List.filled(max_cells, u16(1)), infrared: List.filled(max_cells, u16(10_000)) }
  steepest = Line { base: 50_000, rise: 1_000_000, heaviest: 50_000 }
  var strip = Strip.new(max_cells)
  expect strip.totals([pass], pieces_of([(0, max_cells)]), mask, steepest)[0].tally
    == Tally { clear: max_cells, forage: max_cells * 50_000 }
}
