// Runs all 100,000,000 readings that can be clear through the built SIMD loops, and compares each
// answer with the plain integer rules.
// The proofs cover the source, and this covers the instructions that it becomes.
import error
import io
import time { Date }
import ../src/cell { Line, Mask, Reading }
import ../src/scenes { Archive, Scene }
import ../src/strip { Piece, Strip, Total }

const width = 2500
const columns = cell.full_reflectance
const rows = 100

// Each row has one red, from `first_red` on, with every infrared.
fn scene_from(first_red: Int) -> Scene {
  var reds = List<u8>(), infrareds = List<u8>()
  for red in first_red..first_red + rows {
    for infrared in 1..=columns {
      reds.put_le16(u16(red))
      infrareds.put_le16(u16(infrared))
    }
  }

  place = "ULXMAP 0\nULYMAP 0\nXDIM 10\nYDIM 10"
  header = "BYTEORDER I\nNBITS 16\nNROWS {rows}\nNCOLS {columns}\n{place}"
  for (band, bytes) in [("red", reds), ("infrared", infrareds)] {
    io.save("readings/scenes/2027-01-01-{band}.bil", bytes, durable: false)
    io.save("readings/scenes/2027-01-01-{band}.hdr", header, durable: false)
  }

  date = Date.of(2027, 1, 1) else panic("that's a date")
  Archive.list("readings", date).open(date)
}

fn main() {
  mask = Mask { cloud_red: cell.full_reflectance, shadow_infrared: 1 }
  line = Line { base: 0, rise: 1024, heaviest: 1024 }  // This makes forage equal greenness.
  whole = [Piece { from: 0, to: width, total: 0 }]
  var cells = Strip.new(width)
  io.make_folders("readings/scenes")
  for first_red in 1..=cell.full_reflectance by rows {
    scene = scene_from(first_red)
    for first_cell in 0..rows * columns by width {
      (red, first) = (first_red + first_cell / columns, 1 + first_cell % columns)
      var expected = 0
      for infrared in first..first + width {
        expected += line.forage(Reading { red: u16(red), infrared: u16(infrared) }.greenness())
      }

      cells.restart(first_cell, width, whole)
      cells.offer(scene, mask)
      var totals = [Total {}]
      cells.tally(whole, line, edit totals)
      if totals[0].tally.clear != width or totals[0].tally.forage != expected {
        fail error.other("SIMD differs at red {red}, infrared {first} onward")
      }
    }
  }
}
