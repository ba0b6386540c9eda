// Runs all 100,000,000 readings that can be clear through the built SIMD loops, and compares each
// answer with the plain integer rules.
import error
import ../src/cell { Line, Mask, Reading }
import ../src/strip { Piece, Strip, Total }

const width = 2500

fn main() {
  mask = Mask { cloud_red: cell.full_reflectance, shadow_infrared: 1 }
  line = Line { base: 0, rise: 1024, heaviest: 1024 }  // This makes forage equal greenness.
  whole = [Piece { from: 0, to: width, total: 0 }]
  var cells = Strip.new(width)
  for red in 1..=cell.full_reflectance {
    for first in 1..=cell.full_reflectance by width {
      var reds = List<u8>(), infrareds = List<u8>(), expected = 0
      for infrared in first..first + width {
        reds.put_le16(u16(red))
        infrareds.put_le16(u16(infrared))
        expected += line.forage(Reading { red: u16(red), infrared: u16(infrared) }.greenness())
      }

      // Rounding could only push a quotient up to a whole number, so errors can't cancel in a sum.
      cells.restart(width, whole)
      cells.offer(mask, (_, edit red_band, edit infrared_band) => {
        red_band.copy_from(reds)
        infrared_band.copy_from(infrareds)
      })

      var totals = [Total {}]
      cells.tally(whole, line, edit totals)
      if totals[0].tally.clear != width or totals[0].tally.forage != expected {
        fail error.other("SIMD differs at red {red}, infrared {first} onward")
      }
    }
  }
}
