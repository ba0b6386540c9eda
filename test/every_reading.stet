// Runs all 100,000,000 readings that can be clear through the built SIMD loops, and compares each
// answer with the plain integer rules.
import error
import ../src/cell { Line, Mask, Reading }
import ../src/strip { Strip }

const width = 2500

fn main() {
  mask = Mask { cloud_red: cell.full_reflectance, shadow_infrared: 1 }
  line = Line { base: 0, rise: 1024, heaviest: 1024 }  // This makes forage equal greenness.
  for red in 1..=cell.full_reflectance {
    for first in 1..=cell.full_reflectance by width {
      var reds = List<u8>(), infrareds = List<u8>(), expected = 0
      for infrared in first..first + width {
        reds.put_le16(u16(red))
        infrareds.put_le16(u16(infrared))
        expected += line.forage(Reading { red: u16(red), infrared: u16(infrared) }.greenness())
      }

      // Rounding could only push a quotient up to a whole number, so errors can't cancel in a sum.
      var cells = Strip.new(width)
      filled = cells.fill(reds, infrareds, mask)
      if filled != width or cells.tally(0, width, line).forage != expected {
        fail error.other("SIMD differs at red {red}, infrared {first} onward")
      }
    }
  }
}
