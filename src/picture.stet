// Draws two maps side by side: where the areas lie, and where the grass and the clouds are.
import ./cell { KgPerHectare }
import ./frame { Frame, Tile }
import ./strip { Tally }
import ./sweep { Findings }

const marks = "ABCDEFGHIJKLMNOPQRSTUVWXYZabcdefghijklmnopqrstuvwxyz0123456789"

// The character that stands for an area. Areas share one when the letters and digits run out.
pub fn mark(area: Size) -> Char { Char(marks.get(area) else '*') }

// Each shade covers an equal part of the range up to the heaviest measurement.
const shades = ".:+#"
const hidden_shade = '~'

// Returns the kg/ha that each shade covers.
fn shade_step(heaviest: KgPerHectare) -> Int { max(heaviest.ceil_div(shades.size), 1) }

fn shade(tally: Tally, heaviest: KgPerHectare) -> u8 {
  if tally.hidden >= tally.clear { return hidden_shade }
  shades[min(tally.forage / tally.clear / shade_step(heaviest), shades.size - 1)]
}

fn legend(heaviest: KgPerHectare) -> Text {
  step = shade_step(heaviest)
  var text = "kg/ha:  {Char(shades[0])} under {step.with_commas()}"
  for i in 1..shades.size {
    text.add("   {Char(shades[i])} {(i * step).with_commas()} up")
  }

  "{text}   {Char(hidden_shade)} hidden\n"
}

// All that lies in one tile. `area` has more of its cells than any other, `area_cells` of them.
data Patch { tally: Tally = Tally {}, area: Size = 0, area_cells: Int = 0 }

fn patches_of(findings: [Findings]) -> Map<Tile, Patch> {
  var patches = Map<Tile, Patch>()
  for area, found in findings {
    for (tile, tally) in found.tiles {
      edit patch = patches.get_or_insert(tile, Patch {})
      patch.tally.add(tally)
      if tally.clear + tally.hidden > patch.area_cells {
        patch.area = area
        patch.area_cells = tally.clear + tally.hidden
      }
    }
  }

  patches
}

// `findings` has an item for each area, in order. Ground that's in no area is left blank.
pub fn draw(frame: Frame, findings: [Findings], heaviest: KgPerHectare) -> Text {
  patches = patches_of(findings)
  var text = side_by_side("Areas", "Grass (north is up)", frame)
  for row in 0..frame.rows {
    var left = "", right = ""
    for column in 0..frame.columns {
      patch = patches.get((row, column))
      left.push_char(patch.map(found => mark(found.area)) else ' ')
      right.push_char(patch.map(found => Char(shade(found.tally, heaviest))) else ' ')
    }

    text.add(side_by_side(left, right, frame))
  }

  text + legend(heaviest)
}

fn side_by_side(left: Str, right: Str, frame: Frame) -> Text {
  line = "{left.pad_end(max(frame.columns, "Areas".size))}   {right}"
  "{line.trim_end()}\n"
}
