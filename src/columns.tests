import sim

const odd_parts = [
  "a",
  " ",
  "é",
  "e\u{301}",
  "草",
  "👩‍🌾",
  "\t",
  "\n",
  "\u{1b}",
  "\u{7f}",
  "\u{200e}",
  "\u{202e}",
  "|",
]

test "a table is the same as the library's" (names: List<Text>) {
  aligns: List<Align> = [:left, :left, :right, :left]
  var rows = List<List<Text>>()
  for name in names {
    odd = List.filled_by(Sim.below(4), _ => sim.one_of(odd_parts)).join("")
    rows.push([
      sim.one_of(["", "A"]),
      sim.one_of([name, odd]),
      "{Sim.below(2000)}",
      sim.one_of(["yes", "reserved"]),
    ])
  }

  var built = Table.new(aligns), text = ""
  for row in rows {
    for cell in row { built.add(cell) }
  }

  built.add_to(edit text)
  expect text == unicode.format_table(rows, aligns)
}
