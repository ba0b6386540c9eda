fn found(tiles: [(Tile, Tally)]) -> Findings { Findings { tiles: copy tiles } }

test "a tile shows its largest area, and the grass of all its areas" {
  west = found([
    ((0, 0), Tally { clear: 2, forage: 1998 }),
    ((0, 1), Tally { clear: 1, forage: 4000 }),
    ((1, 0), Tally { clear: 1, hidden: 1, forage: 4000 }),
  ])
  east = found([
    ((0, 1), Tally { clear: 3 }),
    ((0, 2), Tally { clear: 2, hidden: 1, forage: 4000 }),
    ((1, 2), Tally { clear: 1, forage: 4000 }),
  ])
  frame = Frame { top: 0, left: 0, tile_width: 2, rows: 2, columns: 3 }
  expect draw(frame, [west, east], 4000) == """
    Areas   Grass (north is up)
    ABB     .:+
    A B     ~ #
    kg/ha:  . under 1,000   : 1,000 up   + 2,000 up   # 3,000 up   ~ hidden

    """
}

test "any number of areas have marks" {
  expect [0, 26, 61, 62, 5000].map(area => "{mark(area)}").join("") == "Aa9**"
}
