import sim
import ./cell { Mask, Reading }

const header_text = """
  BYTEORDER      I
  LAYOUT         BIL
  NROWS          3
  NCOLS          4
  NBANDS         1
  NBITS          16
  BANDROWBYTES   8
  TOTALROWBYTES  8
  PIXELTYPE      UNSIGNEDINT
  ULXMAP         300005
  ULYMAP         9700025.5
  XDIM           10
  YDIM           10
  NODATA         0
  """

const expected = Grid {
  rows: 3,
  columns: 4,
  origin: Point { east: 300_005 * metre, north: 9_700_025 * metre + metre / 2 },
  cell_size: 10 * metre,
}

// Returns the complaint about the header once `key` has this value.
fn refusal(key: Str, value: Str) -> Text {
  _ = parse(header_text.replace("{key} ", "{key} {value}\nUNUSED ")) catch e { return e.message }

  "accepted"
}

test "a header gives the grid, in any case and with either line ending" {
  expect parse(header_text) == expected
  expect parse(header_text.lower_ascii().replace("\n", "\r\n")) == expected
  expect refusal("NODATA", "-9999") == "accepted"
}

test "a grid that would be misread is refused" {
  expect refusal("NBITS", "32") == "NBITS has to be 16"
  expect refusal("BYTEORDER", "M") == "BYTEORDER has to be I"
  expect refusal("NBANDS", "3") == "NBANDS has to be 1"
  expect refusal("NODATA", "9999") == "NODATA can't be told from a reading; use 0"
  expect refusal("XDIM", "0.00009") == "XDIM has to be in metres, and at least 1"
  expect refusal("XDIM", "0.99999999") == "XDIM has to be in metres, and at least 1"
  expect refusal("YDIM", each("20", "10.00000001")) == "cells have to be square"
  expect refusal("NROWS", "0") == "NROWS isn't a number of cells"
  expect refusal("NCOLS", "") == "NCOLS is missing"
  expect refusal("NCOLS", "4\nNCOLS 5") == "NCOLS is given twice"
  expect refusal("ULXMAP", "east") == "ULXMAP isn't a number"
  expect refusal("ULYMAP", "1e30") == "ULXMAP and ULYMAP aren't a place on Earth"
}

test "a mark for no data is checked under its other name too" {
  expect refusal("NODATA", "0\nNODATA_value 9999")
    == "NODATA_VALUE can't be told from a reading; use 0"
}

test "a header is accepted just if its mark for no data can never be a clear reading" (drawn: i16) {
  mark = sim.one_of([Int(drawn), 0, 1, 10_000, 10_001, 65_535])
  key = sim.one_of(["NODATA", "nodata", "NODATA_value", "NODATA_VALUE"])
  var lines = header_text.lines().filter(line => not line.starts_with("NODATA"))
  line = "{key}{sim.one_of([" ", "\t"])}{mark}{sim.one_of(["", ".0", "e0", " a comment"])}"
  lines.insert(Sim.below(lines.size + 1), line)

  loosest = Mask { cloud_red: 10_000, shadow_infrared: 1 }
  can_be_clear = loosest.is_clear(Reading { red: u16.wrap(mark), infrared: u16.wrap(mark) })
  found: Grid? = parse(lines.join("\n")) catch _ { none }
  expect found == if can_be_clear { none } else { some(expected) }
}

test "a damaged header never panics" (position: u16, byte: u8) {
  var bytes = copy header_text.bytes
  bytes[Int(position) % bytes.size] = byte
  _ = parse(bytes.utf8_lossy()) catch _ { return }
}
