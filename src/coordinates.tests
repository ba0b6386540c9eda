import sim

// The spaces leave room for the quick way.
fn padded(text: Str) -> Text { "{text}{" ".repeat(quick_bytes)}" }

fn shape_in(text: Str) -> Shape? {
  var at: Size = 0
  read(padded(text), edit at)
}

fn length_in(text: Str) -> Int? {
  var at: Size = 0
  number(padded(text), edit at)
}

test "a polygon, and a list of them" {
  (a, b) = (Point { east: 3 * metre / 2, north: -2 * metre }, Point { east: 0, north: 4 * metre })
  expect shape_in(":[[[1.5,-2],[0,4,900]],[[0,4]]]")
    == Shape { polygons: [[[a, b], [b]]], is_multi: false }
  expect shape_in(" :\r\n\t[ [ [ [ 1.5 , -2 ] ] ] , [ [ [ 0 , 4 ] ] ] ]")
    == Shape { polygons: [[[a]], [[b]]], is_multi: true }
}

test "anything else is left to the library" {
  text = each("[[[1, 2]]]", ": [1, 2]", ": [[]]", ": [[[1]]]", ": [[[1 2]]]", ": [[[1, 2,]]]")
  expect shape_in(text) is none
  expect shape_in(each(": [[[1, 2],]]", ": [[[1, 2]]", ": [[[[[1, 2]]]]]", ":\u{b}[[[1, 2]]]"))
    is none
}

test "numbers are rounded to eight places, and have to be JSON's and on Earth" {
  expect ["0", "-0.0", "0.99999999999", "2e1", "40000000"].map(text => length_in(text))
    == [0, 0, metre, 20 * metre, 40_000_000 * metre]
  expect ["12.3456", "12.345678906", "-12.345678904", "0.000000025"].map(text => length_in(text))
    == [1_234_560_000, 1_234_567_891, -1_234_567_890, 3]
  expect length_in(each("", "-", "01", "1.", ".5", "+1", "1e", "1.2.3", "40000001", "123456789"))
    is none
}

test "ordinary numbers take the quick way" {
  expect quick_number(padded(each("199980", "9800020.25", "-205234.12345678901")), 0) is not none
}

fn any_digits(most: Int) -> Text {
  List.filled_by(Sim.below(most + 1), _ => "{Sim.below(10)}").join("")
}

test "the quick way agrees with floats, even near a half of the eighth place" (count: u8) {
  for _ in 0..count {
    near_half = sim.one_of(["", "", "5", "4999", "5000", "3999", "6000", "4999999", "5000000"])
    decimals = "{Sim.below(metre).zero_pad(8)}{near_half}{any_digits(9)}"
    fraction = sim.one_of(["", ".{any_digits(8)}", ".{decimals}", ".{decimals}"])
    ending = sim.one_of([",", "]", " ", ":", "/", "é", "e1", "E-2", "-", "."])
    text = padded("{sim.one_of(["", "-"])}{any_digits(9)}{fraction}{ending}")
    trace(text)
    if quick_number(text, 0) is some(found) { expect found == plain_number(text, 0) }
  }
}
