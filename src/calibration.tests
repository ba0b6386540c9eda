import ./mistake { Mistake }

fn fit_pairs(pairs: [(Int, Int)]) -> Calibration {
  fit(List.filled_by(pairs.size, i => Sample {
    line_number: i + 2,
    greenness: pairs[i].0,
    weight: pairs[i].1,
  }))
}

fn refusal(pairs: [(Int, Int)]) -> Text {
  _ = fit_pairs(pairs) catch e { return e.message }
  "accepted"
}

test "samples on a line give that line, in any order" {
  line = Line { base: -300, rise: 4096, heaviest: 2100 }
  expect fit_pairs([(600, 2100), (200, 500), (400, 1300)])
    == Calibration { line, sample_count: 3, mean_miss: 0 }
}

test "scattered samples give the least-squares line, and its miss" {
  line = Line { base: 200, rise: 2048, heaviest: 1300 }
  expect fit_pairs([(200, 500), (400, 1200), (600, 1300)])
    == Calibration { line, sample_count: 3, mean_miss: 100 }
}

test "samples that can't give a line are refused" {
  expect refusal([]).contains("are needed, not 0")
  expect refusal([(200, 500), (600, 2100)]).contains("are needed, not 2")
  expect refusal([(300, 500), (300, 900), (300, 1300)]).contains("too alike")
  expect refusal([(300, 500), (320, 900), (350, 1300)]).contains("too alike")
  expect refusal([(300, 500), (320, 900), (351, 1300)]) == "accepted"
  expect refusal([(200, 900), (400, 900), (600, 900)]).contains("don't have more grass")
  expect refusal([(200, 900), (400, 500), (600, 100)]).contains("don't have more grass")
  expect refusal([(300, 0), (351, 50_000), (351, 50_000)]).contains("too steeply")
}

test "a fitted line passes through the samples' mean" (samples: List<Sample>) {
  line = (fit(samples) catch Mistake(_) { return }).line
  on_line = samples.sum(sample => line.base * 1024 + line.rise * sample.greenness)
  expect (on_line - 1024 * samples.sum(sample => sample.weight)).abs() <= 512 * samples.size
}

test "of two samples that are equally far from the line, the first is the suspect" {
  light = List.filled(4, (200, 100)) + List.filled(4, (600, 900))
  expect fit_pairs(light + [(400, 9000), (400, 9000)]).suspect?.line_number == 10
  expect fit_pairs([(400, 9000)] + light + [(400, 9000)]).suspect?.line_number == 2
}
