// Fits the line from greenness to grass to the local measurements.
import ./cell { Base, Greenness, KgPerHectare, Line, Rise }
import ./mistake { mistake }

// A grass measurement, with the greenness that the satellite saw there.
pub data Sample { line_number: Size, greenness: Greenness, weight: KgPerHectare }

// `mean_miss` is how far the line is from a sample on average, in kg/ha. `suspect` is a sample
// that's so far from it that its weight may be mistyped.
pub data Calibration { line: Line, sample_count: Size, mean_miss: Int, suspect: Sample? = none }

// Whether the line misses no sample by more than this one, and no earlier one by as much.
spec fn is_worst(at: Int, samples: [Sample], line: Line) -> Bool {
  misses = samples.map(sample => (line.forage(sample.greenness) - sample.weight).abs())
  0 <= at < misses.size
    and every i, miss in misses { miss < misses[at] or miss == misses[at] and i >= at }
}

// Whether the line misses the sample by over twice the mean weight.
spec fn is_far(sample: Sample, samples: [Sample], line: Line) -> Bool {
  (line.forage(sample.greenness) - sample.weight).abs() * samples.size
    > 2 * samples.sum(each => each.weight)
}

// Any two samples fit a line perfectly, so it takes a third to show how far off it may be.
const min_samples = 3

// Over less than this, an NDVI of 0.05, the slope would be mostly noise.
const min_spread = 51

pub fn fit(samples: [Sample]) -> Calibration {
  claim if succeeds { samples.any(sample => sample.weight == result.line.heaviest) }

  // No sample is far from the line without a word, and only the worst is a suspect.
  claim if succeeds {
    if result.suspect is some(suspect) {
      is_far(suspect, samples, result.line) and any at in 0..samples.size {
        samples[at] == suspect and is_worst(at, samples, result.line)
      }
    } else {
      every sample in samples { not is_far(sample, samples, result.line) }
    }
  }

  if samples.size < min_samples {
    fail mistake("{min_samples} measurements on clear ground are needed, not {samples.size}")
  }

  palest = samples.min_by(sample => sample.greenness) else panic("there are samples")
  greenest = samples.max_by(sample => sample.greenness) else panic("there are samples")
  heaviest = samples.max_by(sample => sample.weight) else panic("there are samples")
  if greenest.greenness - palest.greenness < min_spread {
    fail mistake("the measured places are too alike in greenness; add poorer and richer ones")
  }

  (base, rise) = least_squares(samples)
  line = Line { base, rise, heaviest: heaviest.weight }
  total_miss = samples.sum(sample => sample.miss(line))
  worst = samples.max_by(sample => sample.miss(line)) else panic("there are samples")
  is_suspect = worst.miss(line) * samples.size > 2 * samples.sum(sample => sample.weight)
  Calibration {
    line,
    sample_count: samples.size,
    mean_miss: total_miss.ceil_div(samples.size),
    suspect: if is_suspect { worst } else { none },
  }
}

fn Sample.miss(self, line: Line) -> Int { (line.forage(@greenness) - @weight).abs() }

fn least_squares(samples: [Sample]) -> (Base, Rise) {
  count = i128(samples.size)
  sum_x = i128(samples.sum(sample => sample.greenness))
  sum_y = i128(samples.sum(sample => sample.weight))
  sum_xx = i128(samples.sum(sample => sample.greenness * sample.greenness))
  sum_xy = i128(samples.sum(sample => sample.greenness * sample.weight))

  covariance = count * sum_xy - sum_x * sum_y
  variance = count * sum_xx - sum_x * sum_x
  rise = nearest(covariance * cell.full_greenness, variance)
  if rise <= 0 {
    fail mistake("the greener places don't have more grass, so no line fits")
  }

  fitting_rise = Rise.of(rise) else fail mistake("the grass rises too steeply with greenness")
  (nearest(sum_y * cell.full_greenness - sum_x * rise, count * cell.full_greenness), fitting_rise)
}

fn nearest(numerator: i128, denominator: i128) -> Int {
  require denominator > 0

  Int((2 * numerator + denominator).floor_div(2 * denominator))
}
