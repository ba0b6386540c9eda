// The rules for one cell, in plain integers: whether a reading shows the ground, how green that
// ground is, and how much grass it stands for.

// Readings are reflectance in ten-thousandths, and 0 means that there's no data.
pub const full_reflectance = 10_000

pub type Reflectance = u16 where 1 <= it <= full_reflectance

pub data Reading { red: u16, infrared: u16 }

// Cloud is bright even in red, which grass and soil absorb. Shadow is dark even in infrared, which
// they reflect.
pub data Mask { cloud_red: Reflectance, shadow_infrared: Reflectance }

pub fn Mask.is_clear(self, reading: Reading) -> Bool {
  claim result
    == (1 <= reading.red <= @cloud_red and @shadow_infrared <= reading.infrared <= full_reflectance)

  has_data = reading.red > 0 and 0 < reading.infrared <= full_reflectance
  is_cloud = reading.red > @cloud_red
  is_shadow = reading.infrared < @shadow_infrared
  has_data and not is_cloud and not is_shadow
}

pub const full_greenness = 1024

// NDVI in 1,024ths, rounded down. Ground with a negative NDVI is 0.
pub type Greenness = Int where 0 <= it <= full_greenness

pub fn Reading.greenness(self) -> Greenness {
  if @infrared <= @red { return 0 }
  (Int(@infrared) - @red) * full_greenness / (Int(@infrared) + @red)
}

// Ground below this, an NDVI of 0.1, is bare soil or rock.
pub const bare_below = 102

// Dry grass. The limit is several times what any rangeland carries.
pub type KgPerHectare = Int where 0 <= it <= 50_000

// The limit keeps a line's arithmetic within the 32 bits of a SIMD lane.
pub type Rise = Int where 1 <= it <= 1_000_000
pub type Base = Int where -1_000_000 <= it <= 50_000

// Turns greenness into grass. It's `base` kg/ha at no greenness and `base + rise` at full
// greenness, but never more than `heaviest`.
pub data Line { base: Base, rise: Rise, heaviest: KgPerHectare }

pub fn Line.forage(self, greenness: Greenness) -> KgPerHectare {
  // A swamp or a thicket can be far greener than any grass that was weighed.
  claim result <= @heaviest
  claim if greenness < bare_below { result == 0 }

  if greenness < bare_below { return 0 }
  (@base + @rise * greenness / full_greenness).clamp(0, @heaviest)
}

pub proof fn greener_ground_never_has_less(line: Line, paler: Greenness, greener: Greenness) {
  claim if paler <= greener { line.forage(paler) <= line.forage(greener) }
}
