fn is_clear(red: u16, infrared: u16) -> Bool {
  Mask { cloud_red: 3000, shadow_infrared: 1200 }.is_clear(Reading { red, infrared })
}

test "grass and soil are clear, right up to the thresholds" {
  expect is_clear(600, 3200)
  expect is_clear(2200, 2800)
  expect is_clear(3000, 10_000)
  expect is_clear(1, 1200)
}

test "cloud, shadow and missing data are hidden" {
  expect not is_clear(3001, 5000)
  expect not is_clear(300, 1199)
  expect not is_clear(0, 3000)
  expect not is_clear(600, 0)
  expect not is_clear(600, 10_001)
  expect not is_clear(u16.wrap(-9999), u16.wrap(-9999))
}

test "greenness is NDVI in 1,024ths, rounded down" {
  expect Reading { red: 1000, infrared: 3000 }.greenness() == 512
  expect Reading { red: 1000, infrared: 2000 }.greenness() == 341
  expect Reading { red: 1, infrared: 10_000 }.greenness() == 1023
  expect Reading { red: 2000, infrared: 2000 }.greenness() == 0
  expect Reading { red: 2500, infrared: 1500 }.greenness() == 0
}

test "forage follows the line between nothing and the heaviest measurement" {
  line = Line { base: -1000, rise: 4096, heaviest: 2000 }
  expect line.forage(200) == 0
  expect line.forage(512) == 1048
  expect line.forage(900) == 2000
}

test "bare ground has no forage, even if the line gives it some" {
  line = Line { base: 500, rise: 1024, heaviest: 2000 }
  expect line.forage(101) == 0
  expect line.forage(102) == 602
}
