fn at_sea_level(celsius: Celsius, humidity_percent: Percent) -> Climate {
  Climate { celsius, humidity_percent, pressure_hpa: 1013.0 }
}

test "saturation agrees with the steam tables to half a percent" {
  (celsius, pascals) = each((-20.0, 125.5), (0.0, 611.2), (20.0, 2339.0), (40.0, 7385.0))
  expect (saturation_pascals(celsius) / pascals - 1.0).abs() < 0.005
}

test "dew points agree with a psychrometric chart" {
  (celsius, humidity, dew) = each((20.0, 50.0, 9.3), (25.0, 60.0, 16.7), (30.0, 80.0, 26.2))
  expect (at_sea_level(celsius, humidity).dew_point() - dew).abs() < 0.05
}

test "below freezing the frost point is given" {
  // Ice at -10 °C has a vapor pressure of 259.9 Pa, whose dew point is -11.2 °C.
  expect (dew_point(259.9) + 10.0).abs() < 0.05
}

test "a surface at the dew point is never oversaturated" (climate: Climate) {
  dew = climate.dew_point()
  expect dew.is_finite()
  expect climate.vapor_pascals() <= saturation_pascals(dew + 1e-9)
}

test "perfectly dry air wets nothing" { expect at_sea_level(20.0, 0.0).dew_point() < -200.0 }

test "the ends of every range have a dew point" {
  room = at_sea_level(each(-70.0, 0.0, 70.0), each(0.0, 5e-324, 1e-300, 100.0))
  expect -244.0 < room.dew_point() < 70.001
}

// Murphy and Koop's formulas of 2005, which were fitted apart from Magnus's and are more exact.
fn pascals_over_water(celsius: F64) -> F64 {
  t = celsius + 273.15
  warm = 53.878 - 1331.22 / t - 9.44523 * t.ln() + 0.014025 * t
  blend = (0.0415 * (t - 218.8)).tanh()
  (54.842763 - 6763.22 / t - 4.21 * t.ln() + 0.000367 * t + blend * warm).exp()
}

fn pascals_over_ice(celsius: F64) -> F64 {
  t = celsius + 273.15
  (9.550426 - 5723.265 / t + 3.53068 * t.ln() - 0.00728332 * t).exp()
}

fn gathers_water(surface_celsius: F64, room: Climate) -> Bool {
  pascals = room.humidity_percent / 100.0 * pascals_over_water(room.celsius)
  pascals > pascals_over_water(surface_celsius)
    or (surface_celsius < 0.0 and pascals > pascals_over_ice(surface_celsius))
}

test "by Murphy and Koop, no dew point is 0.04 °C too low or 0.2 °C too high" {
  for celsius in -70..=70 {
    for percent in 1..=100 {
      room = at_sea_level(F64(celsius), F64(percent))
      expect not gathers_water(room.dew_point() + 0.04, room)
      expect gathers_water(room.dew_point() - 0.2, room)
    }
  }
}
