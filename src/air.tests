import ./murphy_koop { gathers_water }
import ./samples { at_sea_level }

test "saturation agrees with the steam tables to half a percent" {
  (celsius, pascals) = each((-20.0, 125.5), (0.0, 611.2), (20.0, 2339.0), (40.0, 7385.0))
  expect (saturation_pascals(celsius) / pascals - 1.0).abs() < 0.005
}

test "dew points agree with a psychrometric chart" {
  (celsius, humidity, dew) = each((20.0, 50.0, 9.3), (25.0, 60.0, 16.7), (30.0, 80.0, 26.2))
  expect (at_sea_level(celsius, humidity).dew_point() - dew).abs() < 0.05
}

test "below freezing the frost point is given" {
  // Ice at -10 °C has a vapor pressure of 259.9 Pa, whose dew point is -11.2 °C.
  expect (dew_point(259.9) + 10.0).abs() < 0.05
}

test "a surface at the dew point is never oversaturated" (climate: Climate) {
  dew = climate.dew_point()
  expect dew.is_finite()
  expect climate.vapor_pascals() <= saturation_pascals(dew + 1e-9)
}

test "perfectly dry air wets nothing" { expect at_sea_level(20.0, 0.0).dew_point() < -200.0 }

test "the ends of every range have a dew point" {
  room = at_sea_level(each(-70.0, 0.0, 70.0), each(0.0, 5e-324, 1e-300, 100.0))
  expect -244.0 < room.dew_point() < 70.001
}

test "by Murphy and Koop, no dew point is 0.04 °C too low or 0.2 °C too high" {
  for celsius in -70..=70 {
    for percent in 1..=100 {
      room = at_sea_level(F64(celsius), F64(percent))
      expect not gathers_water(room.dew_point() + 0.04, room)
      expect gathers_water(room.dew_point() - 0.2, room)
    }
  }
}
