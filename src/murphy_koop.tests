// Murphy and Koop's formulas of 2005, which were fitted apart from Magnus's and are more exact.

import ./air { Climate }

fn pascals_over_water(celsius: F64) -> F64 {
  t = celsius + 273.15
  warm = 53.878 - 1331.22 / t - 9.44523 * t.ln() + 0.014025 * t
  blend = (0.0415 * (t - 218.8)).tanh()
  (54.842763 - 6763.22 / t - 4.21 * t.ln() + 0.000367 * t + blend * warm).exp()
}

fn pascals_over_ice(celsius: F64) -> F64 {
  t = celsius + 273.15
  (9.550426 - 5723.265 / t + 3.53068 * t.ln() - 0.00728332 * t).exp()
}

pub fn gathers_water(surface_celsius: F64, room: Climate) -> Bool {
  pascals = room.humidity_percent / 100.0 * pascals_over_water(room.celsius)
  pascals > pascals_over_water(surface_celsius)
    or (surface_celsius < 0.0 and pascals > pascals_over_ice(surface_celsius))
}
