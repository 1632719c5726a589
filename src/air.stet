// The properties of moist air.

// The formulas below are fitted to about this range, which takes in any airport's weather.
pub type Celsius = F64 where -70.0 <= it <= 70.0
pub type Percent = F64 where 0.0 <= it <= 100.0

// From an unpressurized hold at cruising height to below sea level.
pub type Hectopascals = F64 where 100.0 <= it <= 1200.0

// The air in a room, in a vehicle or outdoors.
pub data Climate {
  celsius: Celsius,
  // Relative humidity. Below freezing too it's relative to liquid water, as in weather reports.
  humidity_percent: Percent,
  pressure_hpa: Hectopascals,
}

// In J/(kg·K).
pub const vapor_gas_constant = 461.5

// The heat that crosses still air, in W/(m·K).
pub const conductivity = 0.025

// The vapor that crosses still air, in kg/(m·s·Pa).
pub const permeability = 2e-10

pub fn kelvins(celsius: F64) -> F64 { celsius + 273.15 }

// The constants of the Magnus formula, as Alduchov and Eskridge fitted them in 1996.
type Magnus { pascals: F64, slope: F64, celsius: F64 }

const over_water = Magnus { pascals: 610.94, slope: 17.625, celsius: 243.04 }
const over_ice = Magnus { pascals: 611.21, slope: 22.587, celsius: 273.86 }

// Returns the most vapor pressure that air can have at this temperature.
pub fn saturation_pascals(celsius: F64) -> F64 {
  over_water.pascals * (over_water.slope * celsius / (celsius + over_water.celsius)).exp()
}

// This is arranged so that perfectly dry air, whose logarithm is infinite, gives a number.
fn Magnus.saturating_celsius(self, vapor_pascals: F64) -> F64 {
  @celsius * (@slope / (@slope - (vapor_pascals / @pascals).ln()) - 1.0)
}

// Returns the temperature below which this vapor condenses. Below freezing that's the frost point,
// which is the warmer of the two.
pub fn dew_point(vapor_pascals: F64) -> F64 {
  dew = over_water.saturating_celsius(vapor_pascals)
  if dew >= 0.0 { dew } else { max(dew, over_ice.saturating_celsius(vapor_pascals)) }
}

pub fn Climate.pascals(self) -> F64 { @pressure_hpa * 100.0 }

pub fn Climate.vapor_pascals(self) -> F64 {
  @humidity_percent / 100.0 * saturation_pascals(@celsius)
}

// No climate has a dew point outside this range. The proof that rounding can't hide a cold panel
// needs one, and the prover can't work it out through `exp` and `ln`.
pub type DewPoint = F64 where -274.0 <= it <= 71.0

pub fn Climate.dew_point(self) -> DewPoint {
  claim identical(result, published_dew_point(self))

  dew_point(@vapor_pascals())
}

// Alduchov and Eskridge's formulas, for the claims. This shares nothing with the code above, so
// that a slip there can't change the claims with it.
pub spec fn published_dew_point(climate: Climate) -> F64 {
  opaque

  saturated = 610.94 * (17.625 * climate.celsius / (climate.celsius + 243.04)).exp()
  pascals = climate.humidity_percent / 100.0 * saturated
  dew = 243.04 * (17.625 / (17.625 - (pascals / 610.94).ln()) - 1.0)
  frost = 273.86 * (22.587 / (22.587 - (pascals / 611.21).ln()) - 1.0)
  if dew >= 0.0 { dew } else { max(dew, frost) }
}
