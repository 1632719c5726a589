// Forecasts the weather inside a painting's crate, for a caller in C.

import ./src/air { Climate }

// Returns the temperature in °C below which a surface gathers dew or frost in this climate.
export fn dew_point(climate: Climate) -> F64 { climate.dew_point() }
