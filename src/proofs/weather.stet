// The lemmas behind the claims on a journey's readings.

part of weather

proof fn parts_fit(weather: Weather, end: Int) {
  require 0 <= end <= weather.mesh.cells.size
  claim weather.water_before(:panel, end) + weather.water_before(:pack, end)
    <= weather.water.held[..min(end, weather.water.held.size)].sum()

  if end > 0 { parts_fit(weather, end - 1) }
}

// While the readings are 0.05 °C clear of the dew point, every slice is 0.04 °C clear of it.
pub proof fn rounding_hides_no_dew(
  dew_point: F64,
  first: Size,
  readings: [Reading],
  mesh: Mesh,
  packed_in: Climate,
  legs: [Leg],
) {
  require -274.0 <= dew_point <= 71.0, follows_the_panel(readings, mesh, packed_in, legs)
  require every minute in first..readings.size {
    readings[minute].coldest_celsius > dew_point + 0.05
  }

  claim every minute in first..readings.size {
    is_panel_above(
      dew_point + 0.04,
      mesh,
      celsius_at(mesh, packed_in, legs, readings[minute].leg, minute),
    )
  } by {
    celsius = celsius_at(mesh, packed_in, legs, readings[minute].leg, minute)
    slices_are_clear(dew_point, readings[minute].extremes(), mesh, celsius)
  }
}

pub proof fn slices_are_clear(dew_point: F64, panel: Extremes, mesh: Mesh, celsius: [F64]) {
  require -274.0 <= dew_point <= 71.0, has_extremes(panel, mesh, celsius)
  require panel.coldest_celsius > dew_point + 0.05
  claim is_panel_above(dew_point + 0.04, mesh, celsius)

  prove every slice in celsius {
    if slice.round_to(3) > dew_point + 0.05 { slice > dew_point + 0.04 }
  } by {
    cases -300.0 <= slice <= 100.0
  }
}

// Some minutes into a leg, the crate is as the earlier legs and those minutes leave it.
proof fn within_leg(mesh: Mesh, packed_in: Climate, legs: [Leg], index: Int, minutes: Int) {
  require 0 <= index < legs.size, 0 <= minutes
  decreases (index, minutes)

  spec arrived = after_legs(mesh, heat.as_packed(mesh, packed_in), legs[..index])
  claim identical(
    celsius_at(mesh, packed_in, legs, index, start_of(legs, index) + minutes),
    after_minutes(mesh, arrived, Exposure(legs[index]), minutes),
  )

  if minutes > 0 {
    within_leg(mesh, packed_in, legs, index, minutes - 1)
  } else if index > 0 {
    within_leg(mesh, packed_in, legs, index - 1, legs[index - 1].minutes)
  }
}

// The same, by the leg of that minute's reading, which at a leg's start is the one before it.
pub proof fn at_reading(
  mesh: Mesh,
  packed_in: Climate,
  legs: [Leg],
  index: Int,
  minutes: Int,
  reading_leg: Int,
) {
  require 0 <= index < legs.size, 0 <= minutes <= legs[index].minutes
  require is_during(legs, reading_leg, start_of(legs, index) + minutes)

  spec arrived = after_legs(mesh, heat.as_packed(mesh, packed_in), legs[..index])
  claim identical(
    celsius_at(mesh, packed_in, legs, reading_leg, start_of(legs, index) + minutes),
    after_minutes(mesh, arrived, Exposure(legs[index]), minutes),
  )

  within_leg(mesh, packed_in, legs, index, minutes)
}
