// The state of a crate, which is stepped a minute at a time.

part proofs/weather

import ./air { Climate }
import ./breathing { Lungs }
import ./heat { Exposure, after_legs, after_minute, after_minutes, extremes_of, has_extremes }
import ./journey { Extremes, Leg, Reading, Water, climate_places, is_during, start_of }
import ./ledger { Ledger, Nanograms, Route }
import ./mesh { Mesh, Part, ends_with_panel }
import ./packing { Seal }
import ./swelling { Shape }
import ./swing { Swing }
import ./vapor { Saturation }

// The lists have an item for each of the mesh's cells.
type Weather {
  mesh: Mesh,
  celsius: List<F64>,
  saturations: List<Saturation>,
  // It's a little above saturation in a cell that's wet.
  vapor_pascals: List<F64>,
  lungs: Lungs,
  water: Ledger,
  as_packed: List<Nanograms>,
  temperature_swing: Swing,
  humidity_swing: Swing,
}

// Everything but the packs starts settled in the climate where it was packed.
fn Weather.new(take mesh: Mesh, packed_in: Climate) -> Weather {
  claim identical(result.mesh, old mesh)
  claim identical(result.celsius, celsius_at(result.mesh, packed_in, [], 0, 0))

  celsius = List.filled(mesh.cells.size, F64(packed_in.celsius))
  saturations = saturations_at(mesh, celsius)
  percents = mesh.cells.map(cell => cell.conditioned_percent else packed_in.humidity_percent)
  held: List<Nanograms> = List.filled_by(mesh.cells.size, at => {
    vapor.whole(saturations[at].nanograms * percents[at] / 100.0)
  })

  Weather {
    lungs: Lungs(mesh, packed_in),
    vapor_pascals: List.filled_by(
      percents.size,
      at => saturations[at].pascals * percents[at] / 100.0,
    ),
    mesh,
    celsius,
    saturations,
    as_packed: held,
    temperature_swing: Swing(60, packed_in.celsius),
    humidity_swing: Swing(24 * 60, packed_in.humidity_percent),
    water: Ledger(held),
  }
}

fn saturations_at(mesh: Mesh, celsius: [F64]) -> List<Saturation> {
  List.filled_by(mesh.cells.size, at => Saturation(mesh.cells[at], celsius[at]))
}

// Returns the way by which water can get in or out.
fn route(mesh: Mesh, leg: Leg) -> Route? {
  if leg.is_open { :opening } else if mesh.spaces[0].seal.is_airtight() { none } else { :leak }
}

fn Weather.step(edit self, leg: Leg) {
  claim @water.follows(old @water, route(@mesh, leg))
  claim identical(@celsius, after_minute(@mesh, old @celsius, Exposure(leg)))
  claim @celsius.size == @mesh.cells.size
  claim if fails { route(@mesh, leg) is not none }

  @celsius = heat.conduct(@mesh, @celsius, Exposure(leg))
  @saturations = saturations_at(@mesh, @celsius)
  way = route(@mesh, leg)
  if leg.is_open {
    @lungs = Lungs(@mesh, leg.climate)
  } else {
    @lungs.breathe(@mesh, @celsius, @saturations, leg.climate, way, edit @water)
  }

  @vapor_pascals = vapor.diffuse(@mesh, @saturations, leg.climate, way, edit @water)
  @temperature_swing.record(@celsius[@mesh.inner_air()])
  @humidity_swing.record(100.0 * @humidity(@mesh.inner_air()))
}

// Returns each cell's temperature, unrounded, at a minute that's in the leg at this index.
pub spec fn celsius_at(
  mesh: Mesh,
  packed_in: Climate,
  legs: [Leg],
  index: Int,
  minute: Int,
) -> [F64] {
  decreases (index, minute)

  if minute <= 0 or not (0 <= index < legs.size) {
    heat.as_packed(mesh, packed_in)
  } else if index > 0 and minute <= start_of(legs, index) {
    celsius_at(mesh, packed_in, legs, index - 1, minute)
  } else {
    after_minute(mesh, celsius_at(mesh, packed_in, legs, index, minute - 1), Exposure(legs[index]))
  }
}

fn Weather.humidity(self, cell: Size) -> F64 { @saturations[cell].humidity(@vapor_pascals[cell]) }

// This goes by the humidity, which stops at saturation. A wet cell's `vapor_pascals` is a little
// above that, and would give it a dew point that's warmer than the cell itself.
fn Weather.dew_point(self, cell: Size) -> F64 {
  air.dew_point(@humidity(cell) * @saturations[cell].pascals)
}

// Returns the water that a part has in the first few cells.
spec fn Weather.water_before(self, part: Part, end: Int) -> Int {
  claim result >= 0

  if not (0 < end <= @mesh.cells.size) { return 0 }
  held = if @mesh.cells[end - 1].part == part { @water.held.get(end - 1) else 0 } else { 0 }
  @water_before(part, end - 1) + held
}

fn Weather.water_in(self, part: Part) -> Int {
  claim result == @water_before(part, @mesh.cells.size)

  var total = 0
  for at, cell in @mesh.cells {
    if cell.part == part { total += @water.held[at] }
  }

  total
}

spec fn Weather.has_water(self, count: Water) -> Bool {
  count.total == @water.held.sum()
    and count.through_leaks == @water.through_leaks
    and count.through_opening == @water.through_opening
}

// Says that no part of the crate holds less than none, that the panel and the packs hold no more
// than there is, and that the panel has no more dew than the crate.
pub spec fn is_possible(water: Water) -> Bool {
  water.in_panel >= 0
    and water.in_packs >= 0
    and water.in_panel + water.in_packs <= water.total
    and 0 <= water.condensed_on_panel <= water.condensed
}

fn Weather.count_water(self) -> Water {
  claim is_possible(result)

  proof parts_fit(self, @mesh.cells.size)
  var condensed = 0, condensed_on_panel = 0
  for at, saturation in @saturations {
    dew = saturation.condensed(@water.held[at], @vapor_pascals[at])
    condensed += dew
    if @mesh.cells[at].part is :panel | :panel_face { condensed_on_panel += dew }
  }

  Water {
    total: @water.held.sum(),
    through_leaks: @water.through_leaks,
    through_opening: @water.through_opening,
    in_panel: @water_in(:panel),
    in_packs: @water_in(:pack),
    condensed,
    condensed_on_panel,
  }
}

// Dew that lies on the panel doesn't swell it.
fn Weather.shape(self) -> Shape {
  gained = List.filled_by(@mesh.cells.size, at => {
    min(F64(@water.held[at]), @saturations[at].nanograms) - F64(@as_packed[at])
  })

  swelling.shape(@mesh.panel, @mesh.panel_slices, @mesh.panel_part(gained))
}

fn Weather.reading(self, leg: Size) -> Reading {
  proved require ends_with_panel(@mesh.cells) and @celsius.size == @mesh.cells.size
  claim result.leg == leg and @has_water(result.water) and is_possible(result.water)
  claim has_extremes(result.extremes(), @mesh, @celsius)
  claim identical(result.extremes(), extremes_of(@mesh, @celsius))

  panel = heat.extremes(@mesh, @celsius)
  Reading {
    leg,
    air_celsius: @celsius[@mesh.inner_air()].round_to(climate_places),
    humidity_percent: (100.0 * @humidity(@mesh.inner_air())).round_to(climate_places),
    pressure_hpa: (@lungs.inner_pascals(@mesh, @celsius) / 100.0).round_to(climate_places),
    dew_point_celsius: @dew_point(@mesh.inner_air()).round_to(climate_places),
    hourly_swing_degrees: @temperature_swing.gap().round_to(climate_places),
    daily_swing_percent: @humidity_swing.gap().round_to(climate_places),
    coldest_celsius: panel.coldest_celsius,
    warmest_celsius: panel.warmest_celsius,
    shape: @shape(),
    water: @count_water(),
  }
}

// Says that each minute changes the water by just what crossed the crate's skin. That's counted as
// opening only while the crate is open, and as a leak only while it's shut and its seal leaks.
pub spec fn is_water_kept(readings: [Reading], legs: [Leg], outer_seal: Seal) -> Bool {
  every minute in 1..readings.size {
    leg = readings[minute].leg
    leg < legs.size
      and is_fair_change(
        readings[minute - 1].water,
        readings[minute].water,
        legs[leg].is_open,
        outer_seal,
      )
  }
}

pub spec fn is_fair_change(before: Water, after: Water, is_open: Bool, outer_seal: Seal) -> Bool {
  leaked = after.through_leaks - before.through_leaks
  let_in = after.through_opening - before.through_opening
  can_leak = outer_seal.air_changes_per_day != 0.0 or outer_seal.liters_per_hour_per_hpa != 0.0
  after.total == before.total + leaked + let_in
    and (let_in == 0 or is_open)
    and (leaked == 0 or (can_leak and not is_open))
}

// Says that the water is always what was packed, plus what has come in by the two routes.
pub spec fn is_water_accounted_for(readings: [Reading]) -> Bool {
  every reading in readings {
    water = reading.water
    is_possible(water)
      and water.total == readings[0].water.total + water.through_leaks + water.through_opening
  }
}

// Says that each reading has the panel's extremes at its own minute.
pub spec fn follows_the_panel(
  readings: [Reading],
  mesh: Mesh,
  packed_in: Climate,
  legs: [Leg],
) -> Bool {
  every minute, reading in readings {
    celsius = celsius_at(mesh, packed_in, legs, reading.leg, minute)
    has_extremes(reading.extremes(), mesh, celsius)
      and identical(reading.extremes(), extremes_of(mesh, celsius))
  }
}

pub spec fn is_panel_above(dew_point: F64, mesh: Mesh, celsius: [F64]) -> Bool {
  celsius.size == mesh.cells.size
    and every at, cell in mesh.cells { cell.part != :panel or celsius[at] > dew_point }
}

// Returns a reading for the moment of packing, and one for each minute after it.
pub fn travel(mesh: Mesh, packed_in: Climate, legs: [Leg]) -> List<Reading> {
  require not legs.is_empty(), not mesh.spaces.is_empty()
  proved require ends_with_panel(mesh.cells)
  claim if succeeds { result.size == 1 + start_of(legs, legs.size) }
  claim if succeeds {
    every minute, reading in result { is_during(legs, reading.leg, minute) }
  }

  claim if succeeds { is_water_kept(result, legs, mesh.spaces[0].seal) }
  claim if succeeds { is_water_accounted_for(result) }
  claim if succeeds { follows_the_panel(result, mesh, packed_in, legs) }
  claim if fails {
    not mesh.spaces[0].seal.is_airtight() or legs.any(leg => leg.is_open)
  }

  var weather = Weather(mesh, packed_in), readings = List<Reading>()
  readings.reserve(1 + legs.sum(leg => Int(leg.minutes)))
  readings.push(weather.reading(0))
  for index, leg in legs {
    invariant is_water_accounted_for(readings) and readings[0].water.total == weather.water.packed
    invariant follows_the_panel(readings, mesh, packed_in, legs)
    invariant not readings.is_empty() and weather.has_water(readings[readings.size - 1].water)
    invariant identical(
      weather.celsius,
      celsius_at(mesh, packed_in, legs, max(index - 1, 0), readings.size - 1),
    )

    for _ in 0..leg.minutes {
      invariant is_water_accounted_for(readings) and readings[0].water.total == weather.water.packed
      invariant follows_the_panel(readings, mesh, packed_in, legs)
      invariant is_water_kept(readings, legs, mesh.spaces[0].seal)
      invariant not readings.is_empty() and weather.has_water(readings[readings.size - 1].water)
      invariant identical(
        weather.celsius,
        celsius_at(mesh, packed_in, legs, index, readings.size - 1),
      )

      weather.step(leg)

      // This keeps the proof of `follows_the_panel` quick.
      prove identical(weather.celsius, celsius_at(mesh, packed_in, legs, index, readings.size))
      readings.push(weather.reading(index))
    }
  }

  readings
}
