// The state of a crate, which is stepped a minute at a time.

import ./air { Climate }
import ./breathing { Lungs }
import ./journey { Leg, Reading, Water, climate_places, is_during, start_of }
import ./ledger { Ledger, Nanograms, Route }
import ./mesh { Mesh, Part }
import ./network { Node }
import ./packing { Seal }
import ./swelling { Shape }
import ./swing { Swing }
import ./vapor { Saturation }

// The lists have an item for each of the mesh's cells.
type Weather {
  mesh: Mesh,
  celsius: List<F64>,
  saturations: List<Saturation>,
  lungs: Lungs,
  water: Ledger,
  as_packed: List<Nanograms>,
  temperature_swing: Swing,
  humidity_swing: Swing,
}

// Everything but the packs starts settled in the climate where it was packed.
fn Weather.new(take mesh: Mesh, packed_in: Climate) -> Weather {
  celsius = List.filled(mesh.cells.size, F64(packed_in.celsius))
  saturations = saturations_at(mesh, celsius)
  held: List<Nanograms> = List.filled_by(mesh.cells.size, at => {
    percent = mesh.cells[at].conditioned_percent else packed_in.humidity_percent
    vapor.whole(saturations[at].nanograms * percent / 100.0)
  })

  Weather {
    lungs: Lungs(mesh, packed_in),
    mesh,
    celsius,
    saturations,
    as_packed: held,
    temperature_swing: Swing(60, packed_in.celsius),
    humidity_swing: Swing(24 * 60, packed_in.humidity_percent),
    water: Ledger(held),
  }
}

fn saturations_at(mesh: Mesh, celsius: [F64]) -> List<Saturation> {
  List.filled_by(mesh.cells.size, at => Saturation(mesh.cells[at], celsius[at]))
}

// Returns the way by which water can get in or out.
fn route(mesh: Mesh, leg: Leg) -> Route? {
  if leg.is_open { :opening } else if mesh.spaces[0].seal.is_airtight() { none } else { :leak }
}

fn Weather.step(edit self, leg: Leg) {
  claim @water.follows(old @water, route(@mesh, leg))

  @celsius = conduct_heat(@mesh, @celsius, leg)
  @saturations = saturations_at(@mesh, @celsius)
  way = route(@mesh, leg)
  if leg.is_open {
    @lungs = Lungs(@mesh, leg.climate)
  } else {
    @lungs.breathe(@mesh, @celsius, @saturations, leg.climate, way, edit @water)
  }

  vapor.diffuse(@mesh, @saturations, leg.climate, way, edit @water)
  @temperature_swing.record(@celsius[@mesh.inner_air()])
  @humidity_swing.record(100.0 * @humidity(@mesh.inner_air()))
}

fn conduct_heat(mesh: Mesh, celsius: [F64], leg: Leg) -> List<F64> {
  var nodes = List.filled_by(mesh.cells.size, at => {
    cell = mesh.cells[at]
    capacity = cell.joules_per_degree
    Node { capacity, amount: capacity * celsius[at], links: cell.heat, hub: cell.hub }
  })

  nodes[0].tie(mesh.skin_conductance(leg.wind_m_per_s), leg.climate.celsius)
  if leg.is_open {
    for space in mesh.spaces {
      nodes[space.cell].tie(mesh.open_heat_conductance(), leg.climate.celsius)
    }
  }

  network.settle(nodes)
}

fn Weather.humidity(self, cell: Size) -> F64 { @saturations[cell].humidity(@water.held[cell]) }

fn Weather.water_in(self, part: Part) -> Int {
  var total = 0
  for at, cell in @mesh.cells {
    if cell.part == part { total += @water.held[at] }
  }

  total
}

spec fn Weather.has_water(self, count: Water) -> Bool {
  count.total == @water.held.sum()
    and count.through_leaks == @water.through_leaks
    and count.through_opening == @water.through_opening
}

fn Weather.count_water(self) -> Water {
  var condensed = 0
  for at, saturation in @saturations { condensed += saturation.condensed(@water.held[at]) }
  Water {
    total: @water.held.sum(),
    through_leaks: @water.through_leaks,
    through_opening: @water.through_opening,
    in_panel: @water_in(:panel),
    in_packs: @water_in(:pack),
    condensed,
  }
}

// Dew that lies on the panel doesn't swell it.
fn Weather.shape(self) -> Shape {
  gained = List.filled_by(@mesh.cells.size, at => {
    min(F64(@water.held[at]), @saturations[at].nanograms) - F64(@as_packed[at])
  })

  swelling.shape(@mesh.panel, @mesh.panel_slices, @mesh.panel_part(gained))
}

fn Weather.reading(self, leg: Size) -> Reading {
  claim result.leg == leg and @has_water(result.water)

  panel = @mesh.panel_part(@celsius)
  humidity = @humidity(@mesh.inner_air())
  vapor_pascals = humidity * @saturations[@mesh.inner_air()].pascals
  Reading {
    leg,
    air_celsius: @celsius[@mesh.inner_air()].round_to(climate_places),
    humidity_percent: (100.0 * humidity).round_to(climate_places),
    pressure_hpa: (@lungs.inner_pascals(@mesh, @celsius) / 100.0).round_to(climate_places),
    dew_point_celsius: air.dew_point(vapor_pascals).round_to(climate_places),
    hourly_swing_degrees: @temperature_swing.gap().round_to(climate_places),
    daily_swing_percent: @humidity_swing.gap().round_to(climate_places),
    coldest_celsius: (panel.min() else panic("a panel has slices")).round_to(climate_places),
    warmest_celsius: (panel.max() else panic("a panel has slices")).round_to(climate_places),
    shape: @shape(),
    water: @count_water(),
  }
}

// Says that each minute changes the water by just what crossed the crate's skin. That's counted as
// opening only while the crate is open, and as a leak only while it's shut and its seal leaks.
pub spec fn is_water_kept(readings: [Reading], legs: [Leg], outer_seal: Seal) -> Bool {
  every minute in 1..readings.size {
    leg = readings[minute].leg
    leg < legs.size
      and is_fair_change(readings[minute - 1].water, readings[minute].water, legs[leg], outer_seal)
  }
}

spec fn is_fair_change(before: Water, after: Water, leg: Leg, outer_seal: Seal) -> Bool {
  leaked = after.through_leaks - before.through_leaks
  let_in = after.through_opening - before.through_opening
  can_leak = outer_seal.air_changes_per_day != 0.0 or outer_seal.liters_per_hour_per_hpa != 0.0
  after.total == before.total + leaked + let_in
    and (let_in == 0 or leg.is_open)
    and (leaked == 0 or (can_leak and not leg.is_open))
}

// Returns a reading for the moment of packing, and one for each minute after it.
pub fn travel(mesh: Mesh, packed_in: Climate, legs: [Leg]) -> List<Reading> {
  require not legs.is_empty(), not mesh.spaces.is_empty()
  claim result.size == 1 + start_of(legs, legs.size)
  claim every minute, reading in result { is_during(legs, reading.leg, minute) }
  claim is_water_kept(result, legs, mesh.spaces[0].seal)

  var weather = Weather(mesh, packed_in), readings = List<Reading>()
  readings.reserve(1 + legs.sum(leg => Int(leg.minutes)))
  readings.push(weather.reading(0))
  for index, leg in legs {
    invariant not readings.is_empty() and weather.has_water(readings[readings.size - 1].water)

    for _ in 0..leg.minutes {
      invariant is_water_kept(readings, legs, mesh.spaces[0].seal)
      invariant not readings.is_empty() and weather.has_water(readings[readings.size - 1].water)

      weather.step(leg)
      readings.push(weather.reading(index))
    }
  }

  readings
}
