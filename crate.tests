import ./src/demo
import ./src/journey { Minutes, WindSpeed }
import ./src/measure { breaches_of, rest_minutes }
import ./src/mesh { Part }
import ./src/murphy_koop { gathers_water }
import ./src/packing { Block, Layer, Length, Material, Pack }
import ./src/samples { climate, indoors, opened, outdoors, sample_limits, stay }
import ./src/touring

test "a journey that can't be made is refused" {
  var packing = samples.double_crate()
  expect forecast(packing, indoors, [], sample_limits) fails :no_legs
  expect forecast(packing, indoors, [opened(1, indoors)], sample_limits) fails :last_leg_open
  packing.panel.width_mm = 601.0
  expect forecast(packing, indoors, [stay(1, indoors)], sample_limits) fails :overfull(1)
}

test "a tour with no legs, or whose panel doesn't fit, is refused" {
  var packing = demo.packing()
  expect plan_tour(packing, demo.packed_in, [], demo.limits) fails :no_legs
  packing.panel.width_mm = 601.0
  expect plan_tour(packing, demo.packed_in, touring.to_gallery(0), demo.limits) fails :overfull(1)
}

test "a crate with too much water to count is refused" {
  var packing = samples.insulated_crate()
  edit case = packing.cases[0]
  (case.width_mm, case.height_mm, case.depth_mm) = (20_000.0, 20_000.0, 20_000.0)
  case.layers[0].thickness_mm = 1000.0
  expect forecast(packing, indoors, [stay(1, indoors)], sample_limits) fails :too_large
  expect plan_tour(packing, indoors, [:ordinary(stay(1, indoors))], sample_limits) fails :too_large
}

// Returns a crate in which only its wall, its packs or its panel absorbs, by this many tonnes.
fn absorbing(part: Part, tonnes: F64) -> Packing {
  var packing = samples.foil_bag()
  packing.panel.wood = samples.foil
  edit case = packing.cases[0]
  (case.width_mm, case.height_mm, case.depth_mm) = (20_000.0, 10_000.0, 5000.0)

  // At 100% humidity, a buffering of 10 takes up the material's own weight.
  sponge = Material { ..samples.oak, density: 1000.0, buffering: 10.0 }
  if part == :wall {
    cubic_meters = 20.2 * 10.2 * 5.2 - 1000.0
    material = Material { ..sponge, density: 1000.0 * tonnes / cubic_meters }
    case.layers.push(Layer { material, thickness_mm: 100.0 })
  } else if part == :pack {
    pack = Pack { ..samples.gel(50.0), dry_grams: tonnes * 1e6 / 40.0 / 3.0, buffering: 30.0 }
    case.packs = List.filled(40, pack)
  } else {
    (packing.panel.width_mm, packing.panel.height_mm) = (20_000.0, 10_000.0)
    (packing.panel.thickness_mm, packing.panel.wood) = (5.0 * tonnes, sponge)
  }

  packing
}

test "the limit is 100 tonnes of water, whichever part would absorb it" {
  part = each(Part.wall, :pack, :panel)
  legs = [Leg { minutes: 2, climate: outdoors }]
  expect forecast(absorbing(part, 100.1), indoors, legs, sample_limits) fails :too_large

  // What's accepted can be counted even at its wettest.
  damp = climate(-70.0, 100.0)
  expect forecast(absorbing(part, 99.9), damp, legs, sample_limits).readings.size == 3
}

fn in_meters_of_foam(meters: Size) -> Packing {
  var packing = samples.foil_bag()
  packing.cases[0].layers += List.filled(meters, Layer {
    material: samples.foam,
    thickness_mm: 1000.0,
  })

  packing
}

test "a crate that absorbs little, but has too much vapor to count, is refused" {
  (steam, legs) = (climate(70.0, 100.0), [Leg { minutes: 1, climate: indoors }])
  expect forecast(in_meters_of_foam(200), steam, legs, sample_limits) fails :too_large
}

test "however thick its walls, a crate is forecast unless its vapor could weigh 100 tonnes" (
  meters: u8,
  packed_in: Climate,
  outside: Climate,
) {
  packing = in_meters_of_foam(meters)
  legs = [Leg { minutes: 1, climate: outside, is_open: true }, Leg { minutes: 1, climate: outside }]

  // The dampest air has 0.2 kg of vapor in a cubic meter.
  if 0.2 * packing.cases[0].outside().volume() > 100_000.0 {
    expect forecast(packing, packed_in, legs, sample_limits) fails :too_large
  } else {
    expect forecast(packing, packed_in, legs, sample_limits).readings.size == 3
  }
}

// A long search found this. The model has no latent heat, so the frozen gel stays cold while
// hundreds of tonnes of dew pour onto it each minute, which overflowed the count.
test "a journey that takes in too much water to count is refused" {
  pack = Pack { dry_grams: 1e6, buffering: 19.42, conditioned_percent: 0.0, half_time_minutes: 0.1 }
  var packing = samples.double_crate()
  for index, edit case in packing.cases {
    side = 8000.0 - 100.0 * F64(index)
    (case.width_mm, case.height_mm, case.depth_mm) = (side, side, side)
    case.packs = [pack, pack, pack]
  }

  (frozen, steam) = (climate(-70.0, 100.0), climate(70.0, 92.0))
  legs = [Leg { minutes: u32(each(2, 20)), climate: steam, is_open: true }, stay(1, frozen)]
  expect forecast(packing, frozen, legs, sample_limits) fails :flooded
}

fn from_indoors(packing: Packing, legs: [Leg], lender: Limits = sample_limits) -> Forecast {
  forecast(packing, indoors, legs, lender)
}

test "a chill that starts outdoors and ends indoors names both legs" {
  legs = [stay(1, indoors), stay(4, outdoors), stay(48, indoors), stay(1, indoors)]
  chills = breaches_of(:too_cold, from_indoors(samples.insulated_crate(), legs))
  expect chills.map(breach => (breach.first_leg, breach.last_leg)) == [(1, 2)]
}

test "a chill that arrives late names the leg that it arrived in" {
  legs = [stay(1, climate(-30.0, 80.0)), stay(72, climate(18.0, 50.0))]
  chills = breaches_of(:too_cold, from_indoors(samples.double_crate(), legs))
  expect chills.map(breach => (breach.first_leg, breach.last_leg)) == [(1, 1)]
}

test "opening a cold crate is reported as condensation" {
  legs = [stay(24, outdoors), opened(6, indoors), stay(1, indoors)]
  wettings = breaches_of(:condensation, from_indoors(samples.insulated_crate(), legs))
  expect wettings.map(breach => (breach.first_minute, breach.last_leg)) == [(24 * 60 + 1, 1)]
}

test "dew that a cold lining gathers at customs is shut in, and swells the panel" {
  var packing = samples.insulated_crate()
  packing.cases[0].layers += [
    samples.plywood_layer(9.0),
    Layer { material: samples.foil, thickness_mm: 0.1 },
  ]

  customs = Leg { minutes: 20, climate: indoors, is_open: true }
  legs = [stay(24, outdoors), customs, stay(24, indoors)]
  found = forecast(packing, indoors, legs, Limits { ..sample_limits, max_swelling_percent: 0.05 })
  expect found.readings[24 * 60 + 20].water.condensed > 5_000_000_000
  expect found.breaches.any(breach => breach.kind == :swelling and breach.first_leg == 2)
}

test "a crate that sits exactly on its limits is inside them" {
  exact = Limits {
    ..sample_limits,
    min_celsius: 20.0,
    max_celsius: 20.0,
    min_humidity_percent: 50.0,
    max_humidity_percent: 50.0,
    max_hourly_swing_degrees: 0.0,
    max_daily_swing_percent: 0.0,
    max_swelling_percent: 0.0,
    max_bow_mm: 0.0,
  }

  legs = [stay(12, indoors), opened(1, indoors), stay(1, indoors)]
  expect forecast(samples.double_crate(), indoors, legs, exact).breaches == []
}

fn fahrenheit(degrees: F64) -> F64 { (degrees - 32.0) / 1.8 }

test "limits that were converted from Fahrenheit can be met exactly too" {
  (store, room) = (climate(fahrenheit(65.0), 50.0), climate(fahrenheit(70.0), 50.0))
  lender = Limits {
    ..sample_limits,
    min_celsius: store.celsius,
    max_celsius: room.celsius,
    max_hourly_swing_degrees: 5.0 / 1.8,
    max_opening_gap_degrees: 0.0,
  }

  legs = [stay(1, store), opened(12, room), stay(1, room)]
  found = forecast(samples.foil_bag(), store, legs, lender)
  expect found.breaches == []
  expect found.opening is :ready(_)
}

fn after_chill(packing: Packing, hours_outside: u16, lender: Limits = sample_limits) -> Forecast {
  from_indoors(packing, [stay(hours_outside, outdoors), stay(72, indoors)], lender)
}

test "a longer chill and a thicker crate each call for a longer rest" {
  usual = rest_minutes(after_chill(samples.insulated_crate(), 4))
  expect rest_minutes(after_chill(samples.insulated_crate(), 8)) > usual
  expect rest_minutes(after_chill(samples.double_crate(), 4)) > usual
  expect rest_minutes(after_chill(samples.foil_bag(), 4)) < usual
}

test "opening when advised wets nothing, and with no margin, opening sooner does" {
  packing = each(samples.insulated_crate(), samples.double_crate())
  bare = Limits {
    ..sample_limits,
    dew_margin_degrees: 0.0,
    max_opening_gap_degrees: F64.infinity(),
  }

  early = each(u32(0), u32(30))
  rest = Leg {
    minutes: u32(rest_minutes(after_chill(packing, 12, bare))) - early,
    climate: indoors,
  }

  legs = [stay(12, outdoors), rest, opened(6, indoors), stay(1, indoors)]
  wettings = breaches_of(:condensation, from_indoors(packing, legs))
  expect wettings.all(breach => breach.last_leg < 2) == (early == 0)
}

test "with no margin, the panel is above the dew point of more exact formulas too" {
  bare = Limits {
    ..sample_limits,
    dew_margin_degrees: 0.0,
    max_opening_gap_degrees: F64.infinity(),
  }

  // After this long, a minute of the rest falls between the two formulas' dew points.
  legs = [Leg { minutes: 620, climate: outdoors }, stay(10, indoors)]
  found = forecast(samples.insulated_crate(), indoors, legs, bare)
  :ready(time) = found.opening else panic("ten hours will do")
  expect not gathers_water(found.readings[time.minute].coldest_celsius, indoors)
}

test "a sudden change counts as a swing for an hour, or for a day" {
  shed = climate(24.0, 54.0)
  lender = Limits { ..sample_limits, max_daily_swing_percent: 3.0 }
  legs = [stay(1, indoors), opened(48, shed), stay(1, shed)]
  found = forecast(samples.foil_bag(), indoors, legs, lender).breaches
  expect found
      .filter(breach => breach.kind != :bowing)
      .map(breach => (breach.kind, breach.first_minute, breach.last_minute))
    == [(:temperature_swing, 61, 60 + 60), (:humidity_swing, 61, 60 + 24 * 60)]
}

// Grows each case around its contents, since generated sizes seldom fit.
fn made_to_fit(take packing: Packing) -> Packing? {
  var contents: Block = packing.panel.block()
  for edit case in reverse packing.cases {
    case.width_mm = try Length.of(max(case.width_mm, 1000.0 * contents.width + 5.0))
    case.height_mm = try Length.of(max(case.height_mm, 1000.0 * contents.height + 5.0))
    case.depth_mm = try Length.of(max(case.depth_mm, 1000.0 * contents.depth + 5.0))
    contents = case.outside()
  }

  packing
}

// Returns more water than could get into a crate in a minute, by its surfaces, leaks and breathing.
// The dampest air has under 32,000 Pa of vapor, and 0.2 kg in a cubic meter.
fn most_kilograms_per_minute(packing: Packing) -> F64 {
  surfaces = 2.0 * Mesh(packing).cells.sum(cell => cell.vapor.to_hub) / 1e12
  outer = packing.cases[0]
  changes = outer.seal.air_changes_per_day / 1440.0 + 2.0
  32_000.0 * surfaces + 0.2 * outer.inside().volume() * changes
}

type ShortStay = Minutes where it <= 20
data ShortLeg { minutes: ShortStay, climate: Climate, wind_m_per_s: WindSpeed, is_open: Bool }

test "any crate stays within what nature allows" (
  drawn: Packing,
  packed_in: Climate,
  short_legs: List<ShortLeg>,
) {
  packing = made_to_fit(drawn) else return
  if not vapor.is_countable(Mesh(packing)) { return }

  var legs = short_legs.map(leg => Leg {
    minutes: leg.minutes,
    climate: leg.climate,
    wind_m_per_s: leg.wind_m_per_s,
    is_open: leg.is_open,
  })

  legs.push(Leg { minutes: 5, climate: packed_in })
  var low = 70.0, high = -70.0
  for leg in legs {
    (low, high) = (min(low, leg.climate.celsius), max(high, leg.climate.celsius))
  }

  readings = (forecast(packing, packed_in, legs, sample_limits).readings) catch :flooded { [] }
  could_flood = most_kilograms_per_minute(packing) * F64(legs.sum(leg => Int(leg.minutes))) > 1e6
  expect could_flood or not readings.is_empty()
  for reading in readings {
    expect low - 0.001 <= reading.coldest_celsius <= reading.warmest_celsius <= high + 0.001
    expect low - 0.001 <= reading.air_celsius <= high + 0.001
    expect 0.0 <= reading.humidity_percent <= 100.0
    expect 50.0 < reading.pressure_hpa < 2100.0
    expect reading.dew_point_celsius.is_finite() and reading.shape.bow_mm.is_finite()
    expect 0.0 <= reading.hourly_swing_degrees <= high - low + 0.001
    expect 0.0 <= reading.daily_swing_percent <= 100.0
    expect reading.shape.swelling_percent.is_finite()
    expect reading.shape.front_percent.is_finite() and reading.shape.back_percent.is_finite()
    expect 0 <= reading.water.in_panel + reading.water.in_packs <= reading.water.total
    expect 0 <= reading.water.condensed <= reading.water.total
  }
}
