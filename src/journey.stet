// The legs of a journey, and what's recorded at each minute of it.

import ./air { Climate }
import ./swelling { Shape }

pub type Minutes = u32 where it >= 1
pub type WindSpeed = F64 where 0.0 <= it <= 100.0

// A stretch of the journey in one steady climate.
pub data Leg {
  minutes: Minutes,
  climate: Climate,
  wind_m_per_s: WindSpeed = 0.0,
  // Whether every case has its lid off, as for a customs inspection.
  is_open: Bool = false,
}

// Returns how many minutes after packing a leg starts.
pub spec fn start_of(legs: [Leg], index: Int) -> Int {
  require 0 <= index <= legs.size

  legs[..index].sum(leg => Int(leg.minutes))
}

// Says that a leg includes the end of any minute from `first` to `last`. The moment of packing
// belongs to the first leg.
pub spec fn overlaps(legs: [Leg], index: Int, first: Int, last: Int) -> Bool {
  0 <= index < legs.size
    and (start_of(legs, index) < last or index == 0)
    and first <= start_of(legs, index + 1)
}

pub spec fn is_during(legs: [Leg], index: Int, minute: Int) -> Bool {
  overlaps(legs, index, minute, minute)
}

proof fn starts_rise(legs: [Leg], earlier: Int, later: Int) {
  require 0 <= earlier <= later <= legs.size
  claim start_of(legs, earlier) + (later - earlier) <= start_of(legs, later)

  if earlier < later { starts_rise(legs, earlier, later - 1) }
}

// A period overlaps the legs of its two ends, those between them, and no others.
pub proof fn legs_between(legs: [Leg], first_leg: Int, last_leg: Int, first: Int, last: Int) {
  require is_during(legs, first_leg, first), is_during(legs, last_leg, last), first <= last
  claim every index in 0..legs.size {
    (first_leg <= index <= last_leg) == overlaps(legs, index, first, last)
  } by {
    if index < first_leg { starts_rise(legs, index + 1, first_leg) }

    // Likewise, a later leg starts no sooner than the last one ends.
    if index > last_leg { starts_rise(legs, last_leg + 1, index) }
  }
}

// The crate's water, in nanograms.
pub data Water {
  // All of it, whether it's vapor, absorbed or condensed.
  total: Int,
  // What has come in by each route since packing, less what has gone out by it.
  through_leaks: Int,
  through_opening: Int,
  // The parts of the total that are in the panel, in packs, and that are dew or frost anywhere.
  in_panel: Int,
  in_packs: Int,
  condensed: Int,
  // The part of that dew or frost that's on the panel's two faces, or in its wood.
  condensed_on_panel: Int,
}

// Readings are rounded, so that a crate that sits exactly on a limit isn't put over it by noise in
// the last bits of a float.
pub const climate_places = 3

// A limit can have more places, so a reading has to pass it by more than rounding could add.
pub const climate_slack = 0.0006

// The state of the crate at the end of a minute.
pub data Reading {
  // The index of the leg that this minute was spent in.
  leg: Size,
  // The air around the panel.
  air_celsius: F64,
  humidity_percent: F64,
  pressure_hpa: F64,
  dew_point_celsius: F64,
  // That air's highest less its lowest, for temperature in the last hour and humidity in the last
  // day.
  hourly_swing_degrees: F64,
  daily_swing_percent: F64,
  // The coldest and the warmest parts of the panel.
  coldest_celsius: F64,
  warmest_celsius: F64,
  shape: Shape,
  water: Water,
}

// The coldest and the warmest parts of the panel, rounded as in a reading.
pub data Extremes { coldest_celsius: F64, warmest_celsius: F64 }

// A reading, or just this part of one.
pub trait HasExtremes { extremes(self) -> Extremes }

pub Extremes is HasExtremes {
  fn extremes(self) -> Extremes { self }
}

pub Reading is HasExtremes {
  fn extremes(self) -> Extremes {
    Extremes { coldest_celsius: @coldest_celsius, warmest_celsius: @warmest_celsius }
  }
}
