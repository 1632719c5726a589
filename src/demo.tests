// What hosts/c/courier.c gives the library, since the owner's cases are set in its terms.

import ./air { Climate }
import ./breaches { Limits }
import ./journey { Leg, Minutes }
import ./packing { Block, Case, Layer, Pack, Packing, Seal }
import ./samples { at_sea_level, foam_layer, plywood_layer, stay }

pub const limits = Limits {
  ..samples.sample_limits,
  min_celsius: 15.0,
  max_celsius: 25.0,
  max_swelling_percent: 0.05,
  max_bow_mm: 0.5,
}

pub const outer_seal = Seal { air_changes_per_day: 2.0, liters_per_hour_per_hpa: 20.0 }
const inner_seal = Seal { air_changes_per_day: 0.5, liters_per_hour_per_hpa: 2.0 }

pub fn packing() -> Packing {
  outer = Case {
    width_mm: 660.0,
    height_mm: 860.0,
    depth_mm: 160.0,
    layers: [plywood_layer(12.0), foam_layer(100.0)],
    seal: outer_seal,
  }

  inner = Case {
    ..samples.case_of([plywood_layer(9.0)]),
    seal: inner_seal,
    packs: [Pack { ..samples.gel(50.0), dry_grams: 500.0 }],
  }

  Packing { cases: [outer, inner], panel: samples.panel }
}

// A tight case, in which a panel that has been wetted is slow to dry.
pub fn foil_lined() -> Packing {
  case = Case {
    width_mm: 560.0,
    height_mm: 760.0,
    depth_mm: 60.0,
    layers: [
      plywood_layer(12.0),
      foam_layer(50.0),
      Layer { material: samples.foil, thickness_mm: 0.02 },
    ],
    seal: Seal { air_changes_per_day: 0.1, liters_per_hour_per_hpa: 2.0 },
  }

  var packing = Packing { cases: [case], panel: samples.panel }
  packing.panel.backing_air_meters = 2.0
  packing
}

// Returns a wrap that leaves this much air at each edge of its contents, and at each face.
pub fn wrap(contents: Block, edge_mm: F64, face_mm: F64) -> Case {
  film = Layer { material: samples.polythene, thickness_mm: 0.05 }
  spare_mm = [2.0 * edge_mm, 2.0 * edge_mm, 2.0 * face_mm]
  Case { ..samples.case_around(contents, spare_mm, [film]), seal: inner_seal }
}

pub const packed_in = Climate { celsius: 20.0, humidity_percent: 50.0, pressure_hpa: 1010.0 }

pub const gallery = Climate { celsius: 21.0, humidity_percent: 50.0, pressure_hpa: 1020.0 }

pub const customs_hall = Climate { celsius: 18.0, humidity_percent: 52.0, pressure_hpa: 1020.0 }

pub const truck = stay(4, Climate { celsius: 19.0, humidity_percent: 40.0, pressure_hpa: 1010.0 })
pub const flight = stay(8, Climate { celsius: 15.0, humidity_percent: 10.0, pressure_hpa: 760.0 })
pub const apron = on_apron(4 * 60)
pub const van = stay(2, Climate { celsius: 18.0, humidity_percent: 30.0, pressure_hpa: 1020.0 })
pub const summer_apron = Leg { ..stay(4, at_sea_level(40.0, 60.0)), wind_m_per_s: 3.0 }

pub fn on_apron(minutes: Minutes) -> Leg {
  winter = Climate { celsius: -15.0, humidity_percent: 75.0, pressure_hpa: 1020.0 }
  Leg { minutes, climate: winter, wind_m_per_s: 6.0 }
}

// The journey that the demo forecasts.
pub fn journey() -> List<Leg> { [truck, flight, apron, van, stay(36, gallery)] }

// A trip to the gallery's door on which customs opens the crate straight from the apron, for
// minutes 1201 to 1215, and so wets the panel.
pub fn wetted_at_customs() -> List<Leg> {
  inspection = Leg { minutes: 15, climate: at_sea_level(25.0, 80.0), is_open: true }
  [truck, flight, on_apron(8 * 60), inspection, van]
}
