// Compares the rest that's advised with what heat does in three dimensions.

import ../crate { Forecast }
import ../src/breaches { Limits }
import ../src/demo { climate, foam, limits, plywood }
import ../src/journey { Leg }
import ../src/packing { Case, Layer, Packing, Panel }
import ../src/samples { stay }

fn usual_panel_in(take layers: List<Layer>) -> Packing {
  Packing { cases: [samples.case_of(layers)], panel: samples.panel }
}

const thick_wall: List<Layer> = [plywood(12.0), foam(100.0)]
const sample = usual_panel_in(thick_wall)

const small = Packing {
  cases: [Case { width_mm: 220.0, height_mm: 300.0, depth_mm: 40.0, layers: thick_wall }],
  panel: Panel { ..samples.panel, width_mm: 200.0, height_mm: 280.0, thickness_mm: 20.0 },
}

const large = Packing {
  cases: [Case { width_mm: 1250.0, height_mm: 1550.0, depth_mm: 80.0, layers: thick_wall }],
  panel: Panel { ..samples.panel, width_mm: 1200.0, height_mm: 1500.0, thickness_mm: 20.0 },
}

fn after_apron(packing: Packing, hours: u16, lender: Limits = limits) -> Forecast {
  apron = Leg { ..stay(hours, climate(-15.0, 75.0)), wind_m_per_s: 6.0 }
  crate.forecast(packing, climate(20.0, 50.0), [apron, stay(36, climate(21.0, 50.0))], lender)
}

fn rest_minutes(found: Forecast) -> F64 {
  :ready(time) = found.opening else panic("36 hours will do")
  F64(time.rest_minutes)
}

// The figures in these three tests are the owner's, from a solution in three dimensions.
test "a rest is at most 2% shorter than in three dimensions, or 10% longer" {
  (packing, hours, minutes) = each(
    (sample, 4, 610.0),
    (sample, 24, 673.0),
    (small, 24, 911.0),
    (usual_panel_in([plywood(12.0)]), 24, 146.0),
    (usual_panel_in([plywood(12.0), foam(50.0)]), 24, 376.0),
    (large, 24, 1547.0),
  )

  expect 0.98 * minutes <= rest_minutes(after_apron(packing, u16(hours))) <= 1.1 * minutes
}

test "with no margin and no gap, a rest is no shorter than in three dimensions" {
  (packing, minutes) = each((sample, 325.0), (small, 427.0))
  bare = Limits { ..limits, dew_margin_degrees: 0.0, max_opening_gap_degrees: F64.infinity() }
  expect minutes <= rest_minutes(after_apron(packing, 24, bare)) <= 1.1 * minutes
}

test "four hours on the apron chill the panel as they do in three dimensions" {
  coldest = after_apron(sample, 4).readings.map(reading => reading.coldest_celsius).min()
  expect (coldest else F64.nan()).is_near(-3.3, 1.0)
}
