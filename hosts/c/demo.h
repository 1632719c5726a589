// The demo's loan: an oak panel in a double crate, its lender's limits, and its legs.
// The C tests use it too, and src/demo.tests has the same for the tests in Stet.
#ifndef DEMO_H
#define DEMO_H

#include "crate.h"

#define COUNT(array) (sizeof(array) / sizeof((array)[0]))

enum { HOUR = 60 };

// These are typical values. For a real loan, use the makers' data sheets. They're macros because C
// can't build one constant from another.
#define OAK {.density = 650, .conductivity = 0.17, .specific_heat = 1700, \
             .vapor_resistance = 50, .buffering = 1.8, .humidity_drift = 0.35}
#define PLYWOOD {.density = 550, .conductivity = 0.13, .specific_heat = 1600, \
                 .vapor_resistance = 150, .buffering = 1.6, .humidity_drift = 0.35}
#define FOAM {.density = 30, .conductivity = 0.035, .specific_heat = 1400, .vapor_resistance = 60}

static crate_Layer shell[] = {
  {.material = PLYWOOD, .thickness_mm = 12},
  {.material = FOAM, .thickness_mm = 100},
};
static crate_Layer lining = {.material = PLYWOOD, .thickness_mm = 9};
static crate_Pack gel = {
  .dry_grams = 500, .buffering = 4, .conditioned_percent = 50, .half_time_minutes = 4 * HOUR,
};
static crate_Case cases[] = {
  {.width_mm = 660, .height_mm = 860, .depth_mm = 160,
   .layers = {.data = shell, .size = COUNT(shell)},
   .seal = {.air_changes_per_day = 2, .liters_per_hour_per_hpa = 20}},
  {.width_mm = 600, .height_mm = 800, .depth_mm = 100,
   .layers = {.data = &lining, .size = 1},
   .seal = {.air_changes_per_day = 0.5, .liters_per_hour_per_hpa = 2},
   .packs = {.data = &gel, .size = 1}},
};
static const crate_Packing demo_packing = {
  .cases = {.data = cases, .size = COUNT(cases)},
  .panel = {.width_mm = 500, .height_mm = 700, .thickness_mm = 10,
            .wood = OAK, .swelling_ratio = 0.2, .paint_air_meters = 2},
};

static const crate_Limits limits = {
  .min_celsius = 15, .max_celsius = 25,
  .min_humidity_percent = 45, .max_humidity_percent = 55,
  .max_hourly_swing_degrees = 3, .max_daily_swing_percent = 5,
  .max_swelling_percent = 0.05, .max_bow_mm = 0.5,
  .dew_margin_degrees = 3, .max_opening_gap_degrees = 2,
};

static const crate_Climate packed_in = {.celsius = 20, .humidity_percent = 50, .pressure_hpa = 1010};
static const crate_Climate gallery = {.celsius = 21, .humidity_percent = 50, .pressure_hpa = 1020};

static const crate_Leg truck = {
  .minutes = 4 * HOUR, .climate = {.celsius = 19, .humidity_percent = 40, .pressure_hpa = 1010},
};
static const crate_Leg flight = {
  .minutes = 8 * HOUR, .climate = {.celsius = 15, .humidity_percent = 10, .pressure_hpa = 760},
};
static const crate_Leg apron = {
  .minutes = 4 * HOUR, .climate = {.celsius = -15, .humidity_percent = 75, .pressure_hpa = 1020},
  .wind_m_per_s = 6,
};
static const crate_Leg van = {
  .minutes = 2 * HOUR, .climate = {.celsius = 18, .humidity_percent = 30, .pressure_hpa = 1020},
};

#endif
