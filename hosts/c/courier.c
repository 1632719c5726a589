// Forecasts a winter loan of an oak panel, and tells its courier how long to rest the crate.
// The argument, if there is one, is the hours that the crate is left on the apron.
#include <inttypes.h>
#include <math.h>
#include <stdio.h>
#include <stdlib.h>

#include "crate.h"

#define COUNT(array) (sizeof(array) / sizeof((array)[0]))

enum { HOUR = 60 };

// These are typical values. For a real loan, use the makers' data sheets.
static const crate_Material oak = {
  .density = 650, .conductivity = 0.17, .specific_heat = 1700,
  .vapor_resistance = 50, .buffering = 1.8, .humidity_drift = 0.35,
};
static const crate_Material plywood = {
  .density = 550, .conductivity = 0.13, .specific_heat = 1600,
  .vapor_resistance = 150, .buffering = 1.6, .humidity_drift = 0.35,
};
static const crate_Material foam = {
  .density = 30, .conductivity = 0.035, .specific_heat = 1400, .vapor_resistance = 60,
};

static const crate_Limits limits = {
  .min_celsius = 15, .max_celsius = 25,
  .min_humidity_percent = 45, .max_humidity_percent = 55,
  .max_hourly_swing_degrees = 3, .max_daily_swing_percent = 5,
  .max_swelling_percent = 0.05, .max_bow_mm = 0.5,
  .dew_margin_degrees = 3, .max_opening_gap_degrees = 2,
};

static const char *const breach_names[] = {
  [crate_BreachKind_too_cold] = "too cold",
  [crate_BreachKind_too_warm] = "too warm",
  [crate_BreachKind_too_dry] = "too dry",
  [crate_BreachKind_too_damp] = "too damp",
  [crate_BreachKind_temperature_swing] = "temperature swing",
  [crate_BreachKind_humidity_swing] = "humidity swing",
  [crate_BreachKind_swelling] = "swelling",
  [crate_BreachKind_bowing] = "bowing",
  [crate_BreachKind_condensation] = "condensation",
};

static void print_time(int64_t minutes) {
  printf("%" PRId64 ":%02" PRId64, minutes / HOUR, minutes % HOUR);
}

// Prints a row for every second hour, with a bar for the panel's temperature.
static void print_chart(crate_ReadingList readings, const char *const *leg_names) {
  puts("hour  leg      humidity %  swelling %  bow mm  panel C");
  for (size_t minute = 0; minute < readings.size; minute += 2 * HOUR) {
    const crate_Reading *reading = &readings.data[minute];
    printf("%4zu  %-8s %10.1f %11.4f %7.2f %8.1f  ", minute / HOUR, leg_names[reading->leg],
           reading->humidity_percent, reading->shape.swelling_percent, reading->shape.bow_mm,
           reading->coldest_celsius);
    for (int degrees = -15; degrees < reading->coldest_celsius; degrees += 2) putchar('#');
    putchar('\n');
  }
}

static void print_breach(const crate_Breach *breach, const char *const *leg_names) {
  printf("%s from ", breach_names[breach->kind]);
  print_time(breach->first_minute);
  printf(" to ");
  print_time(breach->last_minute);
  printf(", by up to %.3g, during:", breach->worst_excess);
  for (int64_t leg = breach->first_leg; leg <= breach->last_leg; leg++) printf(" %s", leg_names[leg]);
  putchar('\n');
}

static void print_advice(crate_Opening opening) {
  switch (opening.kind) {
    case crate_Opening_ready:
      printf("Rest the crate for ");
      print_time(opening.ready.rest_minutes);
      puts(" before opening it.");
      break;
    case crate_Opening_room_outside_limits:
      puts("Don't open the crate: the room is outside the lender's limits.");
      break;
    case crate_Opening_near_dew_point:
      puts("Don't open the crate yet: the panel is still near or below the dew point.");
      break;
    case crate_Opening_unsettled:
      puts("Don't open the crate yet: the panel hasn't reached the room's temperature.");
      break;
  }
}

// Returns the minutes in a number of hours, or 0 if the text isn't one that a leg could last.
static uint32_t parse_hours(const char *text) {
  char *end;
  double minutes = round(strtod(text, &end) * HOUR);
  return *end == '\0' && minutes >= 1 && minutes <= UINT32_MAX ? (uint32_t)minutes : 0;
}

int main(int argc, char **argv) {
  uint32_t apron_minutes = argc > 1 ? parse_hours(argv[1]) : 4 * HOUR;
  if (argc > 2 || apron_minutes == 0) {
    fputs("Usage: courier [HOURS_ON_THE_APRON]\n", stderr);
    return 2;
  }

  crate_Layer shell[] = {
    {.material = plywood, .thickness_mm = 12},
    {.material = foam, .thickness_mm = 100},
  };
  crate_Layer lining = {.material = plywood, .thickness_mm = 9};
  crate_Pack gel = {
    .dry_grams = 500, .buffering = 4, .conditioned_percent = 50, .half_time_minutes = 4 * HOUR,
  };
  crate_Case cases[] = {
    {.width_mm = 660, .height_mm = 860, .depth_mm = 160,
     .layers = {.data = shell, .size = COUNT(shell)},
     .seal = {.air_changes_per_day = 2, .liters_per_hour_per_hpa = 20}},
    {.width_mm = 600, .height_mm = 800, .depth_mm = 100,
     .layers = {.data = &lining, .size = 1},
     .seal = {.air_changes_per_day = 0.5, .liters_per_hour_per_hpa = 2},
     .packs = {.data = &gel, .size = 1}},
  };
  crate_Packing packing = {
    .cases = {.data = cases, .size = COUNT(cases)},
    .panel = {.width_mm = 500, .height_mm = 700, .thickness_mm = 10,
              .wood = oak, .swelling_ratio = 0.2, .paint_air_meters = 2},
  };

  crate_Climate packed_in = {.celsius = 20, .humidity_percent = 50, .pressure_hpa = 1010};
  const char *const leg_names[] = {"truck", "flight", "apron", "van", "gallery"};
  crate_Leg legs[] = {
    {.minutes = 4 * HOUR, .climate = {.celsius = 19, .humidity_percent = 40, .pressure_hpa = 1010}},
    {.minutes = 8 * HOUR, .climate = {.celsius = 15, .humidity_percent = 10, .pressure_hpa = 760}},
    {.minutes = apron_minutes, .wind_m_per_s = 6,
     .climate = {.celsius = -15, .humidity_percent = 75, .pressure_hpa = 1020}},
    {.minutes = 2 * HOUR, .climate = {.celsius = 18, .humidity_percent = 30, .pressure_hpa = 1020}},
    // The last leg is the rest, in the room where the crate will be opened.
    {.minutes = 36 * HOUR, .climate = {.celsius = 21, .humidity_percent = 50, .pressure_hpa = 1020}},
  };

  // With the try_ form, a value that's out of range stops the call and not the program.
  crate_Heap heap = {.limit = 256 << 20};
  crate_ForecastOrProblem result;
  crate_LegSlice journey = {.data = legs, .size = COUNT(legs)};
  if (crate_try_forecast(&heap, &packing, &packed_in, journey, &limits, &result) != crate_RETURNED) {
    fprintf(stderr, "The forecast stopped: %s\n", crate_stopped());
    return 1;
  }
  if (result.kind == crate_ForecastOrProblem_failed) {
    fprintf(stderr, "The journey was refused, with crate_Problem %d.\n", result.failed.kind);
    crate_free_heap(&heap);
    return 1;
  }

  print_chart(result.ok.readings, leg_names);
  putchar('\n');
  for (size_t at = 0; at < result.ok.breaches.size; at++) {
    print_breach(&result.ok.breaches.data[at], leg_names);
  }
  print_advice(result.ok.opening);
  crate_free_heap(&heap);  // This frees the forecast too.

  if (fflush(stdout) != 0 || ferror(stdout)) {
    perror("The report couldn't be written");
    return 1;
  }
}
