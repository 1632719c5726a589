// Forecasts a winter loan of an oak panel, and tells its courier how long to rest the crate.
// The argument, if there is one, is the hours that the crate is left on the apron. Given the word
// `tour` instead, it plans the whole loan, with a rest at every stop. The crate and the legs are in
// demo.h.
#include <inttypes.h>
#include <math.h>
#include <stdio.h>
#include <stdlib.h>
#include <string.h>

#include "crate.h"
#include "demo.h"

static const char *const breach_names[] = {
  [crate_BreachKind_too_cold] = "too cold",
  [crate_BreachKind_too_warm] = "too warm",
  [crate_BreachKind_too_dry] = "too dry",
  [crate_BreachKind_too_damp] = "too damp",
  [crate_BreachKind_temperature_swing] = "temperature swing",
  [crate_BreachKind_humidity_swing] = "humidity swing",
  [crate_BreachKind_swelling] = "swelling",
  [crate_BreachKind_bowing] = "bowing",
  [crate_BreachKind_condensation] = "condensation",
};

static void print_time(int64_t minutes) {
  printf("%" PRId64 ":%02" PRId64, minutes / HOUR, minutes % HOUR);
}

// Prints a row for every second hour, with a bar for the panel's temperature.
static void print_chart(crate_ReadingList readings, const char *const *leg_names) {
  puts("hour  leg      humidity %  swelling %  bow mm  panel C");
  for (size_t minute = 0; minute < readings.size; minute += 2 * HOUR) {
    const crate_Reading *reading = &readings.data[minute];
    printf("%4zu  %-8s %10.1f %11.4f %7.2f %8.1f  ", minute / HOUR, leg_names[reading->leg],
           reading->humidity_percent, reading->shape.swelling_percent, reading->shape.bow_mm,
           reading->coldest_celsius);
    for (int degrees = -15; degrees < reading->coldest_celsius; degrees += 2) putchar('#');
    putchar('\n');
  }
}

static void print_breach(const crate_Breach *breach, const char *const *leg_names) {
  printf("%s from ", breach_names[breach->kind]);
  print_time(breach->first_minute);
  printf(" to ");
  print_time(breach->last_minute);
  printf(", by up to %.3g, during:", breach->worst_excess);
  for (int64_t leg = breach->first_leg; leg <= breach->last_leg; leg++) printf(" %s", leg_names[leg]);
  putchar('\n');
}

static void print_advice(crate_Opening opening) {
  switch (opening.kind) {
    case crate_Opening_ready:
      printf("Rest the crate for ");
      print_time(opening.ready.rest_minutes);
      puts(" before opening it.");
      break;
    case crate_Opening_room_outside_limits:
      puts("Don't open the crate: the room is outside the lender's limits.");
      break;
    case crate_Opening_near_dew_point:
      puts("Don't open the crate yet: the panel is still near or below the dew point.");
      break;
    case crate_Opening_unsettled:
      puts("Don't open the crate yet: the panel hasn't reached the room's temperature.");
      break;
  }
}

static void print_stop(const crate_StopAdvice *stop, const char *const *leg_names) {
  printf("%s: arrives at ", leg_names[stop->leg]);
  print_time(stop->arrival_minute);
  switch (stop->opening.kind) {
    case crate_Opening_ready:
      printf(", rests for ");
      print_time(stop->opening.ready.rest_minutes);
      if (stop->cut_short_minutes > 0) {
        printf(", cut short by ");
        print_time(stop->cut_short_minutes);
      }
      printf(", opens at ");
      print_time(stop->opening.ready.minute);
      break;
    case crate_Opening_room_outside_limits:
      printf(", stays shut: the room is outside the lender's limits");
      break;
    case crate_Opening_near_dew_point:
      printf(", stays shut: after %s the panel would be near or below the dew point",
             stop->needs_longer_rest ? "its longest rest" : "a week");
      break;
    case crate_Opening_unsettled:
      printf(", stays shut: after a week the panel wouldn't have reached the room's temperature");
      break;
  }
  printf(stop->is_wet_at_opening ? ". Warning: the panel will be wet." : ".");
  if (stop->first_unsafe_minute.is_some) {
    printf(" Warning: unsafe to open from ");
    print_time(stop->first_unsafe_minute.value);
    printf(", when the panel would be near or below the dew point.");
  }
  putchar('\n');
}

// Prints a chart, the breaches and the rest for one journey. Returns false if there's no forecast.
static bool forecast(const crate_Packing *packing, uint32_t apron_minutes) {
  crate_Leg wait = apron;
  wait.minutes = apron_minutes;

  // The last leg is the rest, in the room where the crate will be opened.
  crate_Leg legs[] = {truck, flight, wait, van, {.minutes = 36 * HOUR, .climate = gallery}};
  const char *const leg_names[] = {"truck", "flight", "apron", "van", "gallery"};

  // With the try_ form, a value that's out of range stops the call and not the program.
  crate_Heap heap = {.limit = 256 << 20};
  crate_ForecastOrProblem result;
  crate_LegSlice journey = {.data = legs, .size = COUNT(legs)};
  if (crate_try_forecast(&heap, packing, &packed_in, journey, &limits, &result) != crate_RETURNED) {
    fprintf(stderr, "The forecast stopped: %s\n", crate_stopped());
    return false;
  }
  if (result.kind == crate_ForecastOrProblem_failed) {
    fprintf(stderr, "The journey was refused, with crate_Problem %d.\n", result.failed.kind);
    crate_free_heap(&heap);
    return false;
  }

  print_chart(result.ok.readings, leg_names);
  putchar('\n');
  for (size_t at = 0; at < result.ok.breaches.size; at++) {
    print_breach(&result.ok.breaches.data[at], leg_names);
  }
  print_advice(result.ok.opening);
  crate_free_heap(&heap);  // This frees the forecast too.
  return true;
}

// Prints the breaches and the stops of a whole loan. Returns false if there's no plan.
static bool plan_tour(const crate_Packing *packing) {
  crate_Climate customs = {.celsius = 18, .humidity_percent = 52, .pressure_hpa = 1020};
  crate_Climate summer = {.celsius = 40, .humidity_percent = 60, .pressure_hpa = 1013};
  crate_TourLeg legs[] = {
    {.kind = crate_TourLeg_ordinary, .ordinary = truck},
    {.kind = crate_TourLeg_ordinary, .ordinary = flight},
    {.kind = crate_TourLeg_ordinary, .ordinary = apron},
    {.kind = crate_TourLeg_stop, .stop = {.minutes = 30, .climate = customs}},
    {.kind = crate_TourLeg_ordinary, .ordinary = van},
    {.kind = crate_TourLeg_stop,
     .stop = {.minutes = 48 * HOUR, .climate = gallery, .least_rest_minutes = 24 * HOUR}},
    {.kind = crate_TourLeg_ordinary,
     .ordinary = {.minutes = 4 * HOUR, .climate = summer, .wind_m_per_s = 3}},
    {.kind = crate_TourLeg_stop, .stop = {.minutes = HOUR, .climate = packed_in}},
  };
  const char *const leg_names[] = {
    "truck", "flight", "apron", "customs", "van", "gallery", "summer-apron", "home",
  };

  crate_Heap heap = {.limit = 256 << 20};
  crate_TourPlanOrProblem result;
  crate_TourLegSlice tour = {.data = legs, .size = COUNT(legs)};
  if (crate_try_plan_tour(&heap, packing, &packed_in, tour, &limits, &result) != crate_RETURNED) {
    fprintf(stderr, "The plan stopped: %s\n", crate_stopped());
    return false;
  }
  if (result.kind == crate_TourPlanOrProblem_failed) {
    fprintf(stderr, "The tour was refused, with crate_Problem %d.\n", result.failed.kind);
    crate_free_heap(&heap);
    return false;
  }

  for (size_t at = 0; at < result.ok.breaches.size; at++) {
    print_breach(&result.ok.breaches.data[at], leg_names);
  }
  putchar('\n');
  for (size_t at = 0; at < result.ok.stops.size; at++) {
    print_stop(&result.ok.stops.data[at], leg_names);
  }
  crate_free_heap(&heap);
  return true;
}

// Returns the minutes in a number of hours, or 0 if the text isn't one that a leg could last.
static uint32_t parse_hours(const char *text) {
  char *end;
  double minutes = round(strtod(text, &end) * HOUR);
  return *end == '\0' && minutes >= 1 && minutes <= UINT32_MAX ? (uint32_t)minutes : 0;
}

int main(int argc, char **argv) {
  bool is_tour = argc > 1 && strcmp(argv[1], "tour") == 0;
  uint32_t apron_minutes = argc > 1 && !is_tour ? parse_hours(argv[1]) : apron.minutes;
  if (argc > 2 || apron_minutes == 0) {
    fputs("Usage: courier [HOURS_ON_THE_APRON | tour]\n", stderr);
    return 2;
  }

  bool is_done = is_tour ? plan_tour(&demo_packing) : forecast(&demo_packing, apron_minutes);
  if (!is_done) return 1;

  if (fflush(stdout) != 0 || ferror(stdout)) {
    perror("The report couldn't be written");
    return 1;
  }
  return 0;
}
