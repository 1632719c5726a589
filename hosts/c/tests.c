// Tests the library as a C program sees it.
#include <math.h>
#include <stdio.h>
#include <stdlib.h>
#include <string.h>
#include <time.h>

#include "crate.h"
#include "demo.h"

#define EXPECT(condition)                                     \
  do {                                                        \
    if (!(condition)) {                                       \
      printf("%s:%d: %s\n", __FILE__, __LINE__, #condition);  \
      exit(1);                                                \
    }                                                         \
  } while (0)

enum { DAY = 24 * HOUR };

// The forecasts have a crate, climates and limits of their own. The tours use the demo's.
static const crate_Climate indoors = {.celsius = 20, .humidity_percent = 50, .pressure_hpa = 1013};
static const crate_Climate outdoors = {
  .celsius = -10, .humidity_percent = 80, .pressure_hpa = 1000,
};
static const crate_Climate hold = {.celsius = 12, .humidity_percent = 15, .pressure_hpa = 760};

static const crate_Material wood = {
  .density = 600, .conductivity = 0.15, .specific_heat = 1600,
  .vapor_resistance = 60, .buffering = 1.8, .humidity_drift = 0.35,
};

static const crate_Limits sample_limits = {
  .min_celsius = 16, .max_celsius = 24,
  .min_humidity_percent = 0, .max_humidity_percent = 100,
  .max_hourly_swing_degrees = INFINITY, .max_daily_swing_percent = INFINITY,
  .max_swelling_percent = INFINITY, .max_bow_mm = INFINITY,
  .dew_margin_degrees = 3, .max_opening_gap_degrees = 2,
};

// Forecasts a journey for a panel of the given width, in a leaky crate that's 600 mm wide inside.
static crate_TryStatus travel(crate_Heap *heap, double panel_width_mm, const crate_Leg *legs,
                              size_t leg_count, crate_ForecastOrProblem *result) {
  crate_Layer layers[] = {
    {.material = wood, .thickness_mm = 12},
    {.material = FOAM, .thickness_mm = 100},
  };
  crate_Case crate = {
    .width_mm = 600, .height_mm = 800, .depth_mm = 100,
    .layers = {.data = layers, .size = 2},
    .seal = {.air_changes_per_day = 1, .liters_per_hour_per_hpa = 5},
    .packs = {.data = &gel, .size = 1},
  };
  crate_Packing packing = {
    .cases = {.data = &crate, .size = 1},
    .panel = {
      .width_mm = panel_width_mm, .height_mm = 700, .thickness_mm = 10,
      .wood = wood, .swelling_ratio = 0.2, .paint_air_meters = 2,
    },
  };
  crate_LegSlice journey = {.data = legs, .size = leg_count};
  return crate_try_forecast(heap, &packing, &indoors, journey, &sample_limits, result);
}

static void expect_water_balances(crate_ReadingList readings) {
  for (size_t minute = 0; minute < readings.size; minute++) {
    crate_Water water = readings.data[minute].water;
    EXPECT(water.total == readings.data[0].water.total + water.through_leaks + water.through_opening);
  }
}

static void test_dew_point(void) { EXPECT(fabs(crate_dew_point(&indoors) - 9.3) < 0.05); }

static void test_cold_apron(void) {
  crate_Leg legs[] = {
    {.minutes = HOUR, .climate = indoors},
    {.minutes = 6 * HOUR, .climate = outdoors},
    {.minutes = 2 * DAY, .climate = indoors},
  };
  crate_Heap heap = {0};
  crate_ForecastOrProblem result;
  EXPECT(travel(&heap, 500, legs, 3, &result) == crate_RETURNED);
  EXPECT(result.kind == crate_ForecastOrProblem_ok);

  crate_Forecast forecast = result.ok;
  EXPECT(forecast.readings.size == 7 * HOUR + 2 * DAY + 1);
  expect_water_balances(forecast.readings);

  crate_Breach chill = forecast.breaches.data[0];
  EXPECT(chill.kind == crate_BreachKind_too_cold && chill.first_leg == 1 && chill.last_leg == 2);

  EXPECT(forecast.opening.kind == crate_Opening_ready);
  crate_OpeningTime time = forecast.opening.ready;
  EXPECT(time.minute == 7 * HOUR + time.rest_minutes);
  EXPECT(forecast.readings.data[time.minute - 1].coldest_celsius < 18);
  EXPECT(forecast.readings.data[time.minute].coldest_celsius >= 18);
  crate_free_heap(&heap);
}

static void test_wet_panel(void) {
  crate_Leg legs[] = {
    {.minutes = DAY, .climate = outdoors},
    {.minutes = 10, .climate = indoors, .is_open = true},
    {.minutes = 2 * DAY, .climate = indoors},
  };
  crate_Heap heap = {0};
  crate_ForecastOrProblem result;
  EXPECT(travel(&heap, 500, legs, 3, &result) == crate_RETURNED);
  EXPECT(result.kind == crate_ForecastOrProblem_ok);

  crate_Breach wetting = {0};
  for (size_t at = 0; at < result.ok.breaches.size; at++) {
    crate_Breach breach = result.ok.breaches.data[at];
    if (breach.kind == crate_BreachKind_condensation) wetting = breach;
  }
  EXPECT(wetting.first_leg == 1 && wetting.last_leg == 2);
  for (int64_t minute = 0; minute < (int64_t)result.ok.readings.size; minute++) {
    crate_Water water = result.ok.readings.data[minute].water;
    int is_in_breach = wetting.first_minute <= minute && minute <= wetting.last_minute;
    EXPECT((water.condensed_on_panel > 0) == is_in_breach);
  }
  crate_free_heap(&heap);
}

static void test_zeroed_advice_is_not_ready(void) {
  crate_Opening zeroed = {0};
  EXPECT(zeroed.kind != crate_Opening_ready);
}

static void test_problems(void) {
  crate_Leg rest = {.minutes = HOUR, .climate = indoors};
  crate_Heap heap = {0};
  crate_ForecastOrProblem result;
  EXPECT(travel(&heap, 500, NULL, 0, &result) == crate_RETURNED);
  EXPECT(result.kind == crate_ForecastOrProblem_failed);
  EXPECT(result.failed.kind == crate_Problem_no_legs);

  EXPECT(travel(&heap, 601, &rest, 1, &result) == crate_RETURNED);
  EXPECT(result.kind == crate_ForecastOrProblem_failed);
  EXPECT(result.failed.kind == crate_Problem_overfull && result.failed.overfull == 0);
  crate_free_heap(&heap);
}

static void expect_stopped_forecast(double panel_width_mm, crate_Leg leg, const char *reason) {
  crate_Heap heap = {.limit = 64 << 20};
  crate_ForecastOrProblem result;
  EXPECT(travel(&heap, panel_width_mm, &leg, 1, &result) != crate_RETURNED);
  EXPECT(strstr(crate_stopped(), reason));
  crate_free_heap(&heap);
}

static void test_bad_values_stop_a_forecast(void) {
  crate_Climate in_kelvins = {.celsius = 293, .humidity_percent = 50, .pressure_hpa = 1013};
  expect_stopped_forecast(NAN, (crate_Leg){.minutes = 1, .climate = indoors}, "valid Length");
  expect_stopped_forecast(500, (crate_Leg){.minutes = 0, .climate = indoors}, "valid Minutes");
  expect_stopped_forecast(500, (crate_Leg){.minutes = 1, .climate = in_kelvins}, "valid Celsius");
  expect_stopped_forecast(500, (crate_Leg){.minutes = UINT32_MAX, .climate = indoors}, "Memory");
}

static crate_TryStatus wait_on_apron(crate_Heap *heap, uint32_t minutes,
                                     crate_ForecastOrProblem *result) {
  crate_Leg legs[] = {truck, flight, apron, van, {.minutes = 36 * HOUR, .climate = gallery}};
  legs[2].minutes = minutes;
  crate_LegSlice journey = {.data = legs, .size = COUNT(legs)};
  return crate_try_forecast(heap, &demo_packing, &packed_in, journey, &limits, result);
}

static void test_a_stopped_call_loses_only_its_own_heap(void) {
  crate_Heap first = {0}, second = {0}, third = {0};
  crate_ForecastOrProblem before, lost, after;
  EXPECT(wait_on_apron(&first, 4 * HOUR, &before) == crate_RETURNED);
  EXPECT(wait_on_apron(&second, 0, &lost) != crate_RETURNED);
  EXPECT(strstr(crate_stopped(), "valid Minutes"));
  EXPECT(wait_on_apron(&second, 4 * HOUR, &lost) == crate_HEAP_LOST);
  EXPECT(wait_on_apron(&third, 4 * HOUR, &after) == crate_RETURNED);

  EXPECT(before.kind == crate_ForecastOrProblem_ok && after.kind == crate_ForecastOrProblem_ok);
  crate_ReadingList kept = before.ok.readings, fresh = after.ok.readings;
  EXPECT(kept.size == 54 * HOUR + 1 && fresh.size == kept.size && fresh.data != kept.data);
  EXPECT(memcmp(kept.data, fresh.data, kept.size * sizeof *kept.data) == 0);
  crate_free_heap(&first);
  crate_free_heap(&second);
  crate_free_heap(&third);
}

// Sets each number in turn to NaN, and to a value past each end of its range.
static void test_every_number_is_checked(void) {
  crate_Layer layer = {.material = wood, .thickness_mm = 12};
  crate_Pack pack = gel;
  crate_Case box = {
    .width_mm = 600, .height_mm = 800, .depth_mm = 100,
    .layers = {.data = &layer, .size = 1}, .packs = {.data = &pack, .size = 1},
  };
  crate_Packing packing = {
    .cases = {.data = &box, .size = 1},
    .panel = {.width_mm = 500, .height_mm = 700, .thickness_mm = 10, .wood = wood},
  };
  crate_Climate store = indoors;
  crate_Leg leg = {.minutes = 1, .climate = indoors};
  crate_LegSlice journey = {.data = &leg, .size = 1};
  crate_Limits lender = sample_limits;
  lender.min_humidity_percent = 45;
  lender.max_humidity_percent = 55;

  crate_Material *material = &layer.material;
  crate_Panel *panel = &packing.panel;
  struct { double *number, too_low, too_high; } inputs[] = {
    {&material->density, 0, 25001}, {&material->conductivity, 0, 501},
    {&material->specific_heat, 99, 10001}, {&material->vapor_resistance, 0, 2e9},
    {&material->buffering, -1, 31}, {&material->humidity_drift, -1, 2},
    {&layer.thickness_mm, 0, 1001},
    {&pack.dry_grams, 0, 2e6}, {&pack.buffering, -1, 31},
    {&pack.conditioned_percent, -1, 101}, {&pack.half_time_minutes, 0, 2e6},
    {&box.width_mm, 9, 20001}, {&box.height_mm, 9, 20001}, {&box.depth_mm, 9, 20001},
    {&box.seal.air_changes_per_day, -1, 2e6}, {&box.seal.liters_per_hour_per_hpa, -1, 2e6},
    {&panel->width_mm, 9, 20001}, {&panel->height_mm, 9, 20001}, {&panel->thickness_mm, 0, 1001},
    {&panel->wood.density, 0, 25001}, {&panel->swelling_ratio, -1, 2},
    {&panel->paint_air_meters, -1, 2e6}, {&panel->backing_air_meters, -1, 2e6},
    {&store.celsius, -71, 71}, {&store.humidity_percent, -1, 101},
    {&store.pressure_hpa, 99, 1201},
    {&leg.climate.humidity_percent, -1, 101}, {&leg.wind_m_per_s, -1, 101},
    // A minimum can't be above its maximum.
    {&lender.min_celsius, -71, 25}, {&lender.max_celsius, 15, 71},
    {&lender.min_humidity_percent, -1, 56}, {&lender.max_humidity_percent, 44, 101},
    // These have no upper end.
    {&lender.max_hourly_swing_degrees, -1, NAN}, {&lender.max_daily_swing_percent, -1, NAN},
    {&lender.max_swelling_percent, -1, NAN}, {&lender.max_bow_mm, -1, NAN},
    {&lender.dew_margin_degrees, -1, NAN}, {&lender.max_opening_gap_degrees, -1, NAN},
  };

  for (size_t at = 0; at < sizeof inputs / sizeof inputs[0]; at++) {
    // The valid value comes last, which puts it back.
    double values[] = {NAN, inputs[at].too_low, inputs[at].too_high, *inputs[at].number};
    for (int tried = 0; tried < 4; tried++) {
      *inputs[at].number = values[tried];
      crate_Heap heap = {0};
      crate_ForecastOrProblem result;
      if (crate_try_forecast(&heap, &packing, &store, journey, &lender, &result) == crate_RETURNED) {
        EXPECT(tried == 3 && result.kind == crate_ForecastOrProblem_ok);
      } else {
        EXPECT(tried < 3 && strstr(crate_stopped(), "valid"));
      }
      crate_free_heap(&heap);
    }
  }
}

// This is far longer than any real journey: a flight, an apron and an inspection every day.
static void test_a_year_in_one_forecast(void) {
  enum { DAYS = 365, LEGS_PER_DAY = 4 };
  static crate_Leg legs[DAYS][LEGS_PER_DAY];
  for (int day = 0; day < DAYS; day++) {
    legs[day][0] = (crate_Leg){.minutes = 4 * HOUR, .climate = hold};
    legs[day][1] = (crate_Leg){.minutes = 2 * HOUR, .climate = outdoors, .wind_m_per_s = 8};
    legs[day][2] = (crate_Leg){.minutes = 10, .climate = indoors, .is_open = true};
    legs[day][3] = (crate_Leg){.minutes = 18 * HOUR - 10, .climate = indoors};
  }

  crate_Heap heap = {.limit = 100 << 20};
  crate_ForecastOrProblem result;
  EXPECT(travel(&heap, 500, legs[0], DAYS * LEGS_PER_DAY, &result) == crate_RETURNED);
  EXPECT(result.kind == crate_ForecastOrProblem_ok && result.ok.readings.size == DAYS * DAY + 1);
  expect_water_balances(result.ok.readings);

  int chills = 0;
  for (size_t at = 0; at < result.ok.breaches.size; at++) {
    chills += result.ok.breaches.data[at].kind == crate_BreachKind_too_cold;
  }
  EXPECT(chills == DAYS);
  crate_free_heap(&heap);
}

// Plans a tour for the demo's crate, with the demo's limits.
static crate_TryStatus plan(crate_Heap *heap, const crate_TourLeg *legs, size_t leg_count,
                            crate_TourPlanOrProblem *result) {
  crate_TourLegSlice itinerary = {.data = legs, .size = leg_count};
  return crate_try_plan_tour(heap, &demo_packing, &packed_in, itinerary, &limits, result);
}

static crate_TourLeg ordinary(crate_Leg leg) {
  return (crate_TourLeg){.kind = crate_TourLeg_ordinary, .ordinary = leg};
}

static crate_Leg lasting(uint32_t minutes, crate_Leg leg) {
  leg.minutes = minutes;
  return leg;
}

static crate_TourLeg stop(uint32_t minutes, crate_Climate climate, uint32_t least_rest) {
  crate_Stop room = {.minutes = minutes, .climate = climate, .least_rest_minutes = least_rest};
  return (crate_TourLeg){.kind = crate_TourLeg_stop, .stop = room};
}

static crate_TourLeg with_longest_rest(crate_TourLeg leg, uint32_t minutes) {
  leg.stop.longest_rest_minutes = minutes;
  return leg;
}

static crate_Climate air(double celsius, double percent, double hpa) {
  return (crate_Climate){.celsius = celsius, .humidity_percent = percent, .pressure_hpa = hpa};
}

static void expect_stopped_tour(crate_TourLeg leg, const char *reason) {
  crate_TourLeg legs[] = {leg, stop(HOUR, gallery, 0)};
  crate_Heap heap = {.limit = 64 << 20};
  crate_TourPlanOrProblem result;
  EXPECT(plan(&heap, legs, 2, &result) != crate_RETURNED);
  EXPECT(strstr(crate_stopped(), reason));
  crate_free_heap(&heap);
}

static void test_bad_values_stop_a_tour(void) {
  crate_Leg negative_wind = {.minutes = HOUR, .climate = gallery, .wind_m_per_s = -1};
  expect_stopped_tour(stop(0, gallery, 0), "valid Minutes");
  expect_stopped_tour(stop(HOUR, gallery, 10081), "valid LeastRest");
  expect_stopped_tour(stop(HOUR, gallery, (uint32_t)-1), "valid LeastRest");
  expect_stopped_tour(with_longest_rest(stop(HOUR, gallery, 0), 10081), "valid LongestRest");
  expect_stopped_tour(with_longest_rest(stop(HOUR, gallery, 0), (uint32_t)-1), "valid LongestRest");
  expect_stopped_tour(with_longest_rest(stop(HOUR, gallery, 721), 720), "valid Stop");
  expect_stopped_tour(stop(HOUR, air(NAN, 50, 1013), 0), "valid Celsius");
  expect_stopped_tour(stop(HOUR, air(20, 101, 1013), 0), "valid Percent");
  expect_stopped_tour(stop(HOUR, air(20, 50, 99), 0), "valid Hectopascals");
  expect_stopped_tour(ordinary(negative_wind), "valid WindSpeed");
  expect_stopped_tour((crate_TourLeg){0}, "valid");

  // These have to stop at once, as a forecast does, and not after an hour of planning.
  expect_stopped_tour(stop(UINT32_MAX, gallery, 0), "Memory");
  expect_stopped_tour(ordinary(lasting(UINT32_MAX, truck)), "Memory");
}

// Returns the advice for an hour in the demo's gallery, after the demo's journey.
static crate_StopAdvice advice_in_gallery(uint32_t least_rest, uint32_t longest_rest) {
  crate_TourLeg legs[] = {
    ordinary(truck),
    ordinary(flight),
    ordinary(apron),
    ordinary(van),
    with_longest_rest(stop(HOUR, gallery, least_rest), longest_rest),
  };
  crate_Heap heap = {0};
  crate_TourPlanOrProblem result;
  EXPECT(plan(&heap, legs, 5, &result) == crate_RETURNED);
  EXPECT(result.kind == crate_TourPlanOrProblem_ok && result.ok.stops.size == 1);
  crate_StopAdvice advice = result.ok.stops.data[0];
  crate_free_heap(&heap);
  return advice;
}

static void test_longest_rest(void) {
  crate_StopAdvice uncut = advice_in_gallery(DAY, 0);
  EXPECT(uncut.opening.kind == crate_Opening_ready && uncut.opening.ready.minute == 2520);
  EXPECT(uncut.cut_short_minutes == 0 && !uncut.needs_longer_rest);

  crate_StopAdvice cut = advice_in_gallery(720, 720);
  EXPECT(cut.opening.kind == crate_Opening_ready && cut.opening.ready.minute == 1800);
  EXPECT(cut.cut_short_minutes == 345 && !cut.needs_longer_rest);

  crate_StopAdvice too_cold = advice_in_gallery(0, HOUR);
  EXPECT(too_cold.opening.kind == crate_Opening_near_dew_point);
  EXPECT(too_cold.cut_short_minutes == 0 && too_cold.needs_longer_rest);
}

static void test_first_unsafe_minute(void) {
  EXPECT(!advice_in_gallery(DAY, 0).first_unsafe_minute.is_some);

  crate_TourLeg legs[] = {
    ordinary(truck),
    ordinary(flight),
    ordinary(lasting(150, apron)),
    with_longest_rest(stop(HOUR, gallery, 0), 30),
  };
  crate_Heap heap = {0};
  crate_TourPlanOrProblem result;
  EXPECT(plan(&heap, legs, 4, &result) == crate_RETURNED);
  EXPECT(result.kind == crate_TourPlanOrProblem_ok && result.ok.stops.size == 1);
  crate_StopAdvice advice = result.ok.stops.data[0];
  EXPECT(advice.opening.ready.minute == 900 && advice.cut_short_minutes == 1010);
  EXPECT(advice.first_unsafe_minute.is_some && advice.first_unsafe_minute.value == 912);
  crate_free_heap(&heap);
}

static void test_a_year_with_24_stops(void) {
  enum { VENUES = 24, LEGS_PER_VENUE = 5 };
  crate_TourLeg legs[VENUES * LEGS_PER_VENUE], *next = legs;
  for (int venue = 0; venue < VENUES; venue++) {
    *next++ = ordinary(truck);
    *next++ = ordinary(flight);
    *next++ = ordinary(apron);
    *next++ = ordinary(van);
    *next++ = stop(20000, gallery, DAY);
  }

  crate_Heap heap = {.limit = 100 << 20};
  crate_TourPlanOrProblem result;
  clock_t start = clock();
  EXPECT(plan(&heap, legs, VENUES * LEGS_PER_VENUE, &result) == crate_RETURNED);
  EXPECT(clock() - start < 10 * CLOCKS_PER_SEC);
  EXPECT(result.kind == crate_TourPlanOrProblem_ok && result.ok.readings.size == 540480 + 1);
  expect_water_balances(result.ok.readings);

  EXPECT(result.ok.stops.size == VENUES);
  for (int venue = 0; venue < VENUES; venue++) {
    crate_StopAdvice advice = result.ok.stops.data[venue];
    EXPECT(advice.opening.kind == crate_Opening_ready && advice.opening.ready.rest_minutes == DAY);
    EXPECT(!advice.is_wet_at_opening);
  }
  crate_StopAdvice last = result.ok.stops.data[VENUES - 1];
  EXPECT(last.leg == 119 && last.opening.ready.minute == 520480);
  crate_free_heap(&heap);
}

int main(void) {
  test_dew_point();
  test_cold_apron();
  test_wet_panel();
  test_zeroed_advice_is_not_ready();
  test_problems();
  test_bad_values_stop_a_forecast();
  test_a_stopped_call_loses_only_its_own_heap();
  test_every_number_is_checked();
  test_a_year_in_one_forecast();
  test_bad_values_stop_a_tour();
  test_longest_rest();
  test_first_unsafe_minute();
  test_a_year_with_24_stops();
  puts("The C tests passed.");
}
