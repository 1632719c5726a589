// Prints the demo's line for each kind of stop that its own tour doesn't have.
#define main courier_main
#include "courier.c"
#undef main

int main(void) {
  const char *const leg_names[] = {"truck", "customs"};
  crate_Opening openings[] = {
    {.kind = crate_Opening_ready, .ready = {.minute = 1538, .rest_minutes = 203}},
    {.kind = crate_Opening_room_outside_limits},
    {.kind = crate_Opening_near_dew_point},
    {.kind = crate_Opening_unsettled},
  };
  for (size_t at = 0; at < COUNT(openings); at++) {
    crate_StopAdvice stop = {
      .leg = 1, .arrival_minute = 1335, .opening = openings[at], .is_wet_at_opening = at == 0,
    };
    print_stop(&stop, leg_names);
  }

  crate_StopAdvice with_longest_rest[] = {
    {.leg = 1, .arrival_minute = 960, .cut_short_minutes = 469,
     .opening = {.kind = crate_Opening_ready, .ready = {.minute = 1560, .rest_minutes = 600}}},
    {.leg = 1, .arrival_minute = 1335, .cut_short_minutes = 83, .is_wet_at_opening = true,
     .opening = {.kind = crate_Opening_ready, .ready = {.minute = 1455, .rest_minutes = 120}}},
    {.leg = 1, .arrival_minute = 960, .needs_longer_rest = true,
     .opening = {.kind = crate_Opening_near_dew_point}},
    {.leg = 1, .arrival_minute = 870, .cut_short_minutes = 1010,
     .first_unsafe_minute = {.is_some = true, .value = 912},
     .opening = {.kind = crate_Opening_ready, .ready = {.minute = 900, .rest_minutes = 30}}},
    {.leg = 1, .arrival_minute = 870, .cut_short_minutes = 1010, .is_wet_at_opening = true,
     .first_unsafe_minute = {.is_some = true, .value = 912},
     .opening = {.kind = crate_Opening_ready, .ready = {.minute = 900, .rest_minutes = 30}}},
  };
  for (size_t at = 0; at < COUNT(with_longest_rest); at++) {
    print_stop(&with_longest_rest[at], leg_names);
  }
}
