// What the claims on a stop's advice mean. None of this runs, and it's kept apart from the code
// that it checks.

part of stop

// Returns the panel's extremes if the crate came with these temperatures, and was left shut.
pub spec fn Stop.panel_after(self, minutes: Int, mesh: Mesh, celsius: [F64]) -> Extremes {
  extremes_of(mesh, after_minutes(mesh, celsius, Exposure { celsius: @climate.celsius }, minutes))
}

// Says that this is the fewest minutes, no fewer than the least, from which opening stays
// acceptable until 10,080 minutes after arrival.
spec fn Stop.needs(self, rest: Int, mesh: Mesh, celsius: [F64], limits: Limits) -> Bool {
  @least_rest_minutes <= rest <= 10_080
    and (every later in rest..=10_080 {
      is_acceptable(@panel_after(later, mesh, celsius), @climate, limits)
    })
    and (rest == @least_rest_minutes
      or not is_acceptable(@panel_after(rest - 1, mesh, celsius), @climate, limits))
}

// Says that the panel is more than 0.05 °C above the room's dew point.
pub spec fn Stop.has_least_margin(self, panel: Extremes) -> Bool {
  panel.coldest_celsius > published_dew_point(@climate) + 0.05
}

// Says that the rest is the one that the crate needs, less the minutes that it's said to be cut
// short by, and that it's only cut to the longest rest. Or else the longest rest would open it too
// near the dew point, or no rest would do, for the given reason.
pub spec fn Stop.is_best(
  self,
  advice: StopAdvice,
  mesh: Mesh,
  celsius: [F64],
  limits: Limits,
) -> Bool {
  opaque

  (longest, cut) = (@longest_rest_minutes, advice.cut_short_minutes)
  after_week = @panel_after(10_080, mesh, celsius)
  if advice.opening is :ready(time) {
    rest = time.rest_minutes
    @needs(rest + cut, mesh, celsius, limits)
      and time.minute == advice.arrival_minute + rest
      and (longest == 0 or rest <= longest)
      and (cut == 0 or 0 < longest == rest)
      and @has_least_margin(@panel_after(rest, mesh, celsius))
      and not advice.needs_longer_rest
  } else if advice.needs_longer_rest {
    advice.opening is :near_dew_point
      and is_acceptable(after_week, @climate, limits)
      and longest > 0
      and not @has_least_margin(@panel_after(longest, mesh, celsius))
      and cut == 0
  } else {
    has_true_reason(advice.opening, after_week, @climate, limits) and cut == 0
  }
}

// Returns how long after arrival the advice first says that it's unsafe to open, or else a minute
// more than the week.
spec fn StopAdvice.safe_for(self) -> Int {
  minute = @first_unsafe_minute else return 10_081
  minute - @arrival_minute
}

// Says that the unsafe minute is the first of the week, after the opening minute, at which the shut
// panel lacks the least margin, and that only a cut rest has one.
pub spec fn Stop.warns_truly(self, advice: StopAdvice, mesh: Mesh, celsius: [F64]) -> Bool {
  opaque

  :ready(time) = advice.opening else return advice.first_unsafe_minute is none
  (every later in time.rest_minutes..advice.safe_for() {
    @has_least_margin(@panel_after(later, mesh, celsius))
  })
    and if advice.first_unsafe_minute is not none {
      advice.cut_short_minutes > 0
        and time.rest_minutes < advice.safe_for() <= 10_080
        and not @has_least_margin(@panel_after(advice.safe_for(), mesh, celsius))
    }
}

// Says that whether the crate is opened on time or late, in the week and before any warning, each
// slice of the panel is above the room's dew point, even if that's 0.04 °C above the formula's.
pub spec fn Stop.opens_dry_when_late(self, advice: StopAdvice, mesh: Mesh, celsius: [F64]) -> Bool {
  opaque

  :ready(time) = advice.opening else return true
  every later in time.rest_minutes..advice.safe_for() {
    left_shut = after_minutes(mesh, celsius, Exposure { celsius: @climate.celsius }, later)
    weather.is_panel_above(published_dew_point(@climate) + 0.04, mesh, left_shut)
  }
}

// Returns a stop as the shipper would write it out for `forecast`.
pub spec fn Stop.written_out(self, advice: Opening) -> [Leg] {
  claim 1 <= result.size <= 2

  if advice is :ready(time) {
    opened = Leg { minutes: @minutes, climate: @climate, wind_m_per_s: 0.0, is_open: true }
    if 1 <= time.rest_minutes <= 10_080 {
      [Leg { ..opened, minutes: u32(time.rest_minutes), is_open: false }, opened]
    } else {
      [opened]
    }
  } else {
    [Leg { minutes: @minutes, climate: @climate, wind_m_per_s: 0.0, is_open: false }]
  }
}
