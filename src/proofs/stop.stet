// The lemma behind the claims on a stop's advice.

part of stop

// Until the warning, the rounded panel has the least margin, and so each slice is dry.
proof fn dry_until_warned(stop: Stop, advice: StopAdvice, mesh: Mesh, celsius: [F64]) {
  spec dew_point = published_dew_point(stop.climate)
  spec outside = Exposure { celsius: stop.climate.celsius }

  require stop.warns_truly(advice, mesh, celsius)
  require if advice.opening is :ready(_) { -274.0 <= dew_point <= 71.0 }

  claim stop.opens_dry_when_late(advice, mesh, celsius)

  if advice.opening is :ready(time) {
    prove every later in time.rest_minutes..advice.safe_for() {
      weather.is_panel_above(dew_point + 0.04, mesh, after_minutes(mesh, celsius, outside, later))
    } by {
      rested = after_minutes(mesh, celsius, outside, later)
      weather.slices_are_clear(dew_point, extremes_of(mesh, rested), mesh, rested)
    }
  }
}
