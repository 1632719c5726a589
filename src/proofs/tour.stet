// The lemmas behind the claims on a tour.

part of tour

// How the first legs are written out depends only on the openings at their own stops.
proof fn same_so_far(itinerary: [TourLeg], a: [StopAdvice], b: [StopAdvice], end: Int) {
  require 0 <= end <= itinerary.size, stops_before(itinerary, end) <= a.size <= b.size
  require every nth, advice in a { advice.opening == b[nth].opening }
  claim every index in 0..=end {
    identical(written_out(itinerary, a, index), written_out(itinerary, b, index))
  }

  if end > 0 { same_so_far(itinerary, a, b, end - 1) }
}
