// Tracks the gap between the highest and the lowest of a value's recent samples.

type Sample { minute: Size, value: F64 }

// Each queue keeps only the samples that may yet be its extreme, so its first is the extreme now.
// The lows are kept negated, which lets them share the code for the highs.
pub type Swing { window_minutes: Size, minute: Size, highs: Deque<Sample>, lows: Deque<Sample> }

pub fn Swing.new(window_minutes: Size, first: F64) -> Swing {
  var swing = Swing { window_minutes, minute: 0, highs: Deque(), lows: Deque() }
  swing.record(first)
  swing
}

// Adds the next minute's sample.
pub fn Swing.record(edit self, value: F64) {
  keep_highest(edit @highs, Sample { minute: @minute, value }, @window_minutes)
  keep_highest(edit @lows, Sample { minute: @minute, value: -value }, @window_minutes)
  @minute += 1
}

fn keep_highest(edit queue: Deque<Sample>, sample: Sample, window_minutes: Size) {
  while queue.last() is some(last) and last.value <= sample.value { _ = queue.pop_back() }
  queue.push_back(sample)
  if sample.minute - queue[0].minute > window_minutes { _ = queue.pop_front() }
}

// Returns the gap among the samples at both ends of the window and between them.
pub fn Swing.gap(self) -> F64 { @highs[0].value + @lows[0].value }
