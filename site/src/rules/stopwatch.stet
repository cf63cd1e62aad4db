// Measures real time from each frame or press to the next.

// A longer gap is a stall, and the player shouldn't lose a flask to one.
const longest_gap_ms = 250.0

pub type Stopwatch { latest_ms: F64? = none }

pub fn Stopwatch.new() -> Stopwatch { Stopwatch {} }

// The seconds since the latest moment that it was given. A press may be stamped earlier than a
// frame that was handled before it, and then no time has passed.
pub fn Stopwatch.seconds_until(edit self, now_ms: F64) -> F64 {
  latest_ms = @latest_ms else now_ms
  @latest_ms = max(now_ms, latest_ms)
  (now_ms - latest_ms).clamp(0.0, longest_gap_ms) / 1000.0
}
