// Turns the browser's frames into ticks, for play and for a replay alike.
import ./clock { ticks_per_second }

const tick_ms = 1000.0 / F64(ticks_per_second)

// A hidden tab gets no frames, so a longer gap than this doesn't count in full.
const longest_frame_ms = 200.0

// Calls `advance` on every frame, with the time that has passed since the one before, in ticks.
pub fn on_each_frame(advance: fn(F64)) {
  var last_frame = await Window.next_frame()
  loop {
    now = await Window.next_frame()
    advance(min(now - last_frame, longest_frame_ms) / tick_ms)
    last_frame = now
  }
}

// Adds that time to `fraction`, and takes out and returns the whole ticks that it then has.
pub fn take_ticks(edit fraction: F64, passed: F64) -> Int {
  var ticks = 0
  fraction += passed
  while fraction >= 1.0 { (fraction, ticks) = (fraction - 1.0, ticks + 1) }
  ticks
}
