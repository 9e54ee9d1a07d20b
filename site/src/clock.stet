// The game's time. Everything happens on a tick, so the same presses always give the same day.

pub const ticks_per_second = 20

// An hour in the office takes six seconds to play.
pub const ticks_per_hour = 120
pub const ticks_per_minute = ticks_per_hour / 60

const opening_hour = 9

// The office opens at 9:00, which is tick 0, and closes at 17:00.
pub const closing_time = 8 * ticks_per_hour

// Returns the tick at which the office clock shows this time.
pub fn at(hour: Int, minute: Int = 0) -> Int {
  (hour - opening_hour) * ticks_per_hour + minute * ticks_per_hour / 60
}

// Returns what the office clock shows, such as "9:05".
pub fn time_of_day(tick: Int) -> Text {
  minutes = tick * 60 / ticks_per_hour
  "{opening_hour + minutes / 60}:{(minutes % 60).zero_pad(2)}"
}

// Returns a number of ticks in the player's seconds, such as "1.5 s". It rounds up, so that a time
// which is just over a limit never reads as if it were within it.
pub fn in_seconds(ticks: Int) -> Text {
  tenths = (ticks * 10).ceil_div(ticks_per_second)
  "{tenths / 10}.{tenths % 10} s"
}

expect time_of_day(0) == "9:00"
expect time_of_day(at(13, minute: 5)) == "13:05"
expect time_of_day(closing_time) == "17:00"
expect in_seconds(0) == "0.0 s"
expect in_seconds(120) == "6.0 s"
expect in_seconds(121) == "6.1 s"
