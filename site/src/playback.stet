// The replay that's being watched, and where it has got to. The player's own day stays in `game`.
import ./clock { ticks_per_minute }
import ./frames { on_each_frame, take_ticks }
import ./game
import ./office { Office }
import ./replay { Replay }

pub var watched: Replay? = none
pub var is_example = false
pub var tick = 0

// How far the screen is between this tick and the next. A stopped replay is exactly on its tick.
pub var tick_fraction = 0.0
pub var is_playing = false

pub live last_tick = @watched?.last_tick() else 0
pub live is_at_end = @tick == @last_tick

pub fn watch(day: Office, as_example: Bool = false) {
  @watched = Replay(day)
  @is_example = as_example
  stop_at(0)
  game.show_replay()
}

pub fn stop_at(chosen: Int) {
  @tick = chosen.clamp(0, @last_tick)
  @tick_fraction = 0.0
  @is_playing = false
}

pub fn stop() { stop_at(@tick) }

pub fn step(minutes: Int) { stop_at(@tick + minutes * ticks_per_minute) }

pub fn play_or_stop() {
  if @is_playing or @is_at_end { stop() } else { @is_playing = true }
}

task run_replay {
  run while @is_playing and game.phase == :replay

  await on_each_frame(passed => {
    ticks = take_ticks(edit @tick_fraction, passed)
    @tick = min(@tick + ticks, @last_tick)
    if @is_at_end { stop() }
  })
}
