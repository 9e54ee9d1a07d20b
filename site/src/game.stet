// The page's state: which day it is, how that's going, and the clock that drives it.
import ./button { Button, Grip }
import ./clock
import ./cues
import ./frames { on_each_frame, take_ticks }
import ./office { Office }
import ./saved
import ./score { Score }
import ./sound
import ./week { Day }

const count_in_ticks = 3 * clock.ticks_per_second

// During the briefing, the office shows a preview of the storm. `closing` is a moment to take in
// the end of the day, and to let go of the button before the report comes.
pub type Phase = briefing | counting_in | playing | closing | report | replay

pub var day = saved.first_day_to_win()
pub var phase = Phase.briefing
pub var office = preview_of(saved.first_day_to_win())

// How far the screen is between this tick and the next, from 0 to 1.
pub var tick_fraction = 0.0

// With reduced motion, the preview is a picture that doesn't move.
pub var is_motion_reduced = false

var button = Button()

// The office as it was at the latest takeover, which is what makes a day practice.
pub var takeover: Office? = none
pub var ticks_to_count = 0

pub live is_practice = @takeover is not none
pub live is_in_play = @phase is :counting_in | :playing | :closing
pub live is_holding = @phase is :counting_in | :playing and @button.is_down()

fn preview_of(chosen: Day) -> Office {
  var preview = Office(chosen.plan())
  for _ in 0..clock.at(10, minute: 25) { preview.tick(false) }
  preview
}

pub fn choose(chosen: Day) {
  @day = chosen
  @office = preview_of(chosen)
  @takeover = none
  @phase = :briefing
}

pub fn start() {
  begin_at(Office(@day.plan()))
  @takeover = none
  @phase = :playing
  play_cues()
}

pub fn take_over(from: Office) {
  begin_at(from)
  @takeover = from
  @ticks_to_count = count_in_ticks
  @phase = :counting_in
}

pub fn start_over() {
  if @takeover is some(from) { take_over(from) } else { start() }
}

fn begin_at(from: Office) {
  @office = from
  @tick_fraction = 0.0
  @button = Button()

  // On a small screen, the player may have scrolled down to read.
  Window.scroll_to("top")
}

pub fn show_replay() {
  @phase = :replay
  Window.scroll_to("top")
}

pub fn show_report() { @phase = :report }

pub fn press(grip: Grip) { @button.press(grip) }
pub fn release(grip: Grip) { @button.release(grip) }

// A key that was down before the day or the count-in began goes on repeating, and mustn't take the
// button that way.
pub fn grip_with_key(event: KeyEvent) {
  if not event.repeat { press(:key(event.key)) }
}

// A key that's let go in another window is never reported.
task release_on_blur {
  loop {
    await Window.wait_for(["blur"])
    @button = Button()
  }
}

task heed_reduced_motion {
  run while @phase == :briefing

  @is_motion_reduced = Window.matches_media("(prefers-reduced-motion: reduce)")
}

task run_office {
  run while @phase is :counting_in | :playing or (@phase == :briefing and not @is_motion_reduced)

  // A day gets none of the time that has passed since the preview's last frame.
  restart on @phase == :briefing

  await on_each_frame(passed => {
    for _ in 0..take_ticks(edit @tick_fraction, passed) { tick() }
  })
}

fn tick() {
  // The day moves on just as the count ends, so that the button can't change in between.
  if @phase == :counting_in { count_down() }
  if @phase == :briefing {
    preview_tick()
  } else if @phase == :playing {
    play_tick(edit @office, edit @button)
    play_cues()
    if not @office.is_over() { return }
    @phase = :closing
    if not @is_practice { keep_stars() }
  }
}

fn count_down() {
  @ticks_to_count -= 1
  if @ticks_to_count > 0 { return }
  @button.forget_letting_go()
  @phase = :playing
}

fn keep_stars() {
  proved require @phase == :closing and @takeover is none

  saved.keep_best(@day, Score(@office).stars(@day))
}

fn play_cues() {
  proved require @phase == :playing

  for cue in cues.cues_of(@office) { sound.play(cue) }
}

fn preview_tick() {
  proved require @phase == :briefing

  @office.tick(false)
  if @office.is_over() { @office = Office(@day.plan()) }
}

// The claims in app.stet leave no other way to move on a day that's being played.
fn play_tick(edit played: Office, edit pause_button: Button) {
  claim if not (old played).is_over() {
    played.pause_log == old played.pause_log + [(old pause_button).is_held_throughout()]
  }

  // This is the step that a replay is made of.
  claim identical(played, (old played).after_tick((old pause_button).is_held_throughout()))

  played.tick(pause_button.pauses_next_tick())
}

task close_the_day {
  run while @phase == :closing

  await sleep(1.8s)
  @phase = :report
}
