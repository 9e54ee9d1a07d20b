// Steps that the page tests share.
import test_tabs { BoundingBox, BrowserTab, css, open_blank_tab, open_tab, wait }
import ./clock { time_of_day }
import ./geometry { Point }

pub const hold_button = "Hold to pause the mail"
pub const slider = "Time of day"
pub const take_over_button = "Take over from here"

pub fn first_moment() -> Text { css(".moments li:first-child button") }

// Opens the page and plays a day's first tick. There's a frame for each tick, 20 to the second.
pub fn start_day(day: Str) -> BrowserTab {
  tab = open_tab("/")
  tab.set_frame_rate(20)

  // Sound needs Chromium, which is much slower than the simulated browser.
  tab.click("Mute")
  pick_and_start(tab, day)
  tab
}

// Plays a day's first tick, on a page that's already open.
pub fn pick_and_start(tab: BrowserTab, day: Str) {
  tab.click(day)
  tab.click("Start {day}")
  wait(60ms)
}

pub fn open_on_touch_screen() -> BrowserTab {
  tab = open_blank_tab()
  tab.add_touch_screen()
  tab.visit("/")
  tab
}

pub fn open_still_picture() -> BrowserTab {
  tab = open_blank_tab()
  tab.set_reduced_motion(true)
  tab.visit("/")
  tab
}

// Clicks as a real mouse does, on whatever is at that point of the target.
pub fn click_at(tab: BrowserTab, target: Str, x: F64, y: F64) {
  tab.point_at(target, x, y)
  tab.pointer_down()
  tab.pointer_up()
}

pub fn hold_space(tab: BrowserTab, time: Duration) {
  tab.key_down("space")
  wait(time)
  tab.key_up("space")
}

// Waits for the first tick on which the office's clock shows this time.
pub fn wait_until(tab: BrowserTab, time: Str) {
  // A minute takes 100 ms. Reading the clock is slow, so only the last one goes a tick at a time.
  wait(100ms * max(minutes_of(time) - minutes_of(clock_of(tab)) - 1, 0))
  while clock_of(tab) != time { wait(50ms) }
}

// The clock shows each minute for two ticks, and this can stop on either.
pub fn wait_for_tick(tab: BrowserTab, tick: Int) {
  wait_until(tab, time_of_day(tick))
  if tick % 2 == 1 { wait(50ms) }
}

fn minutes_of(time: Str) -> Int {
  parts = time.split(':').list().filter_map(part => part.to_int())
  60 * parts[0] + parts[1]
}

pub fn hold_between(tab: BrowserTab, from: Str, to: Str) {
  wait_until(tab, from)
  tab.key_down("space")
  wait_until(tab, to)
  tab.key_up("space")
}

// Bundles Monday's first four replies, and then the two from the latecomers. That's 4.5 s of
// pauses, and the day ends on tick 311.
pub fn win_monday(tab: BrowserTab) {
  hold_between(tab, "9:25", "9:55")
  hold_between(tab, "11:20", "11:35")
  wait(2s)
}

// Makes the same two bundles with 8 s of pauses, which is too much for the third star.
pub fn win_monday_heavily(tab: BrowserTab) {
  hold_between(tab, "9:25", "10:05")
  hold_between(tab, "10:55", "11:35")
  wait(2s)
}

pub fn win_thursday() -> BrowserTab {
  tab = start_day("Thursday")
  for (from, to) in [
    ("9:22", "9:50"), ("10:02", "10:30"), ("11:35", "11:43"), ("11:55", "12:23"),
    ("13:57", "14:04"), ("14:16", "14:44"),
  ] {
    hold_between(tab, from, to)
  }

  wait(5s)
  tab
}

// The replies, the time paused and the number that are late, as they show above the office.
pub fn figures(tab: BrowserTab) -> List<Text> { tab.texts(css(".figures dd")) }

pub fn clock_of(tab: BrowserTab) -> Text { tab.texts(css(".clock time"))[0] }

// Touches nothing until the report comes.
pub fn finish_day(tab: BrowserTab) {
  tab.set_frame_rate(5)
  wait(54s)
  tab.set_frame_rate(20)
}

pub fn hold_to_the_end(tab: BrowserTab, from: Str) {
  wait_until(tab, from)
  tab.key_down("space")
  finish_day(tab)
  tab.key_up("space")
}

// Lets go while Tom's pile is still red, and waits for the report.
pub fn lose_monday() -> BrowserTab {
  tab = start_day("Monday")
  hold_between(tab, "9:29", "9:40")
  finish_day(tab)
  tab
}

// The words on the floor and round it, and how many there are of each kind of shape.
pub fn what_shows(tab: BrowserTab) -> List<Text> {
  shapes = [
    ".paused", ".mark", ".typing", ".flight", ".provoking", ".timeline rect", ".done", ".late",
  ]
  tab.texts(css(".figures, .floor, .queue, .feed"))
    + shapes.map(shape => "{shape}: {tab.count(css(shape))}")
}

// From a report, this begins the count-in.
pub fn take_over_at(tab: BrowserTab, tick: Int) {
  tab.click("Watch the replay")
  tab.type(slider, "{tick}")
  tab.click(take_over_button)
}

// The author and time of the message that's chosen in a tree.
pub fn chosen(tab: BrowserTab) -> Text { tab.texts(css(".message :is(b, small)")).join(" ") }

// Where a face is in a tree, in the drawing's units.
pub fn place_of(tab: BrowserTab, face: Str) -> Point {
  transform = tab.attribute(face, "transform") else panic("no place")
  words = transform.replace("translate(", "").replace(")", "").words().list()
  [x, y] = words.filter_map(word => word.to_float()) else panic("not a place: {transform}")
  Point { x, y }
}

pub fn is_inside(inner: BoundingBox, outer: BoundingBox) -> Bool {
  outer.x <= inner.x
    and inner.x + inner.width <= outer.x + outer.width
    and outer.y <= inner.y
    and inner.y + inner.height <= outer.y + outer.height
}
