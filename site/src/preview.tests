// The storm that shows beside a briefing. What its still picture may cover is in floor.tests.
import test_tabs { css, open_tab, wait }
import ./helpers { clock_of, figures, finish_day, open_still_picture, slider, wait_until }

with test_tabs

test "each day's preview gives the whole day's replies, at first and later, moving or still" {
  set_time_limit(120s)
  tab = if each(false, true) { open_still_picture() } else { open_tab("/") }
  expect tab.texts(css(".preview")) == ["Preview: 110 replies if nobody steps in"]
  tab.set_frame_rate(5)
  days = [("Monday", 110), ("Tuesday", 147), ("Wednesday", 218), ("Thursday", 263), ("Friday", 415)]
  for (day, replies) in days {
    tab.click(day)
    expect tab.texts(css(".preview")) == ["Preview: {replies} replies if nobody steps in"]
    wait(10s)
    expect tab.texts(css(".preview")) == ["Preview: {replies} replies if nobody steps in"]
  }
}

test "the preview begins again at 17:00, with no stamp or report, and saves nothing" {
  set_time_limit(120s)
  tab = open_tab("/")
  tab.set_frame_rate(20)
  expect clock_of(tab) == "10:25"

  // The clock starts at the first frame.
  wait(60ms)
  for (delay, time) in [(39s, "16:55"), (1s, "9:05"), (2s, "9:25")] {
    wait(delay)
    expect clock_of(tab) == time and tab.count(css(".stamp, .report")) == 0
  }

  expect tab.is_visible("Start Monday") and tab.stored_keys(:local).is_empty()
}

test "with reduced motion, the preview is a still picture, and only it leaves out mail in the air" {
  set_time_limit(120s)
  tab = open_still_picture()
  tab.set_frame_rate(20)
  for _ in 0..2 {
    expect clock_of(tab) == "10:25" and tab.count(css(".flight")) == 10
    wait(10s)
  }

  tab.click("Start Monday")
  wait_until(tab, "10:25")
  expect tab.count(css(".flight")) == 12
  finish_day(tab)
  tab.click("Watch the replay")
  tab.type(slider, "170")
  expect clock_of(tab) == "10:25" and tab.count(css(".flight")) == 12
}

test "the preview runs by itself, and a day still starts from nothing" {
  tab = open_tab("/")
  tab.set_frame_rate(5)
  wait(60s)
  expect tab.has_text(css(".preview"), "if nobody steps in")
  tab.click("Start Monday")
  expect figures(tab) == ["0", "0.0 s", "0"] and clock_of(tab) == "9:00"
}
