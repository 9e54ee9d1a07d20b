import test_tabs { open_tab, wait }
import ./helpers { clock_of, figures, hold_space, start_day, wait_for_tick, win_monday }

with test_tabs

test "R starts the day over, and the clock still runs at the same speed" {
  tab = start_day("Monday")
  wait_for_tick(tab, 51)
  hold_space(tab, 5s)
  expect figures(tab) == ["4", "5.0 s", "1"]
  tab.press("r")
  tab.click("Start the day over")
  expect figures(tab) == ["0", "0.0 s", "0"]
  wait(3s)
  expect clock_of(tab) == "9:30"
}

test "starting over as the day closes doesn't bring up the old day's report" {
  tab = start_day("Monday")
  tab.set_frame_rate(5)
  wait(48.5s)
  expect tab.is_visible("Still going")
  tab.press("r")
  wait(3s)
  expect tab.is_visible("Hold to pause") and not tab.is_visible("Still going")
}

test "R leaves the report alone, since the outline takes letters" {
  tab = start_day("Monday")
  win_monday(tab)
  tab.press("r")
  expect tab.is_visible("Silence, at last.") and tab.is_disabled("Start the day over")
}

test "muting is remembered" {
  tab = open_tab("/")
  tab.press("m")
  tab.reload()
  expect tab.attribute("Mute", "aria-pressed") == "true"
  tab.click("Mute")
  expect tab.attribute("Mute", "aria-pressed") == "false"
}

test "a day can be won with the sound on" {
  set_time_limit(120s)
  tab = start_day("Monday")
  tab.press("m")
  expect tab.attribute("Mute", "aria-pressed") == "false"
  win_monday(tab)
  expect tab.is_visible("Silence, at last.")
}
