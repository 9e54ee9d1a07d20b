// Keys and fingers that are still down when a day or a count-in begins.
import test_tabs { BrowserTab, wait }
import ./helpers { clock_of, figures, finish_day, start_day, wait_until }

with test_tabs

// Lets the office's clock reach 9:34, while a key repeats as a held one does.
fn repeat_until_9_34(tab: BrowserTab, key: Str) {
  for _ in 0..104 {
    tab.key_repeat(key)
    wait(33ms)
  }

  expect clock_of(tab) == "9:34"
}

test "starting over lets go of a key that's still down, until it's pressed afresh" {
  (key, by_click) = (each("space", "enter"), each(true, false))
  tab = start_day("Monday")
  wait_until(tab, "9:05")
  tab.key_down(key)
  expect tab.is_visible("Mail is paused")
  if by_click { tab.click("Start the day over") } else { tab.press("r") }
  repeat_until_9_34(tab, key)
  expect figures(tab) == ["3", "0.0 s", "0"]

  tab.key_up(key)
  wait_until(tab, "9:40")
  tab.key_down(key)
  wait_until(tab, "9:50")
  tab.key_up(key)
  expect figures(tab)[..2] == ["5", "1.0 s"]
}

test "a space bar that's down through the report doesn't pause the day that's played again" {
  tab = start_day("Monday")
  wait_until(tab, "10:00")
  tab.key_down("space")
  finish_day(tab)
  tab.key_repeat("space")
  tab.click("Play Monday again")
  repeat_until_9_34(tab, "space")
  expect figures(tab) == ["3", "0.0 s", "0"]
}
