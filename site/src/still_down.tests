// Keys and fingers that are still down when a day or a count-in begins.
import test_tabs { BrowserTab, css, open_tab, wait }
import ./helpers {
  clock_of, figures, finish_day, hold_button, start_day, take_over_at, take_over_button, wait_until,
  win_monday,
}

with test_tabs

// Lets the office's clock reach 9:34, while a key repeats as a held one does.
fn repeat_until_9_34(tab: BrowserTab, key: Str) {
  for _ in 0..104 {
    tab.key_repeat(key)
    wait(33ms)
  }

  expect clock_of(tab) == "9:34"
}

test "starting over lets go of a key that's still down, until it's pressed afresh" {
  (key, by_click) = (each("space", "enter"), each(true, false))
  tab = start_day("Monday")
  wait_until(tab, "9:05")
  tab.key_down(key)
  expect tab.is_visible("Mail is paused")
  if by_click { tab.click("Start the day over") } else { tab.press("r") }
  repeat_until_9_34(tab, key)
  expect figures(tab) == ["3", "0.0 s", "0"]

  tab.key_up(key)
  wait_until(tab, "9:40")
  tab.key_down(key)
  wait_until(tab, "9:50")
  tab.key_up(key)
  expect figures(tab)[..2] == ["5", "1.0 s"]
}

test "a space bar that's down through the report doesn't pause the day that's played again" {
  tab = start_day("Monday")
  wait_until(tab, "10:00")
  tab.key_down("space")
  finish_day(tab)
  tab.key_repeat("space")
  tab.click("Play Monday again")
  repeat_until_9_34(tab, "space")
  expect figures(tab) == ["3", "0.0 s", "0"]
}

type Beginning = restart_button | restart_key | picked_day | played_again | takeover

fn begin(tab: BrowserTab, beginning: Beginning) {
  match beginning {
    :restart_button => tab.click(css(".restart"))
    :restart_key => tab.press("r")
    :picked_day => {
      tab.click("Monday")
      tab.click("Start Monday")
    }
    :played_again => {
      finish_day(tab)
      tab.click("Play Monday again")
    }
    :takeover => {
      finish_day(tab)
      take_over_at(tab, 0)
    }
  }
}

// The keys repeat for longer than a count-in, and the office has to move on.
fn expect_paused(tab: BrowserTab, keys_down: [Str], is_paused: Bool) {
  (time, held) = (clock_of(tab), figures(tab)[1])
  for _ in 0..4 {
    for key in keys_down { tab.key_repeat(key) }
    expect tab.is_visible("Mail is paused") == is_paused
    wait(800ms)
  }

  expect clock_of(tab) != time and (figures(tab)[1] != held) == is_paused
}

test "however a day or a count-in begins, only a key that's pressed after that pauses the mail" {
  set_time_limit(120s)
  (beginning, is_practice) = (each(Beginning.all), each(false, true))
  tab = start_day("Monday")
  for (stale, fresh) in [("space", "enter"), ("enter", "space")] {
    if is_practice { begin(tab, :takeover) }
    tab.key_down(stale)
    expect_paused(tab, [stale], true)
    begin(tab, beginning)
    expect_paused(tab, [stale], false)
    tab.key_down(fresh)
    expect_paused(tab, [stale, fresh], true)
    tab.key_up(fresh)
    expect_paused(tab, [stale], false)
    tab.key_up(stale)
  }
}

test "the Enter that starts the day doesn't pause the mail, though it stays down" {
  tab = open_tab("/")
  tab.press("m")
  tab.key_down("enter")
  expect_paused(tab, ["enter"], false)
}

test "a finger that's still down after starting over doesn't pause the mail, even if it moves" {
  set_time_limit(120s)
  tab = start_day("Monday")
  if each(false, true) {
    win_monday(tab)
    take_over_at(tab, 0)
  }

  tab.finger_down(hold_button, 20.0, 20.0)
  expect tab.is_visible("Mail is paused")
  tab.press("r")
  tab.finger_move(hold_button, 40.0, 20.0)
  expect_paused(tab, [], false)
  tab.finger_down(hold_button, 80.0, 20.0, finger: 2)
  expect_paused(tab, [], true)
}

test "changing the day in the middle of a hold leaves nothing held" {
  tab = start_day("Monday")
  tab.key_down("space")
  tab.click("Tuesday")
  tab.click("Start Tuesday")
  wait(1s)
  expect figures(tab) == ["0", "0.0 s", "0"] and tab.count(css(".desk")) == 12
}

test "a key that's still down from the replay counts for nothing until it's pressed afresh" {
  key = each("enter", "space")
  tab = start_day("Monday")
  win_monday(tab)
  tab.click("Watch the replay")
  tab.focus(take_over_button)
  tab.key_down(key)
  if key == "space" { tab.click(take_over_button) }
  for _ in 0..4 {
    tab.key_repeat(key)
    wait(1100ms)
  }

  expect clock_of(tab) == "9:14" and figures(tab)[1] == "0.0 s"
  tab.key_up(key)
  tab.key_down(key)
  tab.key_repeat(key)
  wait(1s)
  expect figures(tab)[1] == "1.0 s"
}
