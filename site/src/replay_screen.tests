import test_tabs { BrowserTab, css, wait }
import ./helpers {
  click_at, clock_of, figures, hold_between, lose_monday, slider, start_day, take_over_button,
  wait_until, what_shows,
}

with test_tabs

// The day ends on tick 341, which is the second of 11:50.
fn watch_a_short_monday() -> BrowserTab {
  tab = start_day("Monday")
  hold_between(tab, "9:30", "10:00")
  hold_between(tab, "11:29", "11:50")
  wait(2s)
  tab.click("Watch the replay")
  tab
}

test "a replay opens stopped at 9:00, reaches the day's end, and leads back to the same report" {
  set_time_limit(120s)
  tab = lose_monday()
  report = tab.screen()
  expect report.contains("The thread outlasted the day, with 105 replies.")
  for _ in 0..2 {
    tab.click("Watch the replay")
    wait(1s)
    expect clock_of(tab) == "9:00" and figures(tab) == ["0", "0.0 s", "0"]
    expect tab.is_focused(slider) and tab.texts(css(".mode")) == ["Replay"]
    tab.type(slider, "360")
    expect clock_of(tab) == "12:00" and figures(tab) == ["24", "1.1 s", "0"]
    tab.type(slider, "960")
    expect clock_of(tab) == "17:00" and figures(tab) == ["105", "1.1 s", "0"]
    tab.type(slider, "100")
    tab.click("Play")
    tab.click("Back to the report")
    wait(1s)
    expect tab.screen() == report
  }
}

test "each tick of a replay shows what it did in play, going backward or forward" {
  set_time_limit(120s)
  tab = start_day("Monday")
  var seen = List<(Int, List<Text>)>()
  for tick in 1..300 by 7 {
    seen.push((tick, what_shows(tab)))
    if tick == 57 { tab.key_down("space") }
    if tick == 162 { tab.key_up("space") }
    wait(350ms)
  }

  wait(2s)
  tab.click("Watch the replay")
  for (tick, then) in seen.reversed() + seen {
    tab.type(slider, "{tick}")
    expect what_shows(tab) == then
  }
}

test "Space plays and stops a replay at full speed, whatever has the focus, and pauses no mail" {
  tab = watch_a_short_monday()
  tab.focus(each(slider, "Play", "Back to the report", "Tuesday"))
  tab.key_down("space")
  tab.key_repeat("space")
  wait(2010ms)
  tab.key_up("space")
  expect clock_of(tab) == "9:20" and figures(tab)[1] == "0.0 s" and tab.count(css(".paused")) == 0
  wait(2s)
  expect clock_of(tab) == "9:40" and tab.is_visible("Mail is paused.") and tab.is_visible("Stop")
  tab.press("space")
  wait(2s)
  expect clock_of(tab) == "9:40" and tab.is_visible("Play")
}

test "a replay plays on after its tab was hidden, and the time away counts as one long frame" {
  set_time_limit(120s)
  tab = lose_monday()
  tab.click("Watch the replay")
  expect tab.texts(css(".coach")) == ["Mail is getting through."]
  tab.click("Play")
  wait_until(tab, "9:10")
  tab.hide()
  wait(1m)
  tab.show()
  expect clock_of(tab) == "9:12" and tab.is_visible("Stop")
  wait(1s)
  expect clock_of(tab) == "9:22"
}

test "stopping a replay between two ticks leaves the mail in the air where the slider would put it" {
  tab = watch_a_short_monday()
  flight = css(".flight:first-of-type")
  tab.type(slider, "10")
  place = tab.attribute(flight, "transform")
  tab.type(slider, "0")
  tab.set_frame_rate(100)
  tab.click("Play")
  wait(535ms)
  expect tab.value(slider) == "10" and tab.attribute(flight, "transform") != place
  tab.click("Stop")
  expect tab.attribute(flight, "transform") == place
}

test "Left and Right step a replay by a minute, and never past either end" {
  tab = watch_a_short_monday()
  focused = each(slider, "Back to the report")
  steps = [(0, "left", 0), (1, "left", 0), (0, "right", 2), (81, "left", 79), (340, "right", 341)]
  for (from, key, to) in steps {
    tab.type(slider, "{from}")
    tab.press_in(focused, key)
    expect tab.value(slider) == "{to}"
  }
}

test "a replay leaves Right to the browser while Ctrl or Alt is down" {
  set_time_limit(120s)
  tab = lose_monday()
  tab.click("Watch the replay")
  tab.type(slider, "120")
  for (key, time) in [("ctrl+right", "10:00"), ("alt+right", "10:00"), ("right", "10:01")] {
    tab.press_in("Back to the report", key)
    expect clock_of(tab) == time
  }
}

test "each way of moving in a replay stops the playing" {
  tab = watch_a_short_monday()
  tab.click("Play")
  wait(1010ms)
  (way, time) = each(
    ("left", "9:09"),
    ("right", "9:11"),
    ("Back a minute", "9:09"),
    ("Forward a minute", "9:11"),
    ("slider", "10:00"),
  )
  match way {
    "left" | "right" => tab.press(way)
    "slider" => tab.type(slider, "120")
    else => tab.click(way)
  }

  wait(1s)
  expect clock_of(tab) == time and tab.is_visible("Play")
}

test "a replay stops by itself at the day's end, where nobody can play on or take over" {
  tab = watch_a_short_monday()
  tab.set_frame_rate(each(5, 20))
  tab.click("Play")
  wait(18s)
  for _ in 0..2 {
    expect tab.value(slider) == "341" and clock_of(tab) == "11:50"
    expect tab.is_visible("Play") and tab.is_visible("The day is over.")
    expect tab.is_disabled(take_over_button)
    tab.press("space")
    wait(1s)
  }
}

test "picking a day or reloading leaves the replay, and nothing of it is stored" {
  tab = watch_a_short_monday()
  tab.click("Play")
  if each(false, true) { tab.reload() } else { tab.click("Tuesday") }
  wait(1s)
  expect tab.is_visible("Start Tuesday") and tab.count(css(".mode, .replay")) == 0
  expect tab.stored_keys(:local).sorted() == ["is_muted", "records"]
}

test "a mouse stops the playing as it takes the slider, and the office follows the drag" {
  set_time_limit(120s)
  tab = watch_a_short_monday()
  width = tab.bounding_box(slider).width
  tab.click("Play")
  tab.point_at(slider, 5.0, 16.0)
  tab.pointer_down()
  wait(1s)
  expect clock_of(tab) == "9:00" and tab.is_visible("Play")
  tab.point_at(slider, width / 2.0, 16.0)
  expect clock_of(tab) == "10:25" and figures(tab) == ["4", "3.0 s", "0"]
  tab.pointer_up()
}

test "a replay's keys still work once the day's end has disabled the button that had the focus" {
  set_time_limit(120s)
  tab = watch_a_short_monday()
  click_at(tab, slider, tab.bounding_box(slider).width - 20.0, 16.0)
  tab.press_in(take_over_button, "space")
  wait(2s)
  tab.press("left")
  expect tab.value(slider) == "339" and tab.is_enabled(take_over_button)
}

test "random clicks and keys in a replay never break the page" {
  set_time_limit(120s)
  watch_a_short_monday().run_random_steps(40)
}
