// What holds the button, and what lets it go. See also still_down.tests.
import test_tabs { css, wait }
import ./helpers { clock_of, figures, hold_button, hold_space, open_on_touch_screen, start_day }

with test_tabs

test "nobody reacts to the opener until the space bar lets it through" {
  tab = start_day("Monday")
  hold_space(tab, 3s)
  expect figures(tab) == ["0", "3.0 s", "1"] and clock_of(tab) == "9:30"
  expect tab.count(css(".tom .mark")) == 0 and tab.count(css(".typing")) == 0
  wait(100ms)
  expect tab.count(css(".tom .mark")) == 1
  expect tab.texts(css(".typing .name")) == ["Gary", "Priya", "Kofi", "Inés"]
}

test "a pointer that slides off the button holds until it's lifted" {
  tab = start_day("Monday")
  tab.point_at(hold_button, 20.0, 20.0)
  tab.pointer_down()
  tab.point_at(css("h1"), 5.0, 5.0)
  wait(1s)
  expect tab.is_visible("Mail is paused")
  tab.pointer_up()
  wait(1s)
  expect tab.is_visible("Hold to pause") and figures(tab)[1] == "1.0 s"
}

test "a finger holds the button, until it's lifted or its touch is interrupted" {
  tab = open_on_touch_screen()
  tab.tap("Start Monday")
  tab.finger_down(hold_button, 20.0, 20.0)
  tab.finger_move(hold_button, 20.0, -60.0)
  expect tab.is_visible("Mail is paused")
  tab.finger_up()
  expect tab.is_visible("Hold to pause")

  // A touch that's interrupted, as by a call, lets go as well.
  tab.finger_down(hold_button, 20.0, 20.0)
  expect tab.is_visible("Mail is paused")
  tab.cancel_touch()
  expect tab.is_visible("Hold to pause")
}

test "Enter holds the button, and goes on holding when the space bar is let go" {
  tab = start_day("Monday")
  expect tab.is_focused(hold_button)
  tab.key_down("enter")
  hold_space(tab, 1s)
  wait(1s)
  tab.key_up("enter")
  wait(1s)
  expect figures(tab)[1] == "2.0 s"
}

test "a key that repeats is still one grip" {
  tab = start_day("Monday")
  tab.key_down("space")
  for _ in 0..3 {
    wait(350ms)
    tab.key_repeat("space")
  }

  tab.key_up("space")
  wait(1s)
  expect figures(tab)[1] == "1.1 s" and tab.count(css(".timeline .pause")) == 1
}

// A test can't keep the right button down. But a grip that was let go opens the mail for a tick,
// so the hold that follows would come out a tick short, at 2.0 s.
test "a right click doesn't hold the button" {
  tab = start_day("Monday")
  tab.right_click(hold_button)
  hold_space(tab, 2050ms)
  expect figures(tab)[1] == "2.1 s"
}

test "keys and clicks that aren't the button's neither pause the mail nor let it go" {
  tab = start_day("Monday")
  is_held = each(false, true)
  if is_held { tab.key_down("space") }
  for key in ["a", "shift", "escape", "down"] {
    tab.key_down(key)
    wait(200ms)
    tab.key_up(key)
  }

  tab.click(css(".clock"))
  wait(250ms)
  expect figures(tab)[1] == if is_held { "1.1 s" } else { "0.0 s" }
}

test "leaving the window lets go of the button" {
  tab = start_day("Monday")
  tab.key_down("space")
  expect tab.is_visible("Mail is paused")
  tab.hide()
  wait(1m)
  tab.show()
  expect tab.is_visible("Hold to pause")

  // The minute away counts as one long frame, which is a fifth of a second.
  expect clock_of(tab) == "9:02"
}
