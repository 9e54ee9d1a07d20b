import test_tabs { css, open_blank_tab, open_tab, wait }
import ./helpers {
  clock_of, figures, hold_button, hold_space, hold_to_the_end, open_on_touch_screen, start_day,
  take_over_button, wait_for_tick, win_monday, win_thursday,
}
import ./week { Day }

with test_tabs

test "Monday's office shows who is where, with their tolerance and their filled dots" {
  tab = start_day("Monday")
  expect tab.texts(css(".desk .name"))
    == ["Gary", "Priya", "Maud", "Tom", "Bea", "Kofi", "Inés", "Dev"]
  expect tab.texts(css(".floor .label")) == ["sales@", "design@"]
  expect tab.count(css(".ines .slot")) == 4 and tab.count(css(".ines .mark")) == 3
  expect tab.count(css(".tom .slot")) == 2 and tab.count(css(".tom .mark")) == 0
  expect tab.has_text(css(".bea .away"), "11:00") and tab.count(css(".away")) == 2
}

test "the preview runs by itself, and a day still starts from nothing" {
  tab = open_tab("/")
  tab.set_frame_rate(5)
  wait(60s)
  expect tab.has_text(css(".preview"), "if nobody steps in")
  tab.click("Start Monday")
  expect figures(tab) == ["0", "0.0 s", "0"] and clock_of(tab) == "9:00"
}

test "nobody reacts to the opener until the space bar lets it through" {
  tab = start_day("Monday")
  hold_space(tab, 3s)
  expect figures(tab) == ["0", "3.0 s", "1"] and clock_of(tab) == "9:30"
  expect tab.count(css(".tom .mark")) == 0 and tab.count(css(".typing")) == 0
  wait(100ms)
  expect tab.count(css(".tom .mark")) == 1
  expect tab.texts(css(".typing .name")) == ["Gary", "Priya", "Kofi", "Inés"]
}

test "a pointer that slides off the button holds until it's lifted" {
  tab = start_day("Monday")
  tab.point_at(hold_button, 20.0, 20.0)
  tab.pointer_down()
  tab.point_at(css("h1"), 5.0, 5.0)
  wait(1s)
  expect tab.is_visible("Mail is paused")
  tab.pointer_up()
  wait(1s)
  expect tab.is_visible("Hold to pause") and figures(tab)[1] == "1.0 s"
}

test "Enter holds the button too, and letting go of one key leaves the other holding" {
  tab = start_day("Monday")
  expect tab.is_focused(hold_button)
  tab.key_down("enter")
  hold_space(tab, 1s)
  wait(1s)
  tab.key_up("enter")
  wait(1s)
  expect figures(tab)[1] == "2.0 s"
}

test "leaving the window lets go of the button" {
  tab = start_day("Monday")
  tab.key_down("space")
  expect tab.is_visible("Mail is paused")
  tab.hide()
  wait(1m)
  tab.show()
  expect tab.is_visible("Hold to pause")

  // The minute away counts as one long frame, which is a fifth of a second.
  expect clock_of(tab) == "9:02"
}

test "changing the day in the middle of a hold leaves nothing held" {
  tab = start_day("Monday")
  tab.key_down("space")
  tab.click("Tuesday")
  tab.click("Start Tuesday")
  wait(1s)
  expect figures(tab) == ["0", "0.0 s", "0"] and tab.count(css(".desk")) == 12
}

// On Monday, Gary replies on tick 45, Kofi on 49, Inés on 55 and Priya on 75. Gary is only in
// sales, Tom is only in design, and the other three are in both. Payroll is sent on 40 and due
// on 140.
test "held replies pile up with one copy each, and land as one interruption" {
  tab = start_day("Monday")
  expect tab.count(css(".flight")) == 7
  wait_for_tick(tab, 51)
  expect tab.count(css(".flight")) == 5 + 7
  tab.key_down("space")
  wait_for_tick(tab, 101)
  expect tab.texts(css(".pile")) == ["3", "3", "4", "3", "4", "3", "3", "3"]
  expect tab.count(css(".flight")) == 0 and tab.count(css(".maud .mark")) == 0
  tab.key_up("space")
  wait(100ms)
  expect tab.count(css(".pile")) == 0 and tab.count(css(".maud .mark")) == 1
  expect tab.texts(css(".tray-maud .ping")) == ["4 in 1"]
}

// Tom is on edge until tick 99.
test "a pile is red while it would make its reader reply" {
  tab = start_day("Monday")
  wait_for_tick(tab, 51)
  tab.key_down("space")
  wait_for_tick(tab, 91)
  expect tab.count(css(".provoking")) == 1 and tab.count(css(".tray-tom .provoking")) == 1
  wait_for_tick(tab, 111)
  expect tab.texts(css(".coach")) == ["It's safe to let go."]
  expect tab.count(css(".provoking")) == 0 and tab.count(css(".tray-tom .pile")) == 1
}

test "between letting go and the next tick, the advice doesn't call the office quiet" {
  tab = start_day("Monday")
  wait_for_tick(tab, 51)
  tab.key_down("space")
  wait_for_tick(tab, 97)
  tab.key_up("space")
  expect tab.count(css(".pile")) == 8 and tab.count(css(".provoking")) == 1
  expect tab.texts(css(".coach")) == ["Delivering the held mail."]
}

// The payroll is due on tick 140.
test "urgent mail counts down, and is late if it's held too long" {
  tab = start_day("Monday")
  wait_for_tick(tab, 21)
  tab.key_down("space")
  wait_for_tick(tab, 101)
  expect tab.texts(css(".floor .urgent")) == ["2.0 s"]
  wait_for_tick(tab, 140)
  expect tab.texts(css(".floor .urgent")) == ["0.0 s"] and figures(tab)[2] == "0"
  wait(50ms)
  expect tab.texts(css(".floor .urgent")) == ["LATE"] and figures(tab)[2] == "1"
}

test "on a small screen, the office, the button and the urgent mail all show at once" {
  set_time_limit(120s)
  (width, height) = each((320, 568), (667, 320), (375, 660), (844, 390), (768, 1024))
  tab = open_tab("/")
  tab.resize(width, height)
  tab.click("Friday")
  tab.scroll_by(css("html"), 0, 300)
  tab.click("Start Friday")
  expect not tab.overflows_horizontally(css("html"))
  for part in [css(".floor"), css(".hold"), css(".queue")] {
    box = tab.bounding_box(part)
    expect box.y >= 0.0 and box.y + box.height <= F64(height)
  }
}

test "on the smallest screens, each briefing opens with its Start button in view" {
  set_time_limit(120s)
  (width, height) = each((320, 568), (667, 320))
  tab = open_blank_tab()
  tab.resize(width, height)
  tab.visit("/")
  for day in Day.all {
    if day != :monday { tab.click(day.title) }
    box = tab.bounding_box("Start {day.title}")
    expect box.y >= 0.0 and box.y + box.height <= F64(height)
  }
}

test "a finger holds the button too" {
  tab = open_on_touch_screen()
  tab.tap("Start Monday")
  tab.finger_down(hold_button, 20.0, 20.0)
  tab.finger_move(hold_button, 20.0, -60.0)
  expect tab.is_visible("Mail is paused")
  tab.finger_up()
  expect tab.is_visible("Hold to pause")

  // A touch that's interrupted, as by a call, lets go as well.
  tab.finger_down(hold_button, 20.0, 20.0)
  expect tab.is_visible("Mail is paused")
  tab.cancel_touch()
  expect tab.is_visible("Hold to pause")
}

test "random clicks and keys never break the page" {
  set_time_limit(120s)
  tab = start_day("Monday")
  win_monday(tab)
  tab.run_random_steps(40)
}

// A test can't keep the right button down. But a grip that was let go opens the mail for a tick,
// so the hold that follows would come out a tick short, at 2.0 s.
test "a right click doesn't hold the button" {
  tab = start_day("Monday")
  tab.right_click(hold_button)
  hold_space(tab, 2050ms)
  expect figures(tab)[1] == "2.1 s"
}

test "other keys and clicks neither pause the mail nor let it go" {
  tab = start_day("Monday")
  is_held = each(false, true)
  if is_held { tab.key_down("space") }
  for key in ["a", "shift", "escape", "down"] {
    tab.key_down(key)
    wait(200ms)
    tab.key_up(key)
  }

  tab.click(css(".clock"))
  wait(250ms)
  expect figures(tab)[1] == if is_held { "1.1 s" } else { "0.0 s" }
}

test "a key that repeats is still one grip" {
  tab = start_day("Monday")
  tab.key_down("space")
  for _ in 0..3 {
    wait(350ms)
    tab.key_repeat("space")
  }

  tab.key_up("space")
  wait(1s)
  expect figures(tab)[1] == "1.1 s" and tab.count(css(".timeline .pause")) == 1
}

const title = "Please Stop Replying All"

test "the page keeps its title through Thursday's trees and its replay" {
  tab = win_thursday()
  expect tab.count(css(".met")) == 3 and tab.title() == title
  for control in ["Hide Auto-reply", "Without you", "Watch the replay", "Back to the report"] {
    tab.click(control)
    expect tab.title() == title
  }
}

// A view's <title> becomes the page's, even if its parent draws it inside an <svg>.
test "no screen of any day ever changes the page's title" {
  set_time_limit(120s)
  day = each(Day.all).title
  tab = start_day(day)
  always(
    () => tab.title() == title,
    () => {
      hold_to_the_end(tab, "9:40")
      for control in [
        "Without you", "Urgent mail", "Family tree", "Show as an outline", "Show me how",
        "Back to the report", "Watch the replay", take_over_button, day,
      ] {
        tab.click(control)
      }
    },
  )
}
