import test_tabs { css, wait }
import ./helpers {
  clock_of, figures, finish_day, first_moment, hold_between, lose_monday, slider, start_day,
  what_shows,
}

with test_tabs

test "choosing a letting go stops at the end of its hold, with the piles still showing" {
  set_time_limit(120s)
  tab = lose_monday()
  tab.click("Watch the replay")
  expect tab.texts(css(".moments li")) == ["9:40 Letting go delivered 3 messages, and set off Tom."]
  tab.click("Play")
  tab.click(first_moment())
  wait(1s)
  expect clock_of(tab) == "9:40" and tab.is_visible("Mail is paused.")
  expect figures(tab) == ["4", "1.1 s", "0"]
  expect tab.texts(css(".tray-tom .pile.provoking")) == ["2"]
  expect tab.texts(css(".tray-maud .pile:not(.provoking)")) == ["3"]
  expect tab.texts(css(".queue :is(b, strong)")) == ["Approve payroll", "3.0 s"]
  at_first = what_shows(tab)

  tab.press("right")
  expect clock_of(tab) == "9:41" and not tab.is_visible("Mail is paused.")
  expect tab.count(css(".pile")) == 0 and tab.count(css(".tom.typing")) == 1
  tab.type(slider, "960")
  tab.press_in(first_moment(), "enter")
  expect what_shows(tab) == at_first
}

test "choosing a late message stops one second before it was due" {
  tab = start_day("Monday")
  hold_between(tab, "9:29", "10:20")
  finish_day(tab)
  tab.click("Watch the replay")
  expect tab.texts(css(".moments li")) == [
    "10:10 “Approve payroll” to Tom was late.",
    "10:20 Letting go delivered 4 messages, and set off nobody.",
  ]
  tab.click(first_moment())
  expect clock_of(tab) == "10:00" and figures(tab)[2] == "0"
  expect tab.texts(css(".queue :is(b, strong)")) == ["Approve payroll", "1.0 s"]
}

test "a day that's left alone has a sentence in place of its moments" {
  set_time_limit(120s)
  tab = start_day("Friday")
  finish_day(tab)
  tab.click("Watch the replay")
  expect tab.count(css(".moments li")) == 0
  expect tab.has_text(css(".moments p"), "You never let go of a pause, and nothing was late.")
}
