// Taking over a replay, and the practice that follows.
import test_tabs { BrowserTab, css, wait }
import ./helpers {
  clock_of, figures, finish_day, first_moment, hold_between, hold_button, hold_space, lose_monday,
  open_on_touch_screen, slider, start_day, take_over_at, take_over_button, wait_until, what_shows,
  win_monday,
}

with test_tabs

fn count_of(tab: BrowserTab) -> List<Text> { tab.texts(css(".count-in")) }

test "the office stands still for a count of three, and a hold can carry on unbroken" {
  set_time_limit(120s)
  tab = lose_monday()
  tab.click("Watch the replay")
  tab.click(first_moment())
  tab.click(take_over_button)
  expect tab.is_focused(hold_button) and tab.texts(css(".mode")) == ["Practice"]
  flight = css(".flight:first-of-type")
  place = tab.attribute(flight, "transform")
  tab.set_frame_rate(50)
  wait(70ms)
  for count in ["3", "2", "1"] {
    if count == "2" { tab.key_up("space") } else { tab.key_down("space") }
    for time in [900ms, 100ms] {
      expect count_of(tab) == [count] and tab.attribute(flight, "transform") == place
      expect clock_of(tab) == "9:40" and figures(tab) == ["4", "1.1 s", "0"]
      wait(time)
    }
  }

  expect count_of(tab).is_empty() and tab.texts(css(".mode")) == ["Practice"]
  tab.set_frame_rate(20)
  wait_until(tab, "10:00")
  tab.key_up("space")
  finish_day(tab)
  expect tab.texts(css(".met b")) == ["0 late", "6", "3.1 s"]
  expect tab.texts(css(".story p")) == [
    "The thread died at 11:28, after 6 replies.",
    "Practice. This would have earned three stars.",
  ]
  expect not tab.screen().contains("microwave") and not tab.screen().contains("Earned")
  expect tab.texts(css(".buttons button")) == ["Play Monday again", "Watch the replay"]

  tab.click("Watch the replay")
  expect tab.texts(css(".moments li"))
    == ["10:00 Letting go delivered 4 messages, and set off nobody."]
  tab.press_in(slider, "end")
  expect clock_of(tab) == "11:30" and tab.count(css("nav .lit")) == 0
  tab.reload()
  expect tab.count(css("nav .lit")) == 0 and tab.is_visible("Start Monday")
}

test "taking over and touching nothing gives the same day, with the same tree" {
  set_time_limit(120s)
  tab = lose_monday()
  tab.click("Show as an outline")
  tree = tab.texts(css(".thread"))
  take_over_at(tab, 80)
  finish_day(tab)
  tab.click("Show as an outline")
  expect tab.texts(css(".goals b")) == ["not ended", "105", "1.1 s"]
  expect tab.texts(css(".thread")) == tree
}

test "a one-star win offers every way on, and would earn one star as practice too" {
  set_time_limit(120s)
  tab = start_day("Monday")
  hold_between(tab, "10:00", "10:40")
  hold_between(tab, "10:41", "11:20")
  finish_day(tab)
  expect tab.texts(css(".goals b")) == ["0 late", "11", "7.9 s"] and tab.count(css(".met")) == 1
  expect tab.texts(css(".verdict button"))
    == ["On to Tuesday", "Play Monday again", "Watch the replay", "Show me how"]

  take_over_at(tab, 290)
  expect clock_of(tab) == "11:25"
  expect tab.texts(css(".coach")) == ["Get ready. Hold now to begin with the mail paused."]
  finish_day(tab)
  expect tab.texts(css(".story p"))
    == ["The thread died at 11:28, after 11 replies.", "Practice. This would have earned one star."]
}

test "mail can be saved by taking over before it's due, and stays late after" {
  (tick, goals, stars, words) =
    each((120, "0 late, 6, 3.1 s", 3, "three"), (150, "1 late, 6, 4.6 s", 0, "no"))
  tab = start_day("Monday")
  hold_between(tab, "9:29", "10:20")
  finish_day(tab)
  take_over_at(tab, tick)
  finish_day(tab)
  expect tab.texts(css(".goals b")).join(", ") == goals and tab.count(css(".met")) == stars
  expect tab.texts(css(".practice")) == ["Practice. This would have earned {words} stars."]
  expect tab.is_visible("Show me how") == (stars < 3)
  expect tab.count(css("nav .lit")) == 0
}

test "the first tick of practice is paused only if the button is down as the count-in ends" {
  (time, paused) = each((2990ms, "0.0 s"), (3010ms, "0.1 s"))
  tab = start_day("Monday")
  win_monday(tab)
  take_over_at(tab, 0)
  hold_space(tab, time)
  wait(1s)
  expect figures(tab)[1] == paused
}

test "R returns to the takeover, and playing the day again leaves practice" {
  set_time_limit(120s)
  tab = lose_monday()
  take_over_at(tab, 80)
  wait_until(tab, "11:00")
  tab.press("r")
  expect count_of(tab) == ["3"] and clock_of(tab) == "9:40" and figures(tab) == ["4", "1.1 s", "0"]
  finish_day(tab)

  tab.click("Play Monday again")
  expect clock_of(tab) == "9:00" and tab.count(css(".count-in, .mode")) == 0
  hold_between(tab, "9:30", "10:00")
  finish_day(tab)
  expect tab.stored(:local, "records") == `{"stars":{"monday":3}}`
  expect tab.is_visible("On to Tuesday") and not tab.screen().contains("Practice")
}

test "a practice day can be taken over in turn, and starting over goes to the latest takeover" {
  set_time_limit(120s)
  tab = start_day("Monday")
  win_monday(tab)
  for (tick, time) in [(200, "10:40"), (240, "11:00"), (120, "10:00")] {
    take_over_at(tab, tick)
    at_first = what_shows(tab)

    // Once in the count-in, and once after it.
    for delay in [2s, 4s] {
      wait(delay)
      expect tab.texts(css(".restart")) == ["Back to {time}"]
      tab.click("Start over from the takeover at {time}")
      expect count_of(tab) == ["3"] and clock_of(tab) == time and what_shows(tab) == at_first
    }

    finish_day(tab)
  }
}

test "a takeover at 9:00 is practice too, until a day is picked" {
  tab = lose_monday()
  take_over_at(tab, 0)
  win_monday(tab)
  expect tab.count(css(".met")) == 3 and tab.count(css("nav .lit")) == 0

  take_over_at(tab, 100)
  tab.click("Monday")
  wait(4s)
  expect tab.count(css(".count-in, .mode")) == 0 and tab.is_disabled("Start the day over")
  tab.click("Start Monday")
  win_monday(tab)
  expect tab.count(css("nav .lit")) == 3
}

test "a finger can drag the slider, take over, and hold through the count-in" {
  set_time_limit(120s)
  tab = open_on_touch_screen()
  tab.resize(320, 568)
  tab.tap("Start Monday")
  finish_day(tab)
  tab.tap("Watch the replay")
  tab.finger_down(slider, 8.0, 16.0)
  tab.finger_move(slider, tab.bounding_box(slider).width / 2.0, 16.0)
  expect clock_of(tab) == "13:00"
  tab.finger_up()

  // It's where "Watch the replay" was, so with no time between them this would be a double tap.
  wait(1s)
  tab.tap(take_over_button)
  tab.finger_down(hold_button, 20.0, 20.0)
  wait(4010ms)
  tab.finger_up()
  expect clock_of(tab) == "13:10" and figures(tab)[1] == "1.1 s"
}
