import test_tabs { css, wait }
import ./helpers {
  clock_of, figures, finish_day, first_moment, hold_space, lose_monday, slider, start_day,
  take_over_button,
}

test "each day's solution earns three stars when it's played on the page" with test_tabs {
  set_time_limit(120s)
  day = each(Day.all)
  tab = start_day(day.title)
  var now = 1
  for pause in solution(day) {
    wait(50ms * (pause.from - now))
    hold_space(tab, 50ms * (pause.to - pause.from))
    now = pause.to
  }

  wait(2s)
  expect tab.count(css(".met")) == 3 and tab.count(css("[aria-label={day.title}] .lit")) == 3
  expect tab.count(css("nav .lit")) == 3
}

test "Show me how plays a day that meets every goal, and leaves the player's own as it was"
    with test_tabs {
  set_time_limit(120s)
  day = each(Day.all)
  tab = start_day(day.title)
  finish_day(tab)
  tab.click("Show me how")
  expect tab.texts(css(".mode")) == ["Example"] and clock_of(tab) == "9:00"
  tab.click("Play")
  finish_day(tab)
  expect tab.is_visible("The day is over.")
  shown = figures(tab).filter_map(figure => figure.replace(" s", "").to_float())
  expect shown[0] <= F64(day.par_replies) and shown[1] <= F64(day.par_seconds) and shown[2] == 0.0

  tab.click("Back to the report")
  replies = [110, 147, 218, 263, 415][Int(day)]
  expect tab.texts(css(".goals b")) == ["not ended", "{replies}", "0.0 s"]
  expect tab.count(css("nav .lit, .mode")) == 0
  tab.click("Watch the replay")
  tab.type(slider, "960")
  expect tab.texts(css(".mode")) == ["Replay"] and figures(tab)[0] == "{replies}"
}

test "an example can be taken over, as practice, with its pauses so far" with test_tabs {
  tab = lose_monday()
  tab.click("Show me how")
  tab.click(first_moment())
  tab.click(take_over_button)
  expect tab.texts(css(".mode")) == ["Practice"] and figures(tab) == ["4", "2.0 s", "0"]
  finish_day(tab)
  expect tab.is_visible("Practice. This would have earned three stars.")
  expect tab.texts(css(".goals b")) == ["0 late", "6", "2.0 s"] and tab.count(css("nav .lit")) == 0
}
