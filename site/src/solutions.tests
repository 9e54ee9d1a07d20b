import test_tabs { css, wait }
import ./helpers { hold_space, start_day }

test "each day's solution earns three stars when it's played on the page" with test_tabs {
  set_time_limit(120s)
  day = each(Day.all)
  tab = start_day(day.title)
  var now = 1
  for pause in solution(day) {
    wait(50ms * (pause.from - now))
    hold_space(tab, 50ms * (pause.to - pause.from))
    now = pause.to
  }

  wait(2s)
  expect tab.count(css(".met")) == 3 and tab.count(css("[aria-label={day.title}] .lit")) == 3
  expect tab.count(css("nav .lit")) == 3
}
