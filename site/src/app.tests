import test_tabs
import ./helpers { start_day, win_monday }

with test_tabs

test "random clicks and keys never break the page" {
  set_time_limit(120s)
  tab = start_day("Monday")
  win_monday(tab)
  tab.run_random_steps(40)
}
