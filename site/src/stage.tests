import test_tabs { css, open_blank_tab }

with test_tabs

test "with reduced motion, Monday's preview gives the whole day's replies" {
  set_time_limit(120s)
  tab = open_blank_tab()
  tab.set_reduced_motion(true)
  tab.visit("/")
  expect tab.texts(css(".preview")) == ["Preview: 110 replies if nobody steps in"]
}
