import test_tabs { css, open_blank_tab, wait }

with test_tabs

test "with reduced motion, Monday's preview gives the whole day's replies" {
  set_time_limit(120s)
  tab = open_blank_tab()
  tab.set_reduced_motion(true)
  tab.visit("/")
  expect tab.texts(css(".preview")) == ["Preview: 110 replies if nobody steps in"]
}

test "each day's preview gives the whole day's replies, at first and later, moving or still" {
  set_time_limit(120s)
  tab = open_blank_tab()
  if each(false, true) { tab.set_reduced_motion(true) }
  tab.visit("/")
  tab.set_frame_rate(5)
  days = [("Monday", 110), ("Tuesday", 147), ("Wednesday", 218), ("Thursday", 263), ("Friday", 415)]
  for (day, replies) in days {
    tab.click(day)
    expect tab.texts(css(".preview")) == ["Preview: {replies} replies if nobody steps in"]
    wait(10s)
    expect tab.texts(css(".preview")) == ["Preview: {replies} replies if nobody steps in"]
  }
}
