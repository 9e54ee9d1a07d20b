import test_tabs { css, wait }
import ./helpers { start_day }

with test_tabs

// "Client is in the lobby" reaches Kofi's tray on tick 190.
test "urgent mail that's held for Kofi doesn't hide his third dot" {
  set_time_limit(120s)
  tab = start_day("Monday")
  tab.set_frame_rate(5)
  wait(9s)
  tab.key_down("space")
  wait(1s)
  dots = tab.bounding_boxes(css(".kofi .slot"))
  tag = tab.bounding_box(css(".floor .urgent .tag"))
  expect dots.size == 3 and not tag.overlaps(dots[2])
}
