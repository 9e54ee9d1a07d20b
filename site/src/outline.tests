import test_tabs { BrowserTab, css, wait }
import ./helpers { hold_space, start_day }

with test_tabs

// The longest threads are those without the player. An outline opens at the last word.
fn open_long_outline(day: Str) -> BrowserTab {
  tab = start_day(day)
  tab.set_frame_rate(5)
  hold_space(tab, 51s)
  tab.click("Without you")
  tab.click("Show as an outline")
  wait(1s)
  tab
}

test "on a phone, the last word of Friday's outline can be read" {
  set_time_limit(120s)
  tab = open_long_outline("Friday")
  tab.resize(375, 660)
  expect tab.bounding_box(css("[role=treeitem][aria-selected=true] .tree-text")).width >= 150.0
}
