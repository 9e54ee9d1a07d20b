import test_tabs { BrowserTab, css, wait }
import ./helpers { start_day }

with test_tabs

fn expect_readable_hours(tab: BrowserTab) {
  frame = tab.bounding_box(css(".zoomable-frame"))
  hours = tab.bounding_boxes(css(".thread .time"))
  expect hours.size >= 3
  for index, hour in hours {
    expect hour.height >= 10.0
    expect frame.x <= hour.x and hour.x + hour.width <= frame.x + frame.width
    expect not hours[..index].any(earlier => earlier.overlaps(hour))
  }
}

test "on a phone, the hours above Friday's tree can be read" {
  set_time_limit(120s)
  tab = start_day("Friday")
  tab.resize(375, 660)
  tab.set_frame_rate(5)
  wait(51s)
  expect_readable_hours(tab)
}
