import test_tabs { BrowserTab, css, wait }
import ./helpers { start_day, win_monday }

with test_tabs

fn expect_readable_hours(tab: BrowserTab) {
  frame = tab.bounding_box(css(".zoomable-frame"))
  hours = tab.bounding_boxes(css(".thread .time"))
  expect hours.size >= 3
  for index, hour in hours {
    expect hour.height >= 10.0
    expect frame.x <= hour.x and hour.x + hour.width <= frame.x + frame.width
    expect not hours[..index].any(earlier => earlier.overlaps(hour))
  }
}

test "on a phone, the hours above Friday's tree can be read" {
  set_time_limit(120s)
  tab = start_day("Friday")
  tab.resize(375, 660)
  tab.set_frame_rate(5)
  wait(51s)
  expect_readable_hours(tab)
}

// The player's day ends at 11:35, and the one without them at 17:00.
test "at any width, a short tree and a long one open with readable hours, each above its line" {
  set_time_limit(120s)
  tab = start_day("Monday")
  win_monday(tab)
  for width in [320, 375, 480, 639, 640, 667, 895, 896, 1280] {
    tab.resize(width, 660)
    for title in ["Without you", "Family tree"] {
      tab.click(title)
      expect_readable_hours(tab)
      lines = tab.bounding_boxes(css(".thread .hour"))
      boxes = tab.bounding_boxes(css(".thread .time"))
      for index, words in tab.texts(css(".thread .time")) {
        hour = words.replace(":00", "").to_int() else panic("not an hour")
        expect (boxes[index].x + boxes[index].width / 2.0 - lines[hour - 9].x).abs() < 1.0
      }
    }
  }
}

// A tree that opens on a wide screen has slimmer margins, and keeps them when the phone is turned.
test "every hour shows whole on a phone that's turned upright for the report" {
  set_time_limit(120s)
  tab = start_day("Friday")
  tab.resize(660, 375)
  tab.set_frame_rate(5)
  wait(51s)
  for width in [375, 320] {
    tab.resize(width, 660)
    expect tab.texts(css(".thread .time")).last() == "17:00"
    expect_readable_hours(tab)
  }
}
