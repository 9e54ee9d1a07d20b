import test_tabs { BrowserTab, css, open_tab }
import ./helpers {
  chosen, finish_day, hold_between, hold_to_the_end, is_inside, open_on_touch_screen, start_day,
  win_monday, win_thursday,
}

with test_tabs

fn expect_readable_hours(tab: BrowserTab) {
  frame = tab.bounding_box(css(".zoomable-frame"))
  hours = tab.bounding_boxes(css(".thread .time"))
  expect hours.size >= 3
  for index, hour in hours {
    expect hour.height >= 10.0
    expect frame.x <= hour.x and hour.x + hour.width <= frame.x + frame.width
    expect not hours[..index].any(earlier => earlier.overlaps(hour))
  }
}

test "on a phone, the hours above Friday's tree can be read" {
  set_time_limit(120s)
  tab = start_day("Friday")
  tab.resize(375, 660)
  finish_day(tab)
  expect_readable_hours(tab)
}

// The player's day ends at 11:35, and the one without them at 17:00.
test "at any width, a short tree and a long one open with readable hours, each above its line" {
  set_time_limit(120s)
  tab = start_day("Monday")
  win_monday(tab)
  for width in [320, 375, 480, 639, 640, 667, 895, 896, 1280] {
    tab.resize(width, 660)
    for title in ["Without you", "Family tree"] {
      tab.click(title)
      expect_readable_hours(tab)
      lines = tab.bounding_boxes(css(".thread .hour"))
      boxes = tab.bounding_boxes(css(".thread .time"))
      for index, words in tab.texts(css(".thread .time")) {
        hour = words.replace(":00", "").to_int() else panic("not an hour")
        expect (boxes[index].x + boxes[index].width / 2.0 - lines[hour - 9].x).abs() < 1.0
      }
    }
  }
}

// A tree that opens on a wide screen has slimmer margins, and keeps them when the phone is turned.
test "every hour above a tree shows whole on a phone that's turned upright for the report" {
  set_time_limit(120s)
  tab = start_day("Friday")
  tab.resize(660, 375)
  finish_day(tab)
  for width in [375, 320] {
    tab.resize(width, 660)
    expect tab.texts(css(".thread .time")).last() == "17:00"
    expect_readable_hours(tab)
  }
}

fn expect_clear_of_buttons(tab: BrowserTab) {
  buttons = tab.bounding_boxes(css(".thread button"))
  expect buttons.size == 3

  // Each of these is a face with its name.
  nodes = tab.bounding_boxes(css(".node"))
  expect nodes.count(node => buttons.any(button => button.overlaps(node))) == 0
}

test "Zara's face, in the last row of Thursday's tree, can be clicked" {
  set_time_limit(120s)
  tab = win_thursday()
  tab.resize(900, 700)
  expect tab.count(css(".node")) == 13
  expect_clear_of_buttons(tab)
  tab.click(css(".node-17 > g"))
  expect chosen(tab) == "Zara 13:50"
  expect tab.is_disabled("Zoom out")
}

test "no zoom button covers a face of a storm on the smallest phone" {
  set_time_limit(120s)
  (day, faces, opens_small) = each(("Tuesday", 148, true), ("Thursday", 264, false))
  tab = start_day(day)
  if opens_small { tab.resize(320, 568) }
  finish_day(tab)
  tab.resize(320, 568)
  expect tab.count(css(".node")) == faces
  expect_clear_of_buttons(tab)
  tab.click("Zoom in")
  tab.click("Show all")
  expect_clear_of_buttons(tab)
}

// Nothing of any tree is drawn outside its <svg>, so this covers the trees that aren't tried too.
test "at any size, and after turning, a tree's whole picture shows and no button is over any of it" {
  set_time_limit(120s)
  tab = if each(false, true) { open_on_touch_screen() } else { open_tab("/") }
  tab.set_frame_rate(20)
  tab.click("Start Monday")
  win_monday(tab)
  for (width, height) in [
    (320, 568), (390, 844), (639, 480), (700, 900), (800, 1280), (1080, 1920),
  ] {
    for title in ["Without you", "Family tree"] {
      tab.click(title)
      for size in [(width, height), (max(height, 667), width)] {
        tab.resize(size.0, size.1)
        picture = tab.bounding_box(css(".thread svg[role=img]"))
        expect is_inside(picture, tab.bounding_box(css(".zoomable-frame")))
        expect tab.bounding_boxes(css(".node")).all(node => is_inside(node, picture))
        expect not tab.bounding_boxes(css(".thread button")).any(box => box.overlaps(picture))
      }
    }
  }
}

fn expect_clear_names(tab: BrowserTab) {
  (names, faces) = (tab.bounding_boxes(css(".node .name")), tab.bounding_boxes(css(".node > g")))
  picture = tab.bounding_box(css(".thread svg[role=img]"))
  for index, name in names {
    expect is_inside(name, picture)
    expect not names[..index].any(other => other.overlaps(name))
    expect not faces.any(face => face.overlaps(name))
  }
}

fn names_of(tab: BrowserTab) -> Text { tab.texts(css(".node .name")).join(" ") }

test "the names in a small tree all show, and don't run into each other" {
  set_time_limit(120s)
  (width, height) = each((390, 844), (1280, 800))
  tab = start_day("Monday")
  tab.resize(width, height)
  hold_to_the_end(tab, "10:00")
  expect tab.count(css(".node")) == 12
  expect names_of(tab) == "Maud Gary Kofi Inés Priya Gary Tom Maud Kofi Inés Dev Bea"
  expect_clear_names(tab)
}

test "on a phone, a well-played Monday has all its names" {
  set_time_limit(120s)
  tab = start_day("Monday")
  tab.resize(390, 844)
  hold_between(tab, "9:30", "10:00")
  finish_day(tab)
  expect names_of(tab) == "Maud Gary Kofi Inés Priya Dev Bea"
  expect_clear_names(tab)
}

// A last hold that lasts until 17:00 squeezes a small tree's faces together.
test "a crowded tree's names are clear at any size, and as Auto-reply is hidden" {
  set_time_limit(120s)
  (day, first_hold, from) = each(
    ("Monday", none, "9:45"),
    ("Monday", none, "10:10"),
    ("Monday", some(("9:30", "10:00")), "11:29"),
    ("Thursday", some(("9:01", "10:40")), "11:10"),
  )
  tab = start_day(day)
  if first_hold is some((down, up)) { hold_between(tab, down, up) }
  hold_to_the_end(tab, from)
  for opening_width in [1280, 390] {
    tab.resize(opening_width, 800)
    tab.click("Urgent mail")
    tab.click("Family tree")
    for width in [320, 390, 900, 1280] {
      tab.resize(width, 800)
      expect_clear_names(tab)
      if day != "Thursday" { continue }
      tab.click("Hide Auto-reply")
      expect_clear_names(tab)
      tab.click("Hide Auto-reply")
    }
  }
}
