import test_tabs { css, wait }
import ./helpers { finish_day, hold_between, hold_space, start_day, wait_for_tick }

with test_tabs

// The day has 960 ticks, so 48 of them are 5% of the strip.
test "the timeline shows a pause, the replies and the time where they belong" {
  tab = start_day("Monday")
  expect tab.count(css(".latecomer")) == 2 and tab.count(css(".timeline .errand")) == 9

  // Bea and Dev are back at 11:00, and the door code is sent on tick 400 with 90 ticks allowed.
  expect tab.count(css(".latecomer[x='25%']")) == 2
  expect tab.count(css(".timeline .errand[x^='41.66'][width='9.375%']")) == 1
  hold_between(tab, "9:24", "9:48")
  expect tab.attribute(css(".timeline .pause"), "x") == "5%"
  expect tab.attribute(css(".timeline .pause"), "width") == "5%"
  expect tab.attribute(css(".needle"), "x") == "10%"

  // Two replies came in ticks 41 to 50, one in 51 to 60, and one in 71 to 80.
  expect tab.count(css(`.timeline .replies[height="12"]`)) == 1
  expect tab.count(css(`.timeline .replies[height="6"]`)) == 2
  expect tab.count(css(".timeline .done")) == 1
  wait(100ms)
  expect tab.count(css(".timeline .done")) == 2 and tab.count(css(".timeline .late")) == 0
  wait(8s)
  expect tab.count(css(".latecomer")) == 0
}

test "the timeline's key explains the green bars and the faces" {
  tab = start_day("Monday")
  expect tab.texts(css(".key li"))
    == ["replies", "pauses", "urgent mail", "on time", "late", "coming back"]
  expect tab.count(css(".key .face")) == 1
}

// By 10:30 the taxi's message was on time, the payroll is late, and Bea and Dev are still away.
test "each kind of shape on the timeline has an entry in its key" {
  tab = start_day("Monday")
  wait_for_tick(tab, 51)
  hold_space(tab, 6.5s)
  shapes = [".replies", ".pause", ".errand:not(.done, .late)", ".done", ".late", ".face"]
  for shape in shapes {
    expect tab.count(css(".timeline {shape}")) > 0 and tab.count(css(".key {shape}")) == 1
  }

  // The rest is the strip itself, its hours and its needle.
  known = "{shapes.join(", ")}, .latecomer, .track, text, .needle"
  expect tab.count(css(".timeline > :not({known})")) == 0
}

test "the timeline's key shows exactly when the timeline does" {
  set_time_limit(120s)
  tab = start_day("Monday")
  for (width, height, is_shown) in [
    (1280, 800, true),
    (768, 1024, true),
    (375, 660, true),
    (320, 568, false),
    (932, 430, false),
  ] {
    tab.resize(width, height)
    expect tab.is_visible(css(".timeline")) == is_shown and tab.is_visible(css(".key")) == is_shown
  }
}

test "the hours under a replay's timeline are at least 8 pixels apart, and fewer where it's narrow" {
  set_time_limit(120s)
  tab = start_day("Friday")
  hold_between(tab, "9:22", "9:40")
  finish_day(tab)
  tab.click("Watch the replay")
  hours = css(".timeline > text")
  tab.resize(320, 568)
  expect tab.bounding_boxes(hours).size == 5
  expect tab.texts(hours) == ["9:00", "11:00", "13:00", "15:00", "17:00"]
  for (width, height, count) in [
    (320, 568, 5), (366, 660, 5), (367, 660, 9), (667, 320, 9), (1280, 800, 9),
  ] {
    tab.resize(width, height)
    boxes = tab.bounding_boxes(hours)
    expect boxes.size == count
    for index in 1..count {
      expect boxes[index].x - boxes[index - 1].x - boxes[index - 1].width >= 8.0
    }
  }
}
