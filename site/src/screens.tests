// How the page fits small screens. Nobody can scroll while they hold, so all that a player needs
// has to show at once.
import test_tabs { BoundingBox, BrowserTab, css, open_blank_tab, open_tab, wait }
import ./helpers {
  finish_day, first_moment, hold_between, is_inside, slider, start_day, take_over_at,
  take_over_button, wait_for_tick, wait_until,
}
import ./week { Day }

with test_tabs

fn screen_of(width: Int, height: Int) -> BoundingBox {
  BoundingBox { x: 0.0, y: 0.0, width: F64(width), height: F64(height) }
}

fn expect_game_fits(tab: BrowserTab, width: Int, height: Int) {
  tab.resize(width, height)
  screen = screen_of(width, height)
  parts = tab.bounding_boxes(css(".floor, .coach, .queue, .hold"))
  for index, part in parts {
    expect is_inside(part, screen) and not parts[..index].any(other => other.overlaps(part))
  }

  // The floor mustn't fit just by shrinking to nothing.
  floor = parts[0]
  expect tab.bounding_boxes(css(".floor :is(.desk, .label text)")).all(box => is_inside(box, floor))
  expect tab.bounding_box(css(".floor .maud .name")).height >= 6.5
  expect is_inside(tab.bounding_box(css(".hold span")), tab.bounding_box(css(".hold")))

  cards = tab.bounding_boxes(css(".queue > *"))
  for words in tab.bounding_boxes(css(".queue :is(.none, b, small, strong)")) {
    expect words.height >= 12.0 and cards.any(card => is_inside(words, card))
  }
}

test "on the smallest screens, each briefing opens with its Start button in view" {
  set_time_limit(120s)
  (width, height) = each((320, 568), (667, 320))
  tab = open_blank_tab()
  tab.resize(width, height)
  tab.visit("/")
  for day in Day.all {
    if day != :monday { tab.click(day.title) }
    box = tab.bounding_box("Start {day.title}")
    expect box.y >= 0.0 and box.y + box.height <= F64(height)
  }
}

test "on a small screen, the office, the button and the urgent mail all show at once" {
  set_time_limit(120s)
  (width, height) = each((320, 568), (667, 320), (375, 660), (844, 390), (768, 1024))
  tab = open_tab("/")
  tab.resize(width, height)
  tab.click("Friday")
  tab.scroll_by(css("html"), 0, 300)
  tab.click("Start Friday")
  expect not tab.overflows_horizontally(css("html"))
  for part in [css(".floor"), css(".hold"), css(".queue")] {
    box = tab.bounding_box(part)
    expect box.y >= 0.0 and box.y + box.height <= F64(height)
  }
}

test "the smallest phones show all of Friday's desks, the button and two urgent messages" {
  set_time_limit(120s)
  (width, height) = each((320, 568), (667, 320))
  tab = start_day("Friday")
  tab.resize(width, height)
  wait_until(tab, "9:29")
  tab.key_down("space")
  wait_until(tab, "10:05")
  expect tab.count(css(".floor .desk")) == 24 and tab.count(css(".queue .errand")) == 2
  expect_game_fits(tab, width, height)
}

// Each urgent message is listed with the one before it, as the figures and the advice change.
test "each day fits the smallest phones all day, whatever urgent mail is listed" {
  set_time_limit(120s)
  day = each(Day.all)
  tab = start_day(day.title)
  tab.set_frame_rate(5)
  tab.key_down("space")
  var now = 0
  for errand in day.plan().errands {
    wait(50ms * (errand.sent_at + 8 - now))
    now = errand.sent_at + 8
    expect tab.texts(css(".errand b")).last() == errand.subject
    expect_game_fits(tab, 320, 568)
    expect_game_fits(tab, 667, 320)
  }
}

// Late in a stormy day the figures are at their widest. The sizes are near the places where the
// layout changes.
test "a day in play fits screens of every shape, from phones to desktops" {
  set_time_limit(300s)
  tab = start_day(each("Monday", "Wednesday", "Friday"))
  tab.set_frame_rate(5)
  wait_for_tick(tab, 541)
  tab.key_down("space")
  wait_for_tick(tab, 761)
  for width in [320, 375, 430, 560] {
    for height in [568, 655, 656, 900] { expect_game_fits(tab, width, height) }
  }

  for width in [667, 672, 799, 800, 896, 1280] {
    for height in [320, 383, 384, 480, 576, 660] { expect_game_fits(tab, width, height) }
  }

  expect_game_fits(tab, 768, 1024)
}

test "practice fits as play does, and says what it is, in the count-in and after it" {
  set_time_limit(300s)
  tab = start_day("Friday")
  finish_day(tab)
  take_over_at(tab, 540)
  tab.set_frame_rate(5)
  tab.key_down("space")
  for _ in 0..2 {
    for (width, height) in [
      (320, 568), (667, 320), (375, 660), (667, 384), (800, 384), (1120, 660),
    ] {
      expect_game_fits(tab, width, height)
      expect is_inside(
        tab.bounding_box(css(".mode", text: "Practice")),
        tab.bounding_box(css("header")),
      )
      expect not tab.overflows_horizontally(css("html"))
    }

    wait(14s)
  }
}

test "the count-in is large, covers nothing on the floor, and moves nothing but the button's edge" {
  set_time_limit(120s)
  tab = start_day("Friday")
  hold_between(tab, "9:22", "9:40")
  finish_day(tab)
  tab.click("Watch the replay")
  tab.click(first_moment())
  tab.click(take_over_button)
  for (width, height) in [(1280, 800), (320, 568), (667, 320)] {
    tab.resize(width, height)
    tab.press("r")
    screen = screen_of(width, height)
    at_first = tab.bounding_boxes(css(".floor, .queue"))
    expect tab.count(css(".pile")) > 0
    wait(100ms)
    for digit in ["3", "2", "1"] {
      expect tab.texts(css(".count-in")) == [digit]
      count = tab.bounding_box(css(".count-in"))
      expect is_inside(count, screen) and count.width >= 40.0 and count.height >= 60.0
      covered = css(".floor, .floor :is(.name, .slot, .pile), .figures, .coach, .queue, .hold")
      expect not tab.bounding_boxes(covered).any(part => part.overlaps(count))
      expect_game_fits(tab, width, height)
      wait(1s)
    }

    expect tab.count(css(".count-in")) == 0
    expect tab.bounding_boxes(css(".floor, .queue")) == at_first
  }
}

fn expect_replay_fits(tab: BrowserTab, width: Int, height: Int) {
  tab.resize(width, height)
  screen = screen_of(width, height)
  targets: List<Text> = [css(".floor"), slider, "Play", take_over_button, css(".mode")]
  parts = targets.map(target => tab.bounding_box(target))
  for index, part in parts {
    expect is_inside(part, screen) and not parts[..index].any(other => other.overlaps(part))
  }

  expect tab.bounding_boxes(css(".floor .desk")).all(box => is_inside(box, parts[0]))
  expect tab.bounding_box(css(".floor .maud .name")).height >= 6.5
  expect not tab.overflows_horizontally(css("html"))

  // The rest may have to be scrolled to, but none of it gives way.
  rest = tab.bounding_boxes(css(".timeline, .queue, .moments, .feed"))
  expect rest.size == 4 and rest.all(box => box.height >= 60.0)
}

test "the smallest phones show an example's whole floor and its controls, also after a moment" {
  set_time_limit(300s)
  day = each(Day.tuesday, Day.friday)
  tab = start_day(day.title)
  finish_day(tab)
  for (width, height) in [(320, 568), (667, 320)] {
    tab.resize(width, height)
    tab.scroll_by(css("html"), 0, 150)
    tab.click("Show me how")
    expect tab.count(css(".floor .desk")) == day.plan().seats.size
    expect_replay_fits(tab, width, height)
    tab.click(css(".moments li:last-child button"))
    expect_replay_fits(tab, width, height)
    tab.click("Back to the report")
  }
}

// Tuesday's floor is the tallest for its width, and Friday's has the smallest names.
test "a replay fits screens of every shape, from phones to desktops" {
  set_time_limit(300s)
  tab = start_day(each("Tuesday", "Friday"))
  finish_day(tab)
  tab.click("Watch the replay")
  tab.type(slider, "900")
  for width in [320, 375, 560] {
    for height in [568, 704, 900] { expect_replay_fits(tab, width, height) }
  }

  for width in [667, 896, 1280] {
    for height in [320, 384, 480, 660] { expect_replay_fits(tab, width, height) }
  }

  for (width, height) in [(700, 710), (768, 1024), (700, 672), (1280, 672)] {
    expect_replay_fits(tab, width, height)
  }
}
