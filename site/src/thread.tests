import test_tabs { css }
import ./helpers { click_at, finish_day, hold_between, place_of, start_day, win_monday }

with test_tabs

test "the tree has a face for each message and a line for each reply" {
  tab = start_day("Monday")
  win_monday(tab)
  expect tab.texts(css(".node .name")) == ["Maud", "Gary", "Kofi", "Inés", "Priya", "Dev", "Bea"]
  expect tab.count(css(".link")) == 6 and tab.count(css(".dead-end")) == 6
  expect tab.count(css(".thread .pause")) == 2

  // The reader opens at the last word.
  expect tab.texts(css("aside b")) == ["Bea", "Maud"]
  expect tab.texts(css(".facts")) == ["Nobody answered it."]
  tab.click(css(".node-0 > g"))
  expect tab.texts(css("aside b")) == ["Maud"] and tab.count(css(".lineage")) == 0
  expect tab.texts(css(".facts"))
    == ["This started it all. It got 6 answers, and led to 6 replies in all."]
}

// Tom is on edge until tick 99. A bundle on tick 97 brings him Kofi's, Inés's and Priya's replies.
test "a reply to a bundle hangs from the last message in it" {
  tab = start_day("Monday")
  hold_between(tab, "9:25", "9:48")
  finish_day(tab)
  tab.click(css(".node-7 > g"))
  expect tab.texts(css("aside b")) == ["Tom", "Priya", "Maud"]
  expect tab.has_text(css(".facts"), "One answer to a bundle of 3.")

  // Both lines of the lineage are among the tree's own.
  for index in 1..=2 {
    path = tab.attribute(css(":nth-child({index} of .lineage)"), "d") else ""
    expect tab.count(css(".link[d='{path}']")) == 1
  }
}

test "the outline nests the tree's replies, and the keys choose one" {
  set_time_limit(120s)
  tab = start_day("Monday")
  win_monday(tab)
  tab.click("Show as an outline")
  expect tab.count(css("[role=treeitem][aria-level='1']")) == 1
  expect tab.count(css("[role=treeitem][aria-level='2']")) == 6
  tab.press_in(css("[role=tree]"), "up")
  tab.press("enter")
  expect tab.texts(css("aside b")) == ["Dev", "Maud"]
  tab.click("Show as an outline")
  expect tab.texts(css(".chosen .name")) == ["Dev"]
}

test "the day without the player has a tree of its own" {
  tab = start_day("Monday")
  win_monday(tab)
  tab.click("Without you")
  expect tab.has_text(css(".comparison"), "would have been 110 replies by 17:00. You had 6.")
  expect tab.count(css(".node")) == 111 and tab.count(css(".link")) == 110
  expect tab.count(css(".thread .pause")) == 0
  tab.click(css(".node-0 > g"))
  expect tab.has_text(css(".facts"), "It got 6 answers, and led to 110 replies in all.")
  tab.click("Family tree")
  expect tab.count(css(".node")) == 7
}

test "the day without the player can be read by keyboard" {
  set_time_limit(120s)
  tab = start_day("Monday")
  win_monday(tab)
  tab.click("Without you")
  tab.press_in("Show as an outline", "space")
  tab.press_in(css("[role=tree]"), "home")
  tab.press("enter")
  expect tab.has_text(css(".facts"), "led to 110 replies in all.")
}

test "wherever a pointer can pick a face, the keys can pick the same message" {
  set_time_limit(120s)
  tab = start_day("Monday")
  win_monday(tab)
  var trees_seen = 0
  for title in tab.texts(css("[role=tab]")) {
    tab.click(title)
    if tab.count(css(".node")) == 0 { continue }
    trees_seen += 1
    tab.click(css(".node-3 > g"))
    picked = tab.texts(css("aside"))
    tab.click(css(".node-0 > g"))

    // Nothing but keys from here on, until the picture is back.
    tab.focus(title)
    for _ in 0..8 {
      if not tab.is_focused("Show as an outline") { tab.press("tab") }
    }

    for key in ["space", "tab", "home", "down", "enter"] { tab.press(key) }

    expect tab.texts(css("aside")) == picked
    tab.click("Show as an outline")
  }

  expect trees_seen == 2
}

// The drawing has 920 units for the day's 311 ticks, after a margin of 40. Gary wrote on tick 45,
// and the first pause was from tick 50 to 110.
test "faces and pauses are drawn at their times, and a line ends at its reply" {
  tab = start_day("Monday")
  win_monday(tab)
  (maud, gary) = (place_of(tab, css(".node-0")), place_of(tab, css(".node-3")))
  expect maud.x == 40.0 and gary.x.round() == 173.0 and gary.y != maud.y
  expect tab.count(css(".link[d^='M{maud.x} {maud.y}V'][d$=' {gary.y}H{gary.x}']")) == 1
  expect tab.count(css(".thread .pause[x^='187.9'][width^='177.4']")) == 1
}

test "a real pointer picks a face, through the frame that pans and zooms" {
  set_time_limit(120s)
  tab = start_day("Monday")
  win_monday(tab)
  click_at(tab, css(".node-3 > g"), 15.0, 15.0)
  expect tab.texts(css("aside b")) == ["Gary", "Maud"]
}
