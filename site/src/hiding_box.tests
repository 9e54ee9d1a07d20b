// The box that hides Auto-reply, in the report's trees.
import test_tabs { BrowserTab, css, wait }
import ./geometry { Point }
import ./helpers {
  chosen, click_at, clock_of, figures, finish_day, hold_to_the_end, open_on_touch_screen,
  pick_and_start, place_of, slider, start_day, win_thursday,
}

with test_tabs

const box = "Hide Auto-reply"
const outline_box = "Show as an outline"

fn faces(tab: BrowserTab) -> Int { tab.count(css(".node")) }
fn hidden_count(tab: BrowserTab) -> Text { tab.texts(css(".hidden-count")).join("") }
fn spoken_label(tab: BrowserTab) -> Text { tab.name_of(css(".thread svg[role=img]")) }

fn places(tab: BrowserTab) -> List<Point> {
  List.filled_by(faces(tab), index => place_of(tab, css(":nth-child({index + 1} of .node)")))
}

// Returns the height at which each row of faces is drawn, from the top.
fn rows(tab: BrowserTab) -> List<F64> {
  var heights = List<F64>()
  for place in places(tab) {
    if not heights.has(place.y) { heights.push(place.y) }
  }

  heights.sort_with((a, b) => a < b)
  heights
}

fn outline_names(tab: BrowserTab, level: Int) -> List<Text> {
  tab.texts(css("[role=treeitem][aria-level='{level}']")).map(row => Text(row.cut(':').0))
}

test "hiding Auto-reply closes up the picture, moves the choice, and changes no figure" {
  tab = win_thursday()
  verdict = tab.texts(css(".verdict"))
  expect tab.has_text(css(".story"), "after 12 replies.") and tab.count(css(".met")) == 3
  expect not tab.is_checked(box) and hidden_count(tab) == ""
  expect faces(tab) == 13 and rows(tab).size == 9 and chosen(tab) == "Auto-reply 14:09"

  tab.click(box)
  expect hidden_count(tab) == "4 hidden" and spoken_label(tab) == "A family tree of 9 messages"
  expect faces(tab) == 9 and tab.count(css(".link")) == 8 and tab.count(css(".exception")) == 0
  expect rows(tab) == List.filled_by(8, row => 33.5 + 55.0 * F64(row))
  expect chosen(tab) == "Tom 13:53" and tab.texts(css(".chosen .name")) == ["Tom"]
  expect tab.has_text(css(".facts"), "It got 1 answer, and led to 1 reply in all.")
  expect tab.texts(css(".verdict")) == verdict
  expect tab.stored(:local, "records") == `{"stars":{"thursday":3}}`

  tab.click(box)
  expect faces(tab) == 13 and hidden_count(tab) == "" and chosen(tab) == "Tom 13:53"
}

test "hiding Auto-reply leaves just the people in the outline, and unticking brings all back" {
  set_time_limit(120s)
  tab = win_thursday()
  at_first = places(tab)
  tab.click(box)
  tab.click(outline_box)
  expect outline_names(tab, 1) == ["Maud"] and tab.count(css("[role=treeitem]")) == 9
  expect outline_names(tab, 2) == ["Kofi", "Dev", "Inés", "Priya", "Olga", "Hank", "Zara", "Tom"]
  tab.press_in(css("[role=tree]"), "home")
  tab.press("enter")
  expect tab.has_text(css(".facts"), "It got 9 answers, and led to 12 replies in all.")

  tab.click(box)
  expect tab.count(css("[role=treeitem]")) == 13 and chosen(tab) == "Maud 9:00"
  tab.click(outline_box)
  expect places(tab) == at_first and tab.count(css(".node-0.chosen")) == 1
}

test "a replay shows Auto-reply while the tree hides it, and the box is still ticked afterward" {
  tab = win_thursday()
  tab.click(box)
  tab.click("Watch the replay")
  tab.type(slider, "30")
  expect clock_of(tab) == "9:15" and figures(tab)[0] == "1"
  expect tab.texts(css(".feed :is(b, small)")) == ["Auto-reply", "9:14", "Maud", "9:00"]
  tab.click("Back to the report")
  expect tab.is_checked(box) and faces(tab) == 9 and chosen(tab) == "Tom 13:53"
}

test "Hide Auto-reply stays as it was left through other days, until the page is reloaded" {
  set_time_limit(120s)
  tab = start_day("Friday")
  hold_to_the_end(tab, "9:11")
  expect tab.texts(css(".goals b"))[1] == "13" and chosen(tab) == "Otto 14:26"
  tab.click(box)
  expect hidden_count(tab) == "1 hidden" and faces(tab) == 13 and chosen(tab) == "Otto 14:26"

  pick_and_start(tab, "Monday")
  finish_day(tab)
  expect faces(tab) == 111 and tab.is_visible(outline_box) and not tab.is_visible(box)

  pick_and_start(tab, "Friday")
  hold_to_the_end(tab, "9:11")
  expect tab.is_visible(box) and tab.is_checked(box) and faces(tab) == 13

  tab.reload()
  pick_and_start(tab, "Friday")
  hold_to_the_end(tab, "9:11")
  expect not tab.is_checked(box) and faces(tab) == 14
}

// Left alone, Auto-reply writes 57 of Thursday's replies, and 25 of those are answered.
test "the day without the player counts its own hidden messages, and says why Auto-reply stays" {
  tab = win_thursday()
  tab.click(box)
  tab.click("Without you")
  expect tab.is_checked(box) and hidden_count(tab) == "32 hidden"
  expect spoken_label(tab) == "A family tree of 232 messages" and tab.count(css(".link")) == 231
  expect tab.is_visible("Auto-reply stays where someone answered it.")
  expect tab.has_text(css(".comparison"), "would have been 263 replies by 17:00. You had 12.")
  expect tab.count(css(".chosen")) == 1 and not chosen(tab).starts_with("Auto-reply")

  // Message 1 is Auto-reply's first, which was answered.
  tab.click(box)
  expect faces(tab) == 264 and tab.count(css(".exception")) == 0
  tab.click(css(".node-1 > g"))
  tab.click(box)
  expect chosen(tab) == "Auto-reply 9:14" and tab.count(css(".chosen")) == 1
  tab.click(box)
  tab.click("Family tree")
  expect not tab.is_checked(box) and faces(tab) == 13
}

test "hiding Auto-reply keeps Maud's lone message, and the tree's boxes fit the smallest screens" {
  set_time_limit(120s)
  tab = start_day("Friday")
  hold_to_the_end(tab, "9:00")
  for (width, height) in [(320, 568), (375, 660), (667, 320)] {
    tab.resize(width, height)
    tab.focus(box)
    labels = tab.bounding_boxes(css(".options label"))
    tab.click(box)
    expect hidden_count(tab) == "0 hidden" and spoken_label(tab) == "A family tree of 1 message"
    expect faces(tab) == 1 and chosen(tab) == "Maud 9:00"
    expect tab.bounding_boxes(css(".options label")) == labels
    expect not tab.overflows_horizontally(css("html"))
    parts = tab.bounding_boxes(css(".options label, .hidden-count"))
    expect parts.size == 3
    for index, part in parts {
      expect part.height >= 12.0 and 0.0 <= part.x and part.x + part.width <= F64(width)
      expect not parts[..index].any(other => other.overlaps(part))
    }

    tab.click(box)
  }
}

test "the keys tick Hide Auto-reply, and the outline goes on from the message that's then chosen" {
  set_time_limit(120s)
  tab = win_thursday()
  tab.press_in(outline_box, "space")
  tab.press("tab")
  expect tab.is_focused(box)
  tab.press("space")
  expect tab.is_focused(box) and hidden_count(tab) == "4 hidden"
  expect tab.has_text(css("[role=treeitem][aria-selected=true]"), "Tom:")
  for key in ["tab", "up", "enter"] { tab.press(key) }
  expect chosen(tab) == "Zara 13:50"
  tab.press_in(box, "space")
  expect tab.count(css("[role=treeitem]")) == 13 and chosen(tab) == "Zara 13:50"
}

test "a mouse and a finger each tick Hide Auto-reply by its words, and untick it" {
  set_time_limit(120s)
  tab = open_on_touch_screen()
  tab.resize(320, 568)
  tab.tap("Thursday")
  tab.tap("Start Thursday")
  finish_day(tab)
  words = css(".hiding label")
  tab.focus(box)
  expect tab.bounding_box(words).height >= 24.0
  for count in ["32 hidden", ""] {
    click_at(tab, words, 80.0, 10.0)
    expect hidden_count(tab) == count
  }

  for count in ["32 hidden", ""] {
    wait(1s)
    tab.tap(words)
    expect hidden_count(tab) == count and not tab.overflows_horizontally(css("html"))
  }
}
