import test_tabs { BrowserTab, css, wait }
import ./helpers { hold_to_the_end, start_day }
import ./week { Day }

with test_tabs

// The longest threads are those without the player. An outline opens at the last word.
fn open_long_outline(day: Str) -> BrowserTab {
  tab = start_day(day)
  hold_to_the_end(tab, "9:00")
  tab.click("Without you")
  tab.click("Show as an outline")
  wait(1s)
  tab
}

test "on a phone, the last word of Friday's outline can be read" {
  set_time_limit(120s)
  tab = open_long_outline("Friday")
  tab.resize(375, 660)
  expect tab.bounding_box(css("[role=treeitem][aria-selected=true] .tree-text")).width >= 150.0
}

test "an outline's row keeps half its width for words, and is still further in than its parent" {
  set_time_limit(120s)
  tab = open_long_outline(each(Day.all).title)
  for width in [320, 900, 1280] {
    tab.resize(width, 660)
    tree = tab.bounding_box(css("[role=tree]"))
    for words in tab.bounding_boxes(css(".tree-text")) {
      expect words.x <= tree.x + tree.width / 2.0
    }

    level = tab.attribute(css("[role=treeitem][aria-selected=true]"), "aria-level")?.to_int()
      else panic("no level")
    reply = tab.bounding_box(css("[role=treeitem][aria-selected=true] .tree-text"))
    parent = tab.bounding_boxes(css("[aria-level='{level - 1}'] .tree-text"))[0]
    expect reply.x >= parent.x + 3.0
  }
}
