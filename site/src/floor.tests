import test_tabs { BoundingBox, css, wait }
import ./helpers { open_still_picture, start_day, wait_for_tick, wait_until }
import ./week { Day }

with test_tabs

test "Monday's office shows who is where, with their tolerance and their filled dots" {
  tab = start_day("Monday")
  expect tab.texts(css(".desk .name"))
    == ["Gary", "Priya", "Maud", "Tom", "Bea", "Kofi", "Inés", "Dev"]
  expect tab.texts(css(".floor .label")) == ["sales@", "design@"]
  expect tab.count(css(".ines .slot")) == 4 and tab.count(css(".ines .mark")) == 3
  expect tab.count(css(".tom .slot")) == 2 and tab.count(css(".tom .mark")) == 0
  expect tab.has_text(css(".bea .away"), "11:00") and tab.count(css(".away")) == 2
}

// "Client is in the lobby" reaches Kofi's tray on tick 190. Unlike the sweeps below, this and the
// test for Tom look at a letter that can still be on time, early in a hold.
test "urgent mail that's held for Kofi doesn't hide his third dot" {
  set_time_limit(120s)
  tab = start_day("Monday")
  tab.set_frame_rate(5)
  wait_for_tick(tab, 181)
  tab.key_down("space")
  wait_for_tick(tab, 201)
  dots = tab.bounding_boxes(css(".kofi .slot"))
  tag = tab.bounding_box(css(".floor .urgent .tag"))
  expect dots.size == 3 and not tag.overlaps(dots[2])
}

// By 16:50, the urgent mail from after 9:00 has all landed, and the first wave has piled up.
test "nothing that stays put in the office covers anyone's dots" {
  set_time_limit(120s)
  day = each(Day.all)
  tab = start_day(day.title)
  tab.set_frame_rate(5)
  wait_for_tick(tab, 51)
  tab.key_down("space")
  wait_for_tick(tab, 941)
  expect tab.count(css(".floor .urgent")) == day.plan().errands.count(errand => errand.sent_at > 0)
  dots = tab.bounding_boxes(css(".floor .slot"))
  for thing in tab.bounding_boxes(css(".floor :is(.urgent, .pile, .label)")) {
    expect not dots.any(dot => dot.overlaps(thing))
  }
}

test "urgent mail that's held for Tom leaves his name, his dots and his red pile clear" {
  set_time_limit(120s)
  tab = start_day("Monday")
  wait_until(tab, "9:29")
  tab.key_down("space")
  wait_until(tab, "9:48")
  expect tab.texts(css(".tray-tom .provoking")) == ["3"] and tab.count(css(".tom .slot")) == 2
  letter = tab.bounding_box(css(".floor .urgent"))
  for part in tab.bounding_boxes(css(".tom .name, .tom .slot, .tray-tom .pile")) {
    expect not letter.overlaps(part)
  }
}

// A hold from 9:00 catches every letter, and one from 9:25 the tallest piles. A phone's names are
// larger.
test "no held urgent letter covers any name, dot or pile, or leaves the floor" {
  set_time_limit(120s)
  tab = start_day(each(Day.all).title)
  tab.set_frame_rate(5)
  if each(false, true) { wait_for_tick(tab, 51) }
  tab.key_down("space")
  wait(44.5s)
  for width in [375, 1280] {
    tab.resize(width, 800)
    floor = tab.bounding_box(css(".floor"))
    parts = tab.bounding_boxes(css(".floor :is(.name, .slot, .pile)"))
    for letter in tab.bounding_boxes(css(".floor .urgent")) {
      expect not parts.any(part => part.overlaps(letter))
      expect floor.x <= letter.x and letter.x + letter.width <= floor.x + floor.width
    }
  }
}

// A day that's left partway through a tick moves the picture's mail on a little.
test "nothing in any day's still picture covers a name or a dot" {
  set_time_limit(120s)
  tab = open_still_picture()
  tab.resize(each(375, 1280), 800)
  if each(false, true) {
    tab.click("Start Monday")
    wait(110ms)
  }

  for day in Day.all {
    tab.click(day.title)
    expect tab.count(css(".floor .flight")) > 0
    parts = tab.bounding_boxes(css(".floor :is(.name, .slot)"))
    things = css(".floor :is(.urgent, .flight, .pile, .ping text, .shout, .label, .draft, .away)")
    for thing in tab.bounding_boxes(things) { expect not parts.any(part => part.overlaps(thing)) }
  }
}

// The sweep below works out where shouts would be, and this looks at one as it's drawn.
test "Gary's thanks leave the label of sales clear" {
  set_time_limit(120s)
  tab = open_still_picture()
  shout = tab.bounding_box(css(".shout", text: "Thanks!"))
  expect not shout.overlaps(tab.bounding_box(css(".label", text: "sales@")))
}

// Maud's opening shout is moved to each desk in turn, and made as wide as the window.
test "no shout can cover a label, whoever says it and however long it is" {
  set_time_limit(120s)
  tab = start_day(each(Day.all).title)
  shout = tab.bounding_box(css(".shout"))
  lift = tab.bounding_box(css(".floor .maud .top")).y - shout.y
  labels = tab.bounding_boxes(css(".floor .label"))
  for desk in tab.bounding_boxes(css(".floor .desk .top")) {
    widest = BoundingBox { x: 0.0, y: desk.y - lift, width: 1280.0, height: shout.height }
    expect not labels.any(label => label.overlaps(widest))
  }
}
