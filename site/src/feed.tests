import test_tabs { css, wait }
import ./helpers { start_day, wait_for_tick }
import ./week { Day }

with test_tabs

test "the feed has the newest reply first, and marks those that are held" {
  tab = start_day("Monday")
  expect tab.texts(css(".feed b")) == ["Maud"] and tab.texts(css(".shout")) == ["My mug?"]

  // Gary's reply has landed by then, and the next two land during the hold.
  wait_for_tick(tab, 67)
  tab.key_down("space")
  wait_for_tick(tab, 79)
  expect tab.texts(css(".feed b")) == ["Priya", "Inés", "Kofi", "Gary", "Maud"]
  expect tab.texts(css(".feed small")) == ["9:37", "9:27", "held", "9:24", "held", "9:22", "9:00"]
}

test "urgent mail is listed until it's delivered" {
  tab = start_day("Monday")
  expect tab.texts(css(".errand b")) == ["Your taxi is outside"]
  wait(1s)
  expect tab.is_visible("No urgent mail is waiting.")
  tab.key_down("space")
  wait(3s)
  expect tab.texts(css(".errand b")) == ["Approve payroll"]
  expect tab.texts(css(".errand small")) == ["Priya to Tom"]
  expect tab.texts(css(".errand strong")) == ["3.0 s"]
  wait(5s)
  expect tab.texts(css(".errand strong")) == ["Late", "4.5 s"]
  tab.key_up("space")
  wait(1s)
  expect tab.is_visible("No urgent mail is waiting.")
}

// By 14:30, seven have been sent, and the last of them can still be on time.
test "a long hold leaves the newest urgent mail readable" {
  set_time_limit(120s)
  tab = start_day("Monday")
  tab.set_frame_rate(5)
  tab.key_down("space")
  wait(33s)
  expect tab.texts(css(".errand b")).last() == "Logo is upside down"
  for card in tab.bounding_boxes(css(".queue .errand")) { expect card.height >= 36.0 }
}

// Wednesday has the most urgent mail.
test "however long the hold, each urgent message's card has room for its words" {
  set_time_limit(120s)
  (width, height) = each((375, 660), (844, 390), (1280, 800))
  tab = start_day("Wednesday")
  tab.resize(width, height)
  tab.set_frame_rate(5)
  tab.key_down("space")
  for _ in 0..15 {
    wait(3s)
    cards = tab.bounding_boxes(css(".queue .errand"))
    for index, words in tab.bounding_boxes(css(".queue .errand p")) {
      expect words.height <= cards[index].height
    }
  }
}

// The most are waiting just after one is sent.
test "however long the hold, urgent mail that can still be on time is listed" {
  set_time_limit(120s)
  day = each(Day.all)
  tab = start_day(day.title)
  tab.key_down("space")
  var now = 1
  for latest in day.plan().errands {
    wait(50ms * (latest.sent_at - now))
    now = latest.sent_at
    listed = tab.texts(css(".errand b"))
    for errand in day.plan().errands {
      if errand.sent_at <= now <= errand.due() { expect listed.has(errand.subject) }
    }
  }
}
