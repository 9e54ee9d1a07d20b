import test_tabs { css, wait }
import ./helpers { start_day }

with test_tabs

test "the feed has the newest reply first, and marks those that are held" {
  tab = start_day("Monday")
  expect tab.texts(css(".feed b")) == ["Maud"] and tab.texts(css(".shout")) == ["My mug?"]
  wait(3.3s)
  tab.key_down("space")
  wait(600ms)
  expect tab.texts(css(".feed b")) == ["Priya", "Inés", "Kofi", "Gary", "Maud"]
  expect tab.texts(css(".feed small")) == ["9:37", "9:27", "held", "9:24", "held", "9:22", "9:00"]
}

test "urgent mail is listed until it's delivered" {
  tab = start_day("Monday")
  expect tab.is_visible("No urgent mail is waiting.")
  tab.key_down("space")
  wait(4s)
  expect tab.texts(css(".errand b")) == ["Approve payroll"]
  expect tab.texts(css(".errand small")) == ["Priya to Tom"]
  expect tab.texts(css(".errand strong")) == ["3.0 s"]
  wait(5s)
  expect tab.texts(css(".errand strong")) == ["Late", "4.5 s"]
  tab.key_up("space")
  wait(1s)
  expect tab.is_visible("No urgent mail is waiting.")
}

// By 14:30, six have been sent, and the last of them can still be on time.
test "a long hold leaves the newest urgent mail readable" {
  set_time_limit(120s)
  tab = start_day("Monday")
  tab.set_frame_rate(5)
  tab.key_down("space")
  wait(33s)
  expect tab.texts(css(".errand b")).last() == "Logo is upside down"
  for card in tab.bounding_boxes(css(".queue .errand")) { expect card.height >= 36.0 }
}
