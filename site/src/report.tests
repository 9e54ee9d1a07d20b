import test_tabs { BrowserTab, css, wait }
import ./helpers {
  clock_of, figures, finish_day, hold_between, hold_to_the_end, start_day, wait_for_tick,
  wait_until, win_monday, win_monday_heavily,
}
import ./pauses { Pause, left_alone }
import ./players { play_day }

with test_tabs

test "a good Monday earns three stars, and leads on to Tuesday" {
  tab = start_day("Monday")
  win_monday(tab)
  expect tab.is_visible("The thread died at 11:35, after 6 replies. The mug was in the microwave.")
  expect tab.texts(css(".goals b")) == ["0 late", "6", "4.5 s"] and tab.count(css(".met")) == 3
  expect not tab.is_visible("Show me how")
  tab.click("On to Tuesday")
  expect tab.is_focused("Start Tuesday") and tab.is_visible("Do it with at most 12 replies")
}

test "a good Friday tells where the mug was, and leads on to no other day" {
  set_time_limit(120s)
  tab = start_day("Friday")
  for (from, to) in [
    ("9:22", "9:50"), ("10:02", "10:30"), ("11:35", "11:43"), ("12:57", "13:04"),
    ("13:16", "13:40"), ("14:03", "14:37"), ("14:49", "15:17"),
  ] {
    hold_between(tab, from, to)
  }

  finish_day(tab)
  expect tab.texts(css(".story p")) == [
    "The thread died at 15:17, after 17 replies. The mug was in Maud's other hand. She has emailed everyone to say so.",
  ]
  expect tab.texts(css(".goals b")) == ["0 late", "17", "15.7 s"] and tab.count(css(".met")) == 3
  expect tab.texts(css(".verdict button")) == ["Play Friday again", "Watch the replay"]
}

test "a heavy hand loses the third star" {
  tab = start_day("Monday")
  win_monday_heavily(tab)
  expect tab.texts(css(".met b")) == ["0 late", "6"]
  expect tab.texts(css(".goals b"))[2] == "8.0 s" and tab.is_visible("Show me how")
}

// The payroll is due at 10:10.
fn end_monday_with_payroll_late() -> BrowserTab {
  tab = start_day("Monday")
  hold_between(tab, "9:25", "10:15")
  hold_between(tab, "11:20", "11:35")
  tab
}

test "ending the thread doesn't win if the payroll was late" {
  tab = end_monday_with_payroll_late()
  wait(1s)
  expect tab.is_visible("Thread closed") and tab.count(css(".stamp.won")) == 0
  wait(1s)
  expect tab.is_visible("The thread died at 11:35, after 6 replies. But 1 urgent message was late.")
  expect tab.count(css(".met")) == 0
  expect tab.texts(css(".buttons button"))
    == ["Play Monday again", "Watch the replay", "Show me how"]
}

test "a day that's left alone is lost, and can be played again from the start" {
  tab = start_day("Monday")
  tab.set_frame_rate(5)
  wait(49s)
  expect tab.is_visible("Still going") and clock_of(tab) == "17:00"
  wait(1s)
  expect tab.texts(css(".story > *")) == [
    "They're still replying.",
    "The thread outlasted the day, with 110 replies. Hold while people type, and keep holding until the red bundles turn blue.",
  ]
  expect tab.texts(css(".goals b")) == ["not ended", "110", "0.0 s"]
  tab.click("Play Monday again")
  expect figures(tab) == ["0", "0.0 s", "0"]
}

// The hold begins at 16:10. Everyone has finished typing by 16:45, so letting go would have won.
test "a player who never lets go of the last bundle isn't told that people are still replying" {
  tab = start_day("Monday")
  tab.set_frame_rate(5)
  wait_for_tick(tab, 861)
  tab.key_down("space")
  wait_for_tick(tab, 951)
  expect tab.is_visible("It's safe to let go.")
  wait(1s)
  expect tab.texts(css(".stamp")) == ["Undelivered"]
  wait(2s)
  expect tab.texts(css(".story > *")) == [
    "The mail didn't get through.",
    "After 101 replies, nobody was writing at 17:00, but mail was still waiting. Let go before the day ends.",
  ]
}

test "pressing the space bar as the day ends doesn't skip the report" {
  tab = start_day("Monday")
  hold_to_the_end(tab, "9:00")
  tab.press("space")
  expect tab.is_visible(
    "After 0 replies, nobody was writing at 17:00, but mail was still waiting. 9 urgent messages were late, too."
  )
}

// The four are due on ticks 60, 140, 270 and 380, and arrive on 20, 151, 190 and 311.
test "the table of urgent mail says how early or late each one was" {
  tab = end_monday_with_payroll_late()
  wait(2s)
  tab.click("Urgent mail")
  expect tab.texts(css("td .badge"))
    == ["2.0 s to spare", "0.6 s late", "4.0 s to spare", "3.5 s to spare"]
  expect tab.is_visible("Sign the lease") and tab.is_visible("12:10")
  expect tab.is_visible("Bea to Priya")
}

test "the thread dies with its last mug mail, and the day goes on until the lease arrives" {
  tab = start_day("Monday")
  hold_between(tab, "9:30", "10:00")
  wait_until(tab, "11:29")
  expect not tab.is_visible("Thread closed")
  wait(1s)
  expect tab.is_visible("Thread closed") and clock_of(tab) == "11:30"
  wait(1s)
  expect tab.is_visible("The thread died at 11:28, after 6 replies. The mug was in the microwave.")
  expect tab.texts(css(".met b")) == ["0 late", "6", "3.0 s"]
  tab.click("Urgent mail")
  expect tab.texts(css("td"))[..4]
    == ["Your taxi is outside", "Kofi to Inés", "9:30", "2.0 s to spare"]
}

test "holding only urgent mail counts as pausing, but doesn't keep the thread alive" {
  (until, ending, goals, stars) = each(
    ("11:50", "The mug was in the microwave.", "0 late, 6, 5.1 s", 3),
    ("12:30", "But 1 urgent message was late.", "1 late, 6, 9.1 s", 0),
  )
  tab = start_day("Monday")
  hold_between(tab, "9:30", "10:00")
  hold_between(tab, "11:29", until)
  wait(2s)
  expect tab.texts(css(".story p")) == ["The thread died at 11:28, after 6 replies. {ending}"]
  expect tab.texts(css(".goals b")).join(", ") == goals and tab.count(css(".met")) == stars
}

// Bea's reply, which is the last mug mail, is due to land at 11:28.
fn hold_monday_to_the_end(from: Str) -> BrowserTab {
  tab = start_day("Monday")
  hold_between(tab, "9:30", "10:00")
  hold_between(tab, from, "17:00")
  tab
}

test "a thread that died is reported so, though urgent mail was held until 17:00" {
  tab = hold_monday_to_the_end("11:29")
  expect tab.texts(css(".stamp")) == ["Thread closed"] and tab.count(css(".stamp.won")) == 0
  wait(2s)
  expect tab.texts(css(".story > *")) == [
    "Quiet, but at a price.",
    "The thread died at 11:28, after 6 replies. But 6 urgent messages were late.",
  ]
  expect tab.texts(css(".goals b")) == ["6 late", "6", "36.1 s"]
  expect tab.count(css(".met, nav .lit")) == 0
}

test "a thread whose last reply was never let through didn't die" {
  tab = hold_monday_to_the_end("11:27")
  expect tab.texts(css(".stamp")) == ["Undelivered"]
  wait(2s)
  expect tab.texts(css(".story > *")) == [
    "The mail didn't get through.",
    "After 6 replies, nobody was writing at 17:00, but mail was still waiting. 6 urgent messages were late, too.",
  ]
  expect tab.texts(css(".goals b")) == ["not ended", "6", "36.3 s"]
}

// The first hold breaks the storm. The second may catch the latecomers' replies, the lease or both.
test "whenever the report gives a time of death, that's when mug mail last arrived" (
  delay: u8,
  length: u8,
) {
  from = 260 + Int(delay) % 64
  office = play_day(:monday, [Pause { from: 60, to: 120 }, Pause { from, to: from + length }])
  var last_arrival = 0
  for id, message in office.post.sent {
    if message.is_in_thread() {
      last_arrival = max(last_arrival, office.post.delivered_at[id])
    }
  }

  words = summary(:monday, office, Score(office))
  expect words.starts_with("The thread died at {time_of_day(last_arrival)},")
}

test "holding Maud's message until the dots have faded makes urgent mail late" {
  (day, death) = each(("Monday", "11:28, after 2"), ("Tuesday", "13:30, after 4"))
  tab = start_day(day)
  hold_between(tab, "9:00", "9:40")
  finish_day(tab)
  expect tab.texts(css(".story > *")) == [
    "Quiet, but at a price.",
    "The thread died at {death} replies. But 1 urgent message was late.",
  ]
  expect tab.count(css(".met")) == 0
}

test "holding Maud's message only until 9:20 leaves nothing late, and the storm still comes" {
  tab = start_day("Monday")
  hold_between(tab, "9:00", "9:20")
  finish_day(tab)
  expect tab.has_text(css(".story p"), "The thread outlasted the day, with 104 replies. Hold while")
  expect tab.count(css(".met")) == 0
}

test "only on Thursday and Friday, the advice adds that Auto-reply's bundle never turns blue" {
  day = each(Day.all)
  office = left_alone(day.plan())
  ending = if day is :thursday | :friday { "blue. Auto-reply's never does." } else { "blue." }
  expect summary(day, office, Score(office)).ends_with("until the red bundles turn {ending}")
}
