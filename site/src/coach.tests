import test_tabs { css }
import ./helpers { hold_between, start_day, wait_for_tick, wait_until }
import ./week { Day }

// Returns each new piece of advice on a Monday that's paused from tick 51 to `last_paused`.
fn advice_given(last_paused: Int) -> List<(Int, Text)> {
  var office = Office(Day.monday.plan()), given = List<(Int, Text)>()
  for tick in 1..=last_paused + 1 {
    is_holding = 50 < tick <= last_paused
    office.tick(is_holding)
    words = advice(office, is_holding)
    if not (given.last() is some((_, last)) and last == words) { given.push((tick, words)) }
  }

  given
}

test "the advice follows the first wave, from the opener to the lull" {
  expect advice_given(125) == [
    (1, "There's mail about the mug in the air."),
    (20, "4 people are typing. Hold, to catch what they send."),
    (45, "3 people are typing. Hold, to catch what they send."),
    (49, "2 people are typing. Hold, to catch what they send."),
    (51, "2 people are still typing."),
    (55, "1 person is still typing."),
    (75, "There's mail about the mug in the air."),
    (95, "Letting go now would set off 1 reply."),
    (99, "It's safe to let go."),
    (120, "Let go! Urgent mail can't wait."),
    (126, "Quiet for now, but Bea is back at 11:00 with something to say."),
  ]
}

test "when the advice says that it's safe, letting go sets nobody off" (
  day: Day,
  from: u8,
  length: u8,
) {
  var office = Office(day.plan())
  for tick in 0..Int(from) + length { office.tick(tick >= from) }
  if advice(office, true) != "It's safe to let go." { return }
  writing = office.workers.count(worker => worker.draft is not none)
  office.tick(false)
  expect office.workers.count(worker => worker.draft is not none) == writing
}

test "the office is all quiet while only urgent mail is on its way, and then the day is over"
    with test_tabs {
  tab = start_day("Monday")
  hold_between(tab, "9:30", "10:00")
  wait_until(tab, "11:29")
  expect tab.texts(css(".errand b")) == ["Sign the lease"] and tab.count(css(".flight, .pile")) == 0
  expect tab.texts(css(".coach")) == ["All quiet."]
  wait_until(tab, "11:30")
  expect tab.texts(css(".coach")) == ["The day is over."]
}

test "between letting go and the next tick, the advice doesn't call the office quiet"
    with test_tabs {
  tab = start_day("Monday")
  wait_for_tick(tab, 51)
  tab.key_down("space")
  wait_for_tick(tab, 97)
  tab.key_up("space")
  expect tab.count(css(".pile")) == 8 and tab.count(css(".provoking")) == 1
  expect tab.texts(css(".coach")) == ["Delivering the held mail."]
}
