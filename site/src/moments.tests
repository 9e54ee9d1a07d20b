import ./clock { at, closing_time, time_of_day }
import ./pauses { Pause, pauses_in }
import ./players { play_day, play_rhythm }
import ./week { Day }

fn listed(day: Day, spans: [(Int, Int)]) -> List<Text> {
  office = play_day(day, spans.map(((from, to)) => Pause { from, to }))
  moments_of(Replay(office)).map(moment => "{time_of_day(moment.tick)} {moment.event.words()}")
}

test "a letting go counts messages and not copies, and names people in desk order" {
  expect listed(:friday, [(at(9, minute: 22), at(9, minute: 40))]) == [
    "9:40 Letting go delivered 4 messages, and set off Yuki, The CEO, Kofi, Ravi and Auto-reply.",
  ]
}

test "letting go of only urgent mail is listed too" {
  expect listed(:monday, [(60, 120), (at(11, minute: 29), at(11, minute: 50))]) == [
    "10:00 Letting go delivered 4 messages, and set off nobody.",
    "11:50 Letting go delivered no mug mail, and set off nobody.",
  ]
}

// The taxi is due on tick 60. Bea and Dev are away, and their dots fill all the same.
test "late mail comes first in a tie, and mail that arrives just as it's due isn't listed" {
  bundle = "Letting go delivered 1 message, and set off Gary, Priya, Bea, Kofi, Inés and Dev."
  expect listed(:monday, [(0, 60)])
    == ["9:30 “Your taxi is outside” to Inés was late.", "9:30 {bundle}"]
  expect listed(:monday, [(0, 59)]) == ["9:29 {bundle}"]
}

test "a hold that lasts until 17:00 has no entry, but one that ends a tick sooner has" {
  all_day = listed(:friday, [(0, closing_time)])
  expect all_day.size == 12 and all_day.all(words => words.ends_with("was late."))
  expect all_day[0].starts_with("9:55 ") and all_day[11].starts_with("16:10 ")

  nearly = listed(:friday, [(0, closing_time - 1)])
  expect nearly[..12] == all_day and nearly[12].starts_with("16:59 Letting go delivered 1 message,")
}

// This goes by the records of the finished day, where the code compares one tick with the next.
test "the moments agree with what was sent and delivered" (day: Day, rhythm: List<u8>) {
  office = play_rhythm(day, rhythm)
  post = office.post
  var expected = List<Moment>(), arrivals = List<Int>()
  for id, message in post.sent {
    if message.kind is :urgent(_, index) {
      errand = office.plan.errands[index]
      if post.delivered_at[id] > errand.due() {
        expected.push(Moment { tick: errand.due(), event: :late(errand) })
      }
    } else {
      arrivals.push(post.delivered_at[id])
    }
  }

  for pause in pauses_in(office.pause_log).filter(pause => pause.to < closing_time) {
    var set_off = List<Person>()
    for desk, worker in office.workers {
      var answered = post.sent.filter(sent => sent.author == desk).filter_map(sent => sent.parent())
      if worker.draft is some(draft) { answered.push(draft.parent) }
      if answered.any(id => post.delivered_at[id] == pause.to + 1) {
        set_off.push(worker.seat.person)
      }
    }

    messages = arrivals.count(time => time == pause.to + 1)
    expected.push(Moment { tick: pause.to, event: :letting_go(messages, set_off) })
  }

  expect moments_of(Replay(office)) == expected.sorted_by(moment => moment.tick)
}
