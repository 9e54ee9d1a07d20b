// The moments of a day that are worth a second look.
import ./clock { ticks_per_second }
import ./office { Office }
import ./people { Person }
import ./plan { Errand }
import ./replay { Replay, was_paused }
import ./urgent { urgent_mail }

// `messages` is how much mug mail the next tick delivered, and `set_off` is whose dots that filled.
pub type Event = late(errand: Errand) | letting_go(messages: Int, set_off: List<Person>)

// A late message's tick is when it was due, and a letting go's is the last of its hold.
pub data Moment { tick: Int, event: Event }

pub fn moments_of(replay: Replay) -> List<Moment> {
  claim every later in 0..result.size {
    every earlier in 0..later {
      result[earlier].tick < result[later].tick
        or (result[earlier].tick == result[later].tick and result[earlier].event is :late(_))
    }
  }

  late = urgent_mail(replay.offices[replay.last_tick()]).filter(urgent => urgent.is_late())
  var found = List<Moment>()
  for tick in 0..replay.last_tick() {
    for urgent in late {
      if urgent.errand.due() == tick { found.push(Moment { tick, event: :late(urgent.errand) }) }
    }

    if was_paused(replay.offices[tick]) and not replay.offices[tick + 1].pause_log[tick] {
      found.push(Moment { tick, event: letting_go(replay.offices[tick], replay.offices[tick + 1]) })
    }
  }

  found
}

fn letting_go(before: Office, after: Office) -> Event {
  delivered = after.post.sent[before.post.delivered_at.size..after.post.delivered_at.size]
  var set_off = List<Person>()
  for desk, worker in after.workers {
    if before.workers[desk].draft is none and worker.draft is not none {
      set_off.push(worker.seat.person)
    }
  }

  :letting_go(delivered.count(message => message.is_in_thread()), set_off)
}

// Where the replay stops for it. A late message can still be saved from there.
pub fn Moment.stop(self) -> Int {
  if @event is :late(_) { @tick - ticks_per_second } else { @tick }
}

pub fn Event.words(self) -> Text {
  match self {
    :late(errand) => "“{errand.subject}” to {errand.to.title} was late."
    :letting_go(messages, set_off) => {
      mail: Text = if messages == 0 {
        "no mug mail"
      } else {
        messages.with_noun("message", "messages")
      }

      "Letting go delivered {mail}, and set off {names_of(set_off)}."
    }
  }
}

fn names_of(people: [Person]) -> Text {
  last = people.last() else return "nobody"
  others = people[..people.size - 1].map(person => Text(person.title))
  if others.is_empty() { last.title } else { "{others.join(", ")} and {last.title}" }
}
