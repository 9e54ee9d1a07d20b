// How a day turned out, as the stamp and the report put it.
import ./clock { ticks_per_second }
import ./office { Office }
import ./post { flight_ticks }
import ./score { Score }

pub table Outcome | stamp: Str      | headline: Str {
  won             | "Thread closed" | "Silence, at last."
  late            | "Thread closed" | "Quiet, but at a price."
  still_replying  | "Still going"   | "They're still replying."
  undelivered     | "Undelivered"   | "The mail didn't get through."
}

pub fn outcome_of(office: Office) -> Outcome {
  // People are blamed only if one of them is writing, or sent a reply within the last second.
  claim if result == :still_replying {
    (any worker in office.workers { worker.draft is not none }) or any message in office.post.sent {
      message.kind is :reply(_) and office.post.now - message.sent_at < ticks_per_second
    }
  }

  // Every other outcome says that the office is quiet.
  claim result == :still_replying or every worker in office.workers { worker.draft is none }

  // These two give a time of death, whatever became of the urgent mail.
  claim (result is :won | :late) == office.is_thread_dead()
  claim if result == :won { office.ending == :cleared }

  if office.has_thread_died() {
    return if Score(office).is_won() { :won } else { :late }
  }

  if is_anyone_replying(office) { :still_replying } else { :undelivered }
}

// Returns the tick on which the thread died. The day may have gone on, for urgent mail.
pub fn time_of_death(office: Office) -> Int {
  proved require office.is_thread_dead()

  // No mug mail was sent or delivered after that, and some was delivered just then.
  claim every id, message in office.post.sent {
    not message.is_in_thread()
      or (message.sent_at <= result and office.post.delivered_at[id] <= result)
  }

  claim any id, message in office.post.sent {
    message.is_in_thread() and office.post.delivered_at[id] == result
  }

  office.post.delivered_at[office.post.last_word()]
}

fn is_anyone_replying(office: Office) -> Bool {
  post = office.post
  office.workers.any(worker => worker.draft is not none)
    or post.sent.any(
      message => message.kind is :reply(_) and post.now < message.sent_at + flight_ticks
    )
}
