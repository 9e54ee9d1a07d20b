// How a day turned out. The stars, the stamp, the first goal and the report all go by its Outcome.
import ./clock { ticks_per_second }
import ./office { Office }
import ./post { flight_ticks }
import ./urgent { urgent_mail }

// In the first two, the thread died on the tick `died_at`, though the day may have gone on. It's
// then lost if urgent mail was late, or was still waiting at 17:00. In the last two, it didn't die.
pub type Outcome =
  | won(died_at: Int)
  | lost_on_urgent_mail(died_at: Int)
  | still_replying
  | undelivered

pub fn Outcome.died_at(self) -> Int? {
  if self is :won(tick) | :lost_on_urgent_mail(tick) { tick } else { none }
}

pub table stamp_of(outcome: Outcome) -> Str {
  :won(_) or :lost_on_urgent_mail(_) => "Thread closed"
  :still_replying                    => "Still going"
  :undelivered                       => "Undelivered"
}

pub table headline_of(outcome: Outcome) -> Str {
  :won(_)                 => "Silence, at last."
  :lost_on_urgent_mail(_) => "Quiet, but at a price."
  :still_replying         => "They're still replying."
  :undelivered            => "The mail didn't get through."
}

// A day that isn't over hasn't been won, and is judged as it stands.
pub fn outcome_of(office: Office) -> Outcome {
  // A day is won exactly when it's cleared, with all urgent mail on time. This goes by the plan, so
  // mail that was never sent is late.
  claim (result is :won(_))
    == (office.ending == :cleared and every index, errand in office.plan.errands {
      errand.sent_at >= office.post.now
        or has_arrived_by(office, index, errand.sent_at + errand.allowed)
    })

  // There's a time of death exactly when the thread is dead, whatever became of the urgent mail.
  claim (result.died_at() is not none) == is_thread_dead(office)
  claim if result.died_at() is some(tick) { is_last_mug_delivery(office, tick) }

  // People are blamed only if one of them is writing, or sent a reply within the last second.
  claim if result == :still_replying {
    (any worker in office.workers { worker.draft is not none }) or any message in office.post.sent {
      message.kind is :reply(_) and office.post.now - message.sent_at < ticks_per_second
    }
  }

  // Every other outcome says that the office is quiet.
  claim result == :still_replying or every worker in office.workers { worker.draft is none }

  if not has_thread_died(office) {
    return if is_anyone_replying(office) { :still_replying } else { :undelivered }
  }

  died_at = office.post.delivered_at[office.post.last_word()]
  letters = urgent_mail(office)

  // This step is only here to help prove when a day is won.
  prove every id, time in office.post.delivered_at {
    if office.post.sent[id].kind is :urgent(_, index) {
      errand = office.plan.errands[index]
      time <= errand.sent_at + errand.allowed or any urgent in letters { urgent.is_late() }
    }
  }

  is_won = office.ending == :cleared and not letters.any(urgent => urgent.is_late())
  if is_won { :won(died_at) } else { :lost_on_urgent_mail(died_at) }
}

fn has_thread_died(office: Office) -> Bool {
  claim result == is_thread_dead(office)

  // Mail is delivered in order, so only the last word needs a look.
  post = office.post
  last = post.last_word()
  time = post.delivered_at.get(last) else return false
  was_let_through =
    time >= post.sent[last].sent_at + flight_ticks and not office.pause_log[time - 1]
  was_let_through and office.workers.all(worker => worker.draft is none)
}

fn is_anyone_replying(office: Office) -> Bool {
  last = office.post.sent[office.post.last_word()]
  (last.kind is :reply(_) and office.post.now < last.sent_at + flight_ticks)
    or office.workers.any(worker => worker.draft is not none)
}

// Whether nobody is writing, and all the mug mail has crossed the office and been let through.
// Being delivered because the office is closing doesn't count.
spec fn is_thread_dead(office: Office) -> Bool {
  (every worker in office.workers { worker.draft is none })
    and every id, message in office.post.sent {
      if message.is_in_thread() {
        office.post.delivered_at.get(id) is some(time)
          and time >= message.sent_at + ticks_per_second
          and not office.pause_log[time - 1]
      }
    }
}

// Whether some mug mail was delivered on this tick, and none was sent or delivered after it.
spec fn is_last_mug_delivery(office: Office, tick: Int) -> Bool {
  (any id, message in office.post.sent {
    message.is_in_thread() and office.post.delivered_at[id] == tick
  })
    and every id, message in office.post.sent {
      not message.is_in_thread()
        or (message.sent_at <= tick and office.post.delivered_at[id] <= tick)
    }
}

spec fn has_arrived_by(office: Office, errand: Size, deadline: Int) -> Bool {
  any id, time in office.post.delivered_at {
    office.post.sent[id].is_errand(errand) and time <= deadline
  }
}
