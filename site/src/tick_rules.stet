// What one tick does to an office, as Office.tick claims it. `before` and `after` are the office on
// either side of that tick. The rules have their own numbers, so that they'd catch a wrong one in
// the code.
import ./clock { closing_time, ticks_per_second }
import ./message { Message }
import ./office { Office }

// The button and the mail.

// The log of pauses is true, and a day that's over stays as it was.
pub spec fn logs_the_pause(before: Office, after: Office, is_paused: Bool) -> Bool {
  if before.ending is none {
    after.pause_log == before.pause_log + [is_paused]
  } else {
    identical(after, before)
  }
}

// The plan, and what has been sent, are never dropped or changed.
pub spec fn keeps_what_was_sent(before: Office, after: Office) -> Bool {
  after.plan == before.plan
    and after.post.sent.size >= before.post.sent.size
    and every id, message in before.post.sent { after.post.sent[id] == message }
}

// Nothing arrives while the button is held, until the office closes. Once it's let go, nothing is
// kept waiting.
pub spec fn delivers_unless_paused(before: Office, after: Office, is_paused: Bool) -> Bool {
  if is_paused {
    if after.post.now < closing_time { after.post.inboxes == before.post.inboxes }
  } else {
    after.post.is_holding_nothing()
  }
}

// Mug mail reaches a desk exactly when some is due there and the mail isn't paused.
pub spec fn brings_the_mug_mail_that_is_due(
  before: Office,
  after: Office,
  is_paused: Bool,
) -> Bool {
  every desk in 0..after.workers.size {
    if is_mail_read(before, after) {
      after.post.has_new_mail(desk) == (not is_paused and before.has_mail_due(desk))
    }
  }
}

// The dots.

// Mug mail that reaches someone who isn't writing fills a dot, and their quiet starts over.
pub spec fn fills_a_dot_for_mug_mail(before: Office, after: Office) -> Bool {
  every desk, was in before.workers {
    if is_mail_read(before, after) and was.draft is none and after.post.has_new_mail(desk) {
      after.workers[desk].dots == was.dots + 1
        and after.workers[desk].quiet_ticks
          == if after.post.now < was.seat.back_at or was.is_on_edge() { 0 } else { 1 }
    }
  }
}

// A dot fills only as mug mail that was due is let through, and a bundle of any size fills just
// one. Unlike the rules on either side of it, this holds at 17:00 too.
pub spec fn fills_no_other_dot(before: Office, after: Office, is_paused: Bool) -> Bool {
  every desk, was in before.workers {
    if after.workers[desk].dots > was.dots {
      after.workers[desk].dots == was.dots + 1
        and after.post.has_new_mail(desk)
        and not is_paused
        and before.has_mail_due(desk)
    }
  }
}

// Without mug mail, a dot fades for each four seconds that someone spends at their desk.
pub spec fn fades_a_dot_in_quiet(before: Office, after: Office) -> Bool {
  every desk, was in before.workers {
    if is_mail_read(before, after) and was.draft is none and not after.post.has_new_mail(desk) {
      worker = after.workers[desk]
      if after.post.now < was.seat.back_at or was.dots == 0 {
        worker == was
      } else if was.quiet_ticks + 1 >= 4 * ticks_per_second {
        worker.dots == was.dots - 1 and worker.quiet_ticks == 0
      } else {
        worker.dots == was.dots and worker.quiet_ticks == was.quiet_ticks + 1
      }
    }
  }
}

// The replies.

// When someone's dots fill, they start on a reply to the last mug mail that they got. It takes
// their typing time, counting from this tick, or from when they're back.
pub spec fn starts_a_reply_at_full_dots(before: Office, after: Office) -> Bool {
  every desk, was in before.workers {
    if is_mail_read(before, after)
        and was.draft is none
        and after.workers[desk].draft is some(draft) {
      after.post.is_last_mug_mail(desk, draft.parent)
        and after.workers[desk].sends_at(after.post.now)
          == max(after.post.now, was.seat.back_at) + was.seat.person.typing - 1
    }
  }
}

// Nothing delays or changes that reply. When its tick comes it's sent, and their dots empty.
pub spec fn sends_each_reply_on_time(before: Office, after: Office) -> Bool {
  every desk, was in before.workers {
    if before.ending is none and was.draft is some(draft) {
      (worker, now) = (after.workers[desk], after.post.now)
      if was.sends_at(before.post.now) == now {
        after.post.sent.has(Message { author: desk, kind: :reply(draft.parent), sent_at: now })
          and worker.dots == 0
      } else {
        worker.draft?.parent == draft.parent
          and worker.sends_at(now) == was.sends_at(before.post.now)
      }
    }
  }
}

// Each new reply is from someone whose dots were full, and are now empty.
pub spec fn sends_no_other_reply(before: Office, after: Office) -> Bool {
  every id in before.post.sent.size..after.post.sent.size {
    if after.post.sent[id].kind is :reply(parent) {
      author = after.post.sent[id].author
      was = before.workers[author]
      was.dots == was.seat.person.tolerance
        and was.draft?.parent == parent
        and after.workers[author].dots == 0
    }
  }
}

// Mail is read on every tick of the day, except for what's delivered because the office is closing.
spec fn is_mail_read(before: Office, after: Office) -> Bool {
  before.ending is none and after.ending != :out_of_time
}
