// One sentence about what matters most right now.
import ./clock { ticks_per_second, time_of_day }
import ./office { Office }
import ./traffic
import ./urgent { urgent_mail }

const all_clear = "It's safe to let go."

pub fn advice(office: Office, is_holding: Bool) -> Text {
  claim if result == all_clear and office.after_tick(false) returns next {
    every desk in 0..office.workers.size { not traffic.is_set_off(office, next, desk) }
  }

  if office.is_over() { return "The day is over." }
  if is_holding and has_pressing_mail(office) { return "Let go! Urgent mail can't wait." }

  now = office.post.now
  typing = office.workers.count(worker => worker.draft is not none and not worker.is_away(now))
  if typing > 0 {
    who = typing.with_noun("person is", "people are")
    return if is_holding {
      "{who} still typing."
    } else {
      "{who} typing. Hold, to catch what they send."
    }
  }

  if not traffic.flights(office, 0.0).is_empty() { return "There's mail about the mug in the air." }
  if not is_holding {
    // The piles stay until the first tick after letting go.
    if has_mug_mail_left(office) { return "Delivering the held mail." }
    return about_a_lull(office)
  }

  red = red_piles(office)
  if red > 0 {
    "Letting go now would set off {red.with_noun("reply", "replies")}."
  } else {
    all_clear
  }
}

fn has_pressing_mail(office: Office) -> Bool {
  urgent_mail(office).any(urgent => not urgent.is_delivered and urgent.spare <= ticks_per_second)
}

fn has_mug_mail_left(office: Office) -> Bool {
  office.post.sent[office.post.delivered_at.size..].any(message => message.is_in_thread())
}

fn red_piles(office: Office) -> Int {
  claim if result <= 0 {
    every desk in 0..office.workers.size {
      not office.workers[desk].is_on_edge() or traffic.pile_size(office, desk) == 0
    }
  }

  var count = 0
  for desk in 0..office.workers.size {
    if traffic.has_red_pile(office, desk) { count += 1 }
  }

  count
}

fn about_a_lull(office: Office) -> Text {
  // The office is called quiet only when no mug mail is on its way to anyone.
  proved require every id in 0..office.post.sent.size {
    every desk in 0..office.workers.size { not office.is_on_its_way(id, desk) }
  }

  waiting = office.workers.filter(worker => worker.draft is not none)
  next = waiting.min_by(worker => worker.seat.back_at) else return "All quiet."
  "Quiet for now, but {next.seat.person.title} is back at {time_of_day(next.seat.back_at)} with something to say."
}
