// One sentence about what matters most right now.
import ./clock { ticks_per_second, time_of_day }
import ./office { Office }
import ./score
import ./traffic

pub fn advice(office: Office, is_holding: Bool) -> Text {
  if office.ending is not none { return "The day is over." }
  if is_holding and has_pressing_mail(office) { return "Let go! Urgent mail can't wait." }

  now = office.post.now
  typing = office.workers.count(worker => worker.draft is not none and not worker.is_away(now))
  if typing > 0 {
    who = typing.with_noun("person is", "people are")
    return if is_holding {
      "{who} still typing."
    } else {
      "{who} typing. Hold, to catch what they send."
    }
  }

  if not traffic.flights(office, 0.0).is_empty() { return "There's mail about the mug in the air." }
  if not is_holding { return about_a_lull(office) }
  red = red_piles(office)
  if red > 0 {
    "Letting go now would set off {red.with_noun("reply", "replies")}."
  } else {
    "It's safe to let go."
  }
}

fn has_pressing_mail(office: Office) -> Bool {
  score.urgent_mail(office)
    .any(urgent => not urgent.is_delivered and urgent.spare <= ticks_per_second)
}

fn red_piles(office: Office) -> Int {
  var count = 0
  for desk, worker in office.workers {
    if worker.is_on_edge() and traffic.pile_size(office, desk) > 0 { count += 1 }
  }

  count
}

fn about_a_lull(office: Office) -> Text {
  waiting = office.workers.filter(worker => worker.draft is not none)
  next = waiting.min_by(worker => worker.seat.back_at) else return "All quiet."
  "Quiet for now, but {next.seat.person.title} is back at {time_of_day(next.seat.back_at)} with something to say."
}
