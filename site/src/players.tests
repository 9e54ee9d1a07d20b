// Players for the tests. Each plays a day to its end, and returns the office as it's left.
import ./office { Office }
import ./pauses { Pause, play }
import ./post { flight_ticks }
import ./urgent { urgent_mail }
import ./week { Day }

pub fn play_day(day: Day, pauses: [Pause]) -> Office { play(day.plan(), pauses) }

// Holds and lets go by turns, for as many ticks as each number says, and then leaves the button.
pub fn play_rhythm(day: Day, rhythm: [u8]) -> Office { play_day(day, pauses_of(rhythm)) }

pub fn pauses_of(rhythm: [u8], from: Int = 0) -> List<Pause> {
  var pauses = List<Pause>(), now = from
  for index, length in rhythm {
    if index % 2 == 1 { pauses.push(Pause { from: now, to: now + length }) }
    now += length
  }

  pauses
}

// Plays as the page advises, with a human's margins: it lets go half a second before a deadline,
// and needs three tenths of a second to press again.
pub fn play_carefully(day: Day, from: Int = 30) -> Office {
  var office = Office(day.plan()), hands_off_until = from
  while not office.is_over() {
    if urgent_mail(office).any(urgent => not urgent.is_delivered and urgent.spare <= 10) {
      hands_off_until = max(hands_off_until, office.post.now + 6)
    }

    office.tick(office.post.now >= hands_off_until and is_worth_holding(office))
  }

  office
}

fn is_worth_holding(office: Office) -> Bool {
  post = office.post
  pending = post.sent[post.delivered_at.size..].filter(message => message.is_in_thread())
  if not pending.any(message => message.sent_at + flight_ticks <= post.now + 6) { return false }
  if pending.any(message => message.sent_at + flight_ticks > post.now) { return true }
  for desk, worker in office.workers {
    if worker.is_away(post.now) { continue }
    if worker.draft is not none { return true }
    is_target = pending.any(message => post.directory.is_for(message, desk))
    if is_target and worker.is_on_edge() and worker.dots > 0 { return true }
  }

  false
}
