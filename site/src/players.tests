// Players for the tests. Each plays a day to its end, and returns the office as it's left.
import ./office { Office }
import ./plan { Plan }
import ./post { flight_ticks }
import ./urgent { urgent_mail }
import ./week { Day }

pub data Hold { from: Int, to: Int }

// Pauses the mail on the ticks after each `from`, up to and including its `to`.
pub fn play_holds(day: Day, holds: [Hold]) -> Office { play_plan(day.plan(), holds) }

pub fn play_plan(plan: Plan, holds: [Hold]) -> Office {
  var office = Office(plan)
  while not office.is_over() {
    office.tick(holds.any(hold => hold.from <= office.post.now < hold.to))
  }

  office
}

// Holds and lets go by turns, for as many ticks as each number says, and then leaves the button.
pub fn play_rhythm(day: Day, rhythm: [u8]) -> Office { play_holds(day, holds_of(rhythm)) }

pub fn holds_of(rhythm: [u8], from: Int = 0) -> List<Hold> {
  var holds = List<Hold>(), now = from
  for index, length in rhythm {
    if index % 2 == 1 { holds.push(Hold { from: now, to: now + length }) }
    now += length
  }

  holds
}

// Plays as the page advises, with a human's margins: it lets go half a second before a deadline,
// and needs three tenths of a second to press again.
pub fn play_carefully(day: Day, from: Int = 30) -> Office {
  var office = Office(day.plan()), hands_off_until = from
  while not office.is_over() {
    if urgent_mail(office).any(urgent => not urgent.is_delivered and urgent.spare <= 10) {
      hands_off_until = max(hands_off_until, office.post.now + 6)
    }

    office.tick(office.post.now >= hands_off_until and is_worth_holding(office))
  }

  office
}

fn is_worth_holding(office: Office) -> Bool {
  post = office.post
  pending = post.sent[post.delivered_at.size..].filter(message => message.is_in_thread())
  if not pending.any(message => message.sent_at + flight_ticks <= post.now + 6) { return false }
  if pending.any(message => message.sent_at + flight_ticks > post.now) { return true }
  for desk, worker in office.workers {
    if worker.is_away(post.now) { continue }
    if worker.draft is not none { return true }
    is_target = pending.any(message => post.directory.is_for(message, desk))
    if is_target and worker.is_on_edge() and worker.dots > 0 { return true }
  }

  false
}
