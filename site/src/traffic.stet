// Where the undelivered mail is: in the air, or piled above a desk until the pause ends.
import ./clock { closing_time }
import ./geometry { Point }
import ./office { Office }
import ./post { flight_ticks }

// One copy of a message, on its way to one desk. It starts small, so that the copies don't
// bury their author. `tilt` is in degrees.
pub data Flight { id: Size, desk: Size, place: Point, tilt: F64, scale: F64 }

// Returns where a copy is, `fraction` of a tick from now. Once it has landed, it stays put.
pub fn flight_of(office: Office, id: Size, desk: Size, fraction: F64) -> Flight {
  message = office.post.sent[id]
  from = geometry.desk_at(office.plan, message.author)
  to = geometry.tray_at(office.plan, desk, is_urgent: not message.is_in_thread())
  progress = min((F64(office.post.now - message.sent_at) + fraction) / F64(flight_ticks), 1.0)

  // It's thrown in an arc, which is highest halfway, and higher for a longer throw.
  lift = 4.0 * progress * (1.0 - progress)
  height = 18.0 + 0.09 * (to.x - from.x).abs()
  place = Point {
    x: from.x + (to.x - from.x) * progress,
    y: from.y + (to.y - from.y) * progress - height * lift,
  }

  tilt = lift * ((to.x - from.x) * 0.08).clamp(-28.0, 28.0)
  Flight { id, desk, place, tilt, scale: min(0.3 + progress, 0.9) }
}

// Returns each copy of the thread's messages that's still in the air.
pub fn flights(office: Office, fraction: F64) -> List<Flight> {
  claim if result.is_empty() {
    every id in 0..office.post.sent.size {
      every desk in 0..office.workers.size {
        not office.is_on_its_way(id, desk) or office.post.has_landed(id)
      }
    }
  }

  var found = List<Flight>()
  for id in office.post.delivered_at.size..office.post.sent.size {
    message = office.post.sent[id]
    if not message.is_in_thread() or office.post.has_landed(id) { continue }
    for desk in 0..office.workers.size {
      if office.post.directory.is_for(message, desk) {
        found.push(flight_of(office, id, desk, fraction))
      }
    }
  }

  found
}

// Returns how many of the thread's messages are being held above a desk.
pub fn pile_size(office: Office, desk: Size) -> Int {
  claim result >= 0
  claim (result > 0) == any id in 0..office.post.sent.size {
    office.is_on_its_way(id, desk) and office.post.has_landed(id)
  }

  var count = 0
  for id in office.post.delivered_at.size..office.post.sent.size {
    message = office.post.sent[id]
    is_held = message.is_in_thread() and office.post.has_landed(id)
    if is_held and office.post.directory.is_for(message, desk) { count += 1 }
  }

  count
}

// A pile that isn't red is blue.
pub fn has_red_pile(office: Office, desk: Size) -> Bool {
  // Letting go doesn't set off anyone whose pile is blue.
  claim if pile_size(office, desk) > 0 and not result {
    if office.after_tick(false) returns next { not is_set_off(office, next, desk) }
  }

  // It does set off everyone whose pile is red, unless the office closes first.
  claim if result and office.post.now + 1 < closing_time {
    if office.after_tick(false) returns next { is_set_off(office, next, desk) }
  }

  office.workers[desk].is_on_edge() and pile_size(office, desk) > 0
}

// The claims about letting go ask the game itself, and not the dots that the code goes by.
pub spec fn is_set_off(before: Office, after: Office, desk: Size) -> Bool {
  before.workers[desk].draft is none and after.workers[desk].draft is not none
}
