// The day so far, in the shapes that the charts draw.
import ./clock { closing_time }
import ./office { Office }

pub data Pause { key from: Int, to: Int }

// Returns each run of paused ticks.
pub fn pauses(holds: [Bool]) -> List<Pause> {
  var found = List<Pause>(), from = 0
  for tick, is_held in holds {
    if not is_held {
      from = tick + 1
    } else if tick + 1 == holds.size or not holds[tick + 1] {
      found.push(Pause { from, to: tick + 1 })
    }
  }

  found
}

expect pauses([]).is_empty()

expect pauses([true, false, false, true, true])
  == [Pause { from: 0, to: 1 }, Pause { from: 3, to: 5 }]

pub const slot_ticks = 10

// Returns how many replies were sent in each slot of the day.
pub fn replies_by_slot(office: Office) -> List<Int> {
  var counts = List.filled(closing_time / slot_ticks, 0)
  for message in office.post.sent {
    if message.kind is :reply(_) { counts[(message.sent_at - 1) / slot_ticks] += 1 }
  }

  counts
}
