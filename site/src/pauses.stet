// A day's pauses as spans of time, and the day that they give.
import ./office { Office }
import ./plan { Plan }

// The mail is paused on the ticks after `from`, up to and including `to`.
pub data Pause { key from: Int, to: Int }

// Returns each run of paused ticks in an office's log.
pub fn pauses_in(log: [Bool]) -> List<Pause> {
  var found = List<Pause>(), from = 0
  for tick, is_paused in log {
    if not is_paused {
      from = tick + 1
    } else if tick + 1 == log.size or not log[tick + 1] {
      found.push(Pause { from, to: tick + 1 })
    }
  }

  found
}

expect pauses_in([]).is_empty()

expect pauses_in([true, false, false, true, true])
  == [Pause { from: 0, to: 1 }, Pause { from: 3, to: 5 }]

// Returns the office at the end of a day with these pauses.
pub fn play(plan: Plan, pauses: [Pause]) -> Office {
  var office = Office(plan)
  while not office.is_over() {
    office.tick(pauses.any(pause => pause.from <= office.post.now < pause.to))
  }

  office
}

pub fn left_alone(plan: Plan) -> Office { play(plan, []) }
