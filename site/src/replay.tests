import ./players { Hold, holds_of, play_holds }
import ./week { Day }

test "a replay has the office of every tick, as it was in play" (day: Day, rhythm: List<u8>) {
  holds = holds_of(rhythm)
  var office = Office(day.plan())
  var seen: List<Office> = [office]
  while not office.is_over() {
    office.tick(holds.any(hold => hold.from <= office.post.now < hold.to))
    seen.push(office)
  }

  replay = Replay(office)
  expect replay.last_tick() == office.post.now
  for tick, then in seen { expect replay.offices[tick] == then }
}

data Attempt { at: u16, rhythm: List<u8> }

test "a day that's taken over again and again is the one that its pauses give from 9:00" (
  day: Day,
  attempts: [Attempt; 3],
) {
  var holds = List<Hold>(), office = play_holds(day, [])
  for attempt in attempts {
    tick = Int(attempt.at) % office.post.now
    fresh = holds_of(attempt.rhythm, from: tick)
    office = copy Replay(office).offices[tick]
    while not office.is_over() {
      office.tick(fresh.any(hold => hold.from <= office.post.now < hold.to))
    }

    holds = holds.map(hold => Hold { ..hold, to: min(hold.to, tick) }) + fresh
    expect office == play_holds(day, holds)
  }
}
