import ./pauses { Pause, left_alone }
import ./players { pauses_of, play_day }
import ./week { Day }

test "a replay has the office of every tick, as it was in play" (day: Day, rhythm: List<u8>) {
  pauses = pauses_of(rhythm)
  var office = Office(day.plan())
  var seen: List<Office> = [office]
  while not office.is_over() {
    office.tick(pauses.any(pause => pause.from <= office.post.now < pause.to))
    seen.push(office)
  }

  replay = Replay(office)
  expect replay.last_tick() == office.post.now
  for tick, then in seen { expect replay.offices[tick] == then }
}

data Attempt { at: u16, rhythm: List<u8> }

test "a day that's taken over again and again is the one that its pauses give from 9:00" (
  day: Day,
  attempts: [Attempt; 3],
) {
  var pauses = List<Pause>(), office = left_alone(day.plan())
  for attempt in attempts {
    tick = Int(attempt.at) % office.post.now
    fresh = pauses_of(attempt.rhythm, from: tick)
    office = copy Replay(office).offices[tick]
    while not office.is_over() {
      office.tick(fresh.any(pause => pause.from <= office.post.now < pause.to))
    }

    pauses = pauses.map(pause => Pause { ..pause, to: min(pause.to, tick) }) + fresh
    expect office == play_day(day, pauses)
  }
}
