import ./players { holds_of }
import ./week { Day }

test "a replay has the office of every tick, as it was in play" (day: Day, rhythm: List<u8>) {
  holds = holds_of(rhythm)
  var office = Office(day.plan())
  var seen: List<Office> = [office]
  while office.ending is none {
    office.tick(holds.any(hold => hold.from <= office.post.now < hold.to))
    seen.push(office)
  }

  replay = Replay(office)
  expect replay.last_tick() == office.post.now
  for tick, then in seen { expect replay.offices[tick] == then }
}
