import ./week { Day }

test "a copy flies from its author's desk to its reader's tray, and waits there" {
  plan = Day.monday.plan()
  var office = Office(plan)
  expect flight_of(office, 0, 7, 0.0).place == geometry.desk_at(plan, 2)
  for _ in 0..50 { office.tick(true) }
  (place, tray) = (flight_of(office, 0, 7, 0.5).place, geometry.tray_at(plan, 7))
  expect (place.x - tray.x).abs() + (place.y - tray.y).abs() < 0.001
}

test "every copy is in the air, in a pile or in an inbox" (day: Day, from: u8, length: u8) {
  var office = Office(day.plan())
  for tick in 0..Int(from) + length { office.tick(tick >= from) }
  (post, in_the_air) = (office.post, flights(office, 0.0))
  for desk, inbox in post.inboxes {
    addressed =
      post.sent.count(message => message.is_in_thread() and post.directory.is_for(message, desk))
    received = inbox.count(id => post.sent[id].is_in_thread())
    expect addressed
      == in_the_air.count(flight => flight.desk == desk) + pile_size(office, desk) + received
  }
}
