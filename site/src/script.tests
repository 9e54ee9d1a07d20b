import ./family
import ./pauses { left_alone }
import ./players { play_rhythm }
import ./week { Day }

test "what people say about themselves is true" (day: Day, rhythm: List<u8>) {
  office = play_rhythm(day, rhythm)
  for id, message in office.post.sent {
    parent = message.parent() else continue
    line = line_of(office, id)
    seat = office.plan.seats[message.author]
    expect (line == from_the_robot) == (seat.person == :robot)
    expect from_maud.has(line) == (seat.person == :maud)
    if from_latecomers.has(line) { expect seat.back_at > 0 }
    if line.text.starts_with("I just got") {
      expect line == about_a_bundle(office.post.bundle_size(message.author, parent))
    }
  }
}

test "a long thread goes from helpful to unhinged" {
  office = left_alone(Day.monday.plan())
  expect line_of(office, 0) == opening and helpful.has(line_of(office, 3))
  said = family.tree_of(office.post).map(node => line_of(office, node.id))
  expect said[..20].all(line => not unhinged.has(line)) and said.any(line => unhinged.has(line))
}
