import ./pauses { Pause }
import ./players { play_day, play_rhythm }
import ./week { Day }

// Auto-reply wrote 1, 8 and 10, and Lucía and Ravi answered 1. It had rows -3 and 5 to itself.
test "a message of Auto-reply's that someone answered stays, and the others go" {
  office = play_day(:thursday, [Pause { from: 120, to: 960 }])
  nodes = tree_of(office)
  expect nodes.map(node => node.id)
    == [0, 1, 3, 4, 5, 6, 7, 9, 11, 12, 13, 14, 15, 16, 19, 20, 25, 26]
  expect nodes.map(node => node.row)
    == [0, 4, -2, -1, 2, 4, 1, -3, -4, 3, -2, 5, 2, 4, -5, -6, 6, 0]
  expect nodes.filter(node => node.parent == 1).map(node => node.id) == [6, 14]
  expect nearest_shown(office, 1) == 1 and nearest_shown(office, 10) == 6
}

test "with Auto-reply hidden, the other messages keep their parents and counts, and no row is empty" (
  day: Day,
  rhythm: List<u8>,
) {
  office = play_rhythm(day, rhythm)
  left = family.tree_of(office.post).filter(node => {
    node.children > 0 or office.plan.name_at(office.post.sent[node.id].author) != "Auto-reply"
  })

  nodes = tree_of(office)
  expect nodes.size == left.size and nodes[0].row == 0
  for index, node in nodes {
    expect node == Node { ..left[index], row: node.row }
    expect node.row == 0 or nodes.any(other => other.row == node.row - node.row.clamp(-1, 1))
  }
}
