import ./hiding
import ./pauses { Pause }
import ./players { play_day, play_rhythm }
import ./week { Day }

// The four who are on edge answer the opener, and so do Bea and Dev when they get back. Messages 1,
// 2, 7 and 10 are urgent.
test "a well-played Monday is six replies to the opener" {
  office = play_day(:monday, [Pause { from: 50, to: 110 }, Pause { from: 280, to: 310 }])
  nodes = tree_of(office.post)
  expect nodes.map(node => node.id) == [0, 3, 4, 5, 6, 8, 9]
  expect nodes[1..].all(node => node.parent == 0 and node.descendants == 0)
  expect nodes[0].children == 6 and nodes[0].descendants == 6
}

test "a tree's counts of answers and replies agree with each message's ancestry" (
  day: Day,
  rhythm: List<u8>,
) {
  post = play_rhythm(day, rhythm).post
  nodes = tree_of(post)
  var descendants = List.filled(post.sent.size, 0)
  for node in nodes {
    line = ancestry(post, node.id)
    expect line.first() == 0 and line.last() == node.id
    for id in line[..line.size - 1] { descendants[id] += 1 }
  }

  for node in nodes {
    expect node.descendants == descendants[node.id]
    expect node.children == nodes.count(other => other.parent == node.id)
  }
}

// A reply's line goes up or down from its parent to its own row, and then along that row.
data Link { parent: Size, from: Int, to: Int, parent_row: Int, row: Int }

fn links_of(post: Post, nodes: [Node]) -> List<Link> {
  rows = Map.of(nodes, node => (node.id, node.row))
  nodes.filter_map(node => {
    parent = try node.parent
    (from, to) = (post.sent[parent].sent_at, post.sent[node.id].sent_at)
    Link { parent, from, to, parent_row: try rows.get(parent), row: node.row }
  })
}

test "no two messages of a tree touch, and no line crosses another" (day: Day, rhythm: List<u8>) {
  post = play_rhythm(day, rhythm).post
  expect_no_crossings(links_of(post, tree_of(post)))
}

test "no messages touch and no lines cross once Auto-reply is hidden and the rows close up" (
  rhythm: List<u8>,
) {
  office = play_rhythm(each(Day.thursday, Day.friday), rhythm)
  expect_no_crossings(links_of(office.post, hiding.tree_of(office)))
}

fn expect_no_crossings(links: [Link]) {
  for index, link in links {
    (low, high) = (min(link.row, link.parent_row), max(link.row, link.parent_row))
    for other_index, other in links {
      if index == other_index { continue }
      if link.row == other.row {
        expect (link.to - other.to).abs() >= clearance
        expect link.to <= other.from or other.to <= link.from
      } else if low < other.row < high and other.parent != link.parent {
        expect link.from < other.from or link.from > other.to
      }
    }
  }
}
