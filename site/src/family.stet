// The family tree of the thread. Time runs from left to right, and this gives each message a row.
import ./post { Post }

// The opener is in row 0, with negative rows above it. `descendants` counts replies to replies too.
pub data Node { key id: Size, parent: Size?, row: Int, children: Int, descendants: Int }

pub fn tree_of(post: Post) -> List<Node> {
  // The tree has each message of the thread once, under the message that it answers.
  claim every id in 0..post.sent.size {
    post.sent[id].is_in_thread() == any node in result { node.id == id }
  }

  claim every later in 0..result.size {
    every earlier in 0..later { result[earlier].id < result[later].id }
  }

  claim every node in result {
    node.id < post.sent.size and node.parent == post.sent[node.id].parent()
  }

  // Every reply has exactly one parent, which is an earlier message in the tree.
  claim every node in result {
    if node.parent is some(parent) {
      parent < node.id and any other in result { other.id == parent }
    } else {
      node.id == 0
    }
  }

  branches = branches_of(post)
  rows = rows_of(branches)
  var nodes = List<Node>()
  for id, message in post.sent {
    if not message.is_in_thread() { continue }
    nodes.push(Node {
      id,
      parent: message.parent(),
      row: rows[id],
      children: branches[id].children.size,
      descendants: branches[id].descendants,
    })
  }

  nodes
}

// Returns a message and those above it in the tree, starting with the opener.
pub fn ancestry(post: Post, id: Size) -> List<Size> {
  var line: List<Size> = [id], oldest = id
  while post.sent[oldest].parent() is some(parent) {
    line.push(parent)
    oldest = parent
  }

  line.reversed()
}

// A message with all that came of it. Its `heir` is the child whose line lasts longest, until
// `ends_at`, and which carries on in the same row.
data Branch {
  starts_at: Int,
  ends_at: Int,
  children: List<Size> = [],
  heir: Size? = none,
  descendants: Int = 0,
}

// A reply comes after its parent, so going backward finishes each branch before it's needed.
fn branches_of(post: Post) -> List<Branch> {
  var branches =
    post.sent.map(message => Branch { starts_at: message.sent_at, ends_at: message.sent_at })
  for id in reverse 0..post.sent.size {
    parent_id = post.sent[id].parent() else continue
    (ends_at, descendants) = (branches[id].ends_at, branches[id].descendants)
    edit parent = branches[parent_id]
    parent.children.push(id)
    parent.descendants += 1 + descendants
    if ends_at > parent.ends_at { (parent.heir, parent.ends_at) = (id, ends_at) }
  }

  branches
}

// The ticks that a row is kept clear for after its last message, so that nothing touches that.
pub const clearance = 16

// How many rows are taken on one side of the trunk, at each tick.
type Side { sign: Int, depths: List<Int> }

// Takes the nearest row that's clear for the whole span, and returns it.
fn Side.take_row(edit self, from: Int, to: Int) -> Int {
  depth = 1 + (@depths[from..to + clearance].max() else 0)
  for tick in from..to + clearance { @depths[tick] = depth }
  depth * @sign
}

fn Side.cost(self, from: Int, to: Int) -> Int { @depths[from..to + clearance].max() else 0 }

// The longest line is the trunk, and each branch from it goes on the side that has more room.
fn rows_of(branches: [Branch]) -> List<Int> {
  var rows = List.filled(branches.size, 0)
  empty = List.filled(branches[0].ends_at + clearance, 0)
  var above = Side { sign: -1, depths: empty }, below = Side { sign: 1, depths: empty }
  for (forks_at, child) in offshoots(branches, 0) {
    ends_at = branches[child].ends_at
    is_above = above.cost(forks_at, ends_at) <= below.cost(forks_at, ends_at)
    edit side = if is_above { above } else { below }
    place(branches, child, forks_at, edit side, edit rows)
  }

  rows
}

fn place(branches: [Branch], first: Size, forks_at: Int, edit side: Side, edit rows: List<Int>) {
  row = side.take_row(forks_at, branches[first].ends_at)
  for id in line_from(branches, first) { rows[id] = row }
  for (time, child) in offshoots(branches, first) {
    place(branches, child, time, edit side, edit rows)
  }
}

fn line_from(branches: [Branch], first: Size) -> List<Size> {
  var line: List<Size> = [first], last = first
  while branches[last].heir is some(heir) {
    line.push(heir)
    last = heir
  }

  line
}

// Returns the children that leave a line, each with the time of its fork. The latest fork comes
// first, so that an earlier one passes outside it and no two lines cross.
fn offshoots(branches: [Branch], first: Size) -> List<(Int, Size)> {
  var found = List<(Int, Size)>()
  for id in line_from(branches, first).reversed() {
    branch = branches[id]
    for child in branch.children.sorted_by(child => branches[child].ends_at) {
      if child != branch.heir { found.push((branch.starts_at, child)) }
    }
  }

  found
}
