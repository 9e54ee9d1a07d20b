// What's left of the family tree when "Hide Auto-reply" is ticked.
import ./family { Node }
import ./office { Office }

pub fn is_auto_reply(office: Office, id: Size) -> Bool {
  message = office.post.sent[id]
  message.kind is :reply(_) and office.plan.seats[message.author].person == :robot
}

// A message that was answered has to stay, or the answer would have no parent in the tree.
fn is_hidden(office: Office, id: Size) -> Bool {
  is_auto_reply(office, id) and not office.post.sent.any(message => message.parent() == id)
}

// Each node that's left still counts its answers in the whole thread.
pub fn tree_of(office: Office) -> List<Node> {
  spec sent = office.post.sent

  // No message that a person wrote is ever hidden, and nor is the opener.
  claim every id, message in sent {
    is_by_a_person = office.plan.seats.get(message.author)?.person != :robot
    if message.kind == :opener or (message.kind is :reply(_) and is_by_a_person) {
      any node in result { node.id == id }
    }
  }

  // A reply of Auto-reply's shows exactly when it was answered.
  claim every id, message in sent {
    if message.kind is :reply(_) and office.plan.seats.get(message.author)?.person == :robot {
      (any node in result { node.id == id }) == (any answer in sent { answer.kind == :reply(id) })
    }
  }

  claim every later in 0..result.size {
    every earlier in 0..later { result[earlier].id < result[later].id }
  }

  // Every reply still has exactly one parent in the tree, which is the message that it answers.
  claim every node in result {
    node.id < sent.size and node.parent == sent[node.id].parent()
  }

  claim every node in result {
    if node.parent is some(parent) {
      any other in result { other.id == parent }
    } else {
      node.id == 0
    }
  }

  closed_up(family.tree_of(office.post).filter(node => not is_hidden(office, node.id)))
}

// The rows keep their order, so no two lines come to cross, and the opener stays in row 0.
fn closed_up(nodes: [Node]) -> List<Node> {
  rows = Set.of(nodes.map(node => node.row))
  rows_above = rows.count(row => row < 0)
  nodes.map(node => Node { ..node, row: rows.count(row => row < node.row) - rows_above })
}

// Returns the message itself, or the one that it answered if it's hidden.
pub fn nearest_shown(office: Office, id: Size) -> Size {
  claim if office.post.sent[id].is_in_thread() and tree_of(office) returns shown {
    (any node in shown { node.id == result })
      and if any node in shown { node.id == id } {
        result == id
      } else {
        office.post.sent[id].kind == :reply(result)
      }
  }

  if office.post.sent[id].parent() is some(parent) and is_hidden(office, id) { parent } else { id }
}
