// What's left of the family tree when "Hide Auto-reply" is ticked.
import ./family { Node }
import ./office { Office }

pub fn is_auto_reply(office: Office, id: Size) -> Bool {
  message = office.post.sent[id]
  message.kind is :reply(_) and office.plan.seats[message.author].person == :robot
}

// A message that was answered has to stay, or the answer would have no parent in the tree.
fn is_hidden(office: Office, id: Size) -> Bool {
  is_auto_reply(office, id) and not office.post.sent.any(message => message.parent() == id)
}

// Each node that's left still counts its answers in the whole thread.
pub fn tree_of(office: Office) -> List<Node> {
  closed_up(family.tree_of(office.post).filter(node => not is_hidden(office, node.id)))
}

// The rows keep their order, so no two lines come to cross, and the opener stays in row 0.
fn closed_up(nodes: [Node]) -> List<Node> {
  rows = Set.of(nodes.map(node => node.row))
  rows_above = rows.count(row => row < 0)
  nodes.map(node => Node { ..node, row: rows.count(row => row < node.row) - rows_above })
}

// Returns the message itself, or the one that it answered if it's hidden.
pub fn nearest_shown(office: Office, id: Size) -> Size {
  if office.post.sent[id].parent() is some(parent) and is_hidden(office, id) { parent } else { id }
}
