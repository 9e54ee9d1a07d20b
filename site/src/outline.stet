// The thread as a nested list, which the keyboard and screen readers can walk through.
import extra/tree_view
import extra/viewers/trees
import ./clock { time_of_day }
import ./family { Node }
import ./office { Office }
import ./script

pub view Outline(office: Office, nodes: [Node], selected: Size, on.select: Size) {
  live content =
    trees.from_records(nodes, node => item_of(office, node), node => node.parent.map(id => "{id}"))
  live tree = tree_view.tree(@content, selected: "{selected}", selects_branches: true, on.select: {
    if Size.of(value.to_int() else return) is some(id) { on.select(id) }
  })

  live generations = nodes.map(node => family.ancestry(office.post, node.id).size).max() else 1

  <div class="outline" style.--generations={@generations}>
    <tree_view.Rows tree={@tree} label="The thread's outline" style.height="28rem"/>
  </div>
}

fn item_of(office: Office, node: Node) -> trees.Item {
  message = office.post.sent[node.id]
  trees.Item {
    id: "{node.id}",
    label: "{office.plan.name_at(message.author)}: {script.line_of(office, node.id).text}",
    detail: time_of_day(message.sent_at),
    starts_open: true,
  }
}
