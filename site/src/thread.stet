// The finished thread: its family tree, and a reader for whichever message is chosen.
import extra/zoomable { Zoomable }
import ./family { Node }
import ./feed { Letter }
import ./hiding
import ./office { Office }
import ./outline { Outline }
import ./tree_picture { TreePicture }

// All trees share this, so it outlasts tabs, replays and days.
var hides_auto_reply = false

pub view Thread(office: Office) {
  live whole = family.tree_of(office.post)
  live nodes = if @hides_auto_reply { hiding.tree_of(office) } else { @whole }
  var selected = choice_for(office, office.post.last_word())

  // A face can only be picked with a pointer, so every tree offers its outline for the keys.
  var is_outline = false

  fn set_hiding(is_ticked: Bool) {
    @hides_auto_reply = is_ticked
    @selected = choice_for(office, @selected)
  }

  <div class="options">
    <label><input type="checkbox" checked={edit @is_outline}/>"Show as an outline"</label>
    if office.plan.has_auto_reply() {
      <div class="hiding">
        <label>
          <input type="checkbox" checked={@hides_auto_reply} on.change={set_hiding(checked)}/>
          "Hide Auto-reply"
        </label>
        <span class="hidden-count" role="status">
          if @hides_auto_reply { "{@whole.size - @nodes.size} hidden" }
        </span>
      </div>
      if @hides_auto_reply and @nodes.any(node => hiding.is_auto_reply(office, node.id)) {
        <p class="exception">"Auto-reply stays where someone answered it."</p>
      }
    }
  </div>
  <div class="thread">
    if @is_outline {
      <Outline office={office} nodes={@nodes} selected={@selected} on.select={@selected = value}/>
    } else {
      <Drawing office={office} nodes={@nodes} selected={@selected} on.select={@selected = value}/>
    }
    if @nodes.first_where(node => node.id == @selected) is some(node) {
      <Reader office={office} node={node}/>
    }
  </div>
}

fn choice_for(office: Office, id: Size) -> Size {
  if @hides_auto_reply { hiding.nearest_shown(office, id) } else { id }
}

view Drawing(office: Office, nodes: [Node], selected: Size, on.select: Size) {
  // A narrower drawing has larger faces, once it's scaled to fit a phone.
  var width = if Window.size().0 < 640 { 460.0 } else { 1000.0 }

  <div>
    <Zoomable label="The family tree" most={12.0}>
      <TreePicture
        office={office}
        nodes={nodes}
        selected={selected}
        width={@width}
        on.select={on.select(value)}
      />
    </Zoomable>
    <p class="muted">
      "Each line joins a reply to the one message that set it off. Blue bands are pauses. Pick a face to read it."
    </p>
  </div>
}

// Reads like an email: the message itself, and then what it quotes, back to the opener.
view Reader(office: Office, node: Node) {
  ancestors = family.ancestry(office.post, node.id).reversed()

  <aside aria-label="The chosen message" key={node.id} tabindex="0">
    <div class="message" aria-live="polite">
      <Letter office={office} id={node.id}/>
      <p class="facts">{facts(office, node)}</p>
    </div>
    if ancestors.size > 1 {
      <h3>"In reply to"</h3>
      <ol>
        for id in ancestors[1..] { <li><Letter office={office} id={id}/></li> }
      </ol>
    }
  </aside>
}

fn facts(office: Office, node: Node) -> Text {
  effect = if node.children == 0 {
    "Nobody answered it."
  } else {
    "It got {node.children.with_noun("answer", "answers")}, and led to {node.descendants.with_noun("reply", "replies")} in all."
  }

  parent = node.parent else return "This started it all. {effect}"
  size = office.post.bundle_size(office.post.sent[node.id].author, parent)
  if size > 1 { "One answer to a bundle of {size}. {effect}" } else { effect }
}
