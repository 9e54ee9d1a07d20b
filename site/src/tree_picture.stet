// The drawing of a thread's family tree, against the hours of the day and the player's pauses.
import ./clock { ticks_per_hour, time_of_day }
import ./face { Face, Mood }
import ./family { Node }
import ./geometry { Area, Point }
import ./name_tags { Tag }
import ./office { Office }
import ./pauses { pauses_in }
import ./people { Person }

const margin = 40.0
const top = 6.0

// The last row's names reach into this.
const bottom = 14.0

// The rows shrink to fit this height, so that the whole tree shows until it's zoomed.
const usual_height = 440.0

// There's room for names under the faces in rows of this height.
const roomy_row = 50.0

data Scale { tick_width: F64, row_height: F64, first_row: Int, height: F64, radius: F64 }

fn Scale.new(nodes: [Node], last_tick: Int, width: F64) -> Scale {
  rows = nodes.map(node => node.row)
  (first_row, last_row) = (rows.min() else 0, rows.max() else 0)
  row_count = F64(last_row - first_row + 1)
  row_height = (usual_height / row_count).clamp(9.0, 76.0)
  tick_width = (width - 2.0 * margin) / F64(max(last_tick, 1))
  Scale {
    tick_width,
    row_height,
    first_row,
    height: top + row_height * row_count + bottom,
    radius: min(min(0.47 * row_height, 19.0), 0.85 * F64(family.clearance) * tick_width),
  }
}

fn Scale.x(self, tick: Int) -> F64 { margin + F64(tick) * @tick_width }
fn Scale.y(self, row: Int) -> F64 { top + (F64(row - @first_row) + 0.5) * @row_height }

pub view TreePicture(office: Office, nodes: [Node], selected: Size, width: F64, on.select: Size) {
  live scale = Scale(nodes, office.post.now, width)
  live places = Map.of(nodes, node => {
    (node.id, Point { x: @scale.x(office.post.sent[node.id].sent_at), y: @scale.y(node.row) })
  })

  live names = name_places(office, nodes, @places, @scale)
  live lineage = family.ancestry(office.post, selected)

  <Hours last_tick={office.post.now} scale={@scale} width={width}/>
  <svg
    viewBox="0 0 {width} {@scale.height}"
    role="img"
    aria-label="A family tree of {nodes.size.with_noun("message", "messages")}"
  >
    <Backdrop office={office} scale={@scale}/>
    for node in nodes {
      parent = node.parent else continue
      <path
        class="link"
        d={elbow(@places[parent], @places[node.id])}
        stroke-width={thickness(node, @scale)}
      />
    }
    for step in 1..@lineage.size {
      <path
        class="lineage"
        d={elbow(@places[@lineage[step - 1]], @places[@lineage[step]])}
        stroke-width={1.5 + @scale.radius / 7.0}
      />
    }
    // These are for the pointer. The keyboard picks a message in the outline.
    for index, node in nodes {
      <g
        role="presentation"
        class="node node-{node.id}"
        class.chosen={node.id == selected}
        class.dead-end={node.children == 0}
        transform="translate({@places[node.id].x} {@places[node.id].y})"
        on.click={on.select(node.id)}
      >
        <Medallion office={office} node={node} scale={@scale}/>
        if @names[index] is some(name) {
          <Name
            person={author_of(office, node)}
            y={name_tags.baseline_of(name) - @places[node.id].y}
          />
        }
      </g>
    }
  </svg>
}

// These have a strip of their own, so that they don't shrink with the drawing. Where a long day's
// would crowd each other, the style sheet leaves out every other one.
view Hours(last_tick: Int, scale: Scale, width: F64) {
  <div class="hours" class.long={last_tick > 4 * ticks_per_hour} aria-hidden="true">
    for tick in 0..=last_tick by ticks_per_hour {
      <span class="time" style.--at="{100.0 * scale.x(tick) / width}%">{time_of_day(tick)}</span>
    }
  </div>
}

view Backdrop(office: Office, scale: Scale) {
  for pause in pauses_in(office.pause_log) {
    width = scale.x(pause.to) - scale.x(pause.from)
    <rect class="pause" x={scale.x(pause.from)} width={width} height={scale.height - 6.0}/>
  }
  for tick in 0..=office.post.now by ticks_per_hour {
    <path class="hour" d="M{scale.x(tick)} 0V{scale.height - 6.0}"/>
  }
}

view Medallion(office: Office, node: Node, scale: Scale) {
  person = author_of(office, node)
  mood: Mood = if node.id == 0 { :calm } else if node.children == 0 { :annoyed } else { :furious }

  <g transform="scale({scale.radius / 32.0})">
    <circle r="32"/>
    <g transform="translate(0 2)"><Face person={person} mood={mood}/></g>
  </g>
}

view Name(person: Person, y: F64) {
  <text
    class="name"
    y={y}
    textLength={name_tags.name_width(person)}
    lengthAdjust="spacingAndGlyphs"
  >
    {person.title}
  </text>
}

fn author_of(office: Office, node: Node) -> Person {
  office.plan.seats[office.post.sent[node.id].author].person
}

fn name_places(
  office: Office,
  nodes: [Node],
  places: Map<Size, Point>,
  scale: Scale,
) -> List<Area?> {
  if scale.row_height < roomy_row { return List.filled(nodes.size, none) }
  name_tags.place_names(
    nodes.map(node => Tag(author_of(office, node), places[node.id], scale.radius))
  )
}

// A line is thicker for each reply that came of it.
fn thickness(node: Node, scale: Scale) -> F64 {
  (0.5 + scale.radius / 14.0) * min(1.0 + 0.25 * F64(node.descendants).sqrt(), 3.5)
}

// Goes up or down from the parent, round a corner, and along to the child.
fn elbow(from: Point, to: Point) -> Text {
  bend = (to.y - from.y).clamp(-14.0, 14.0)
  "M{from.x} {from.y}V{to.y - bend}Q{from.x} {to.y} {from.x + bend.abs()} {to.y}H{to.x}"
}
