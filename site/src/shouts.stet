// A few words over the desks of those who have just written.
import ./geometry
import ./office { Office }
import ./script

const shout_ticks = 30

// Any more would hide the office.
const most_shouts = 4

pub view Shouts(office: Office) {
  sent = office.post.sent

  for id in max(Int(sent.size) - most_shouts, 0)..sent.size {
    message = sent[id]
    if not message.is_in_thread() or office.post.now - message.sent_at >= shout_ticks { continue }
    words = script.line_of(office, id).shout
    place = geometry.desk_at(office.plan, message.author)
    half_width = 4 * words.char_count() + 12
    <g class="shout" transform="translate({place.x} {place.y - 60.0})">
      <rect x={-half_width} y="-13" width={2 * half_width} height="24" rx="12"/>
      <path d="M-6 10L0 18L6 10Z"/>
      <text y="4">{words}</text>
    </g>
  }
}
