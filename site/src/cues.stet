// The things on a tick that are worth a sound.
import ./office { Office }
import ./score { Score }
import ./urgent { urgent_mail }

// A ping's pitch goes by its author's desk, so that a storm has a tune and a pause has none.
pub type Cue =
  | ping(desk: Size)
  | bundle
  | urgent_sent
  | urgent_warning
  | on_time
  | late
  | won
  | lost

// Returns the cues for the tick that has just happened.
pub fn cues_of(office: Office) -> List<Cue> {
  if office.is_over() {
    return [if Score(office).is_won() { :won } else { :lost }]
  }

  post = office.post
  first_new = post.delivered_at.partition_point(time => time < post.now)
  arrivals = post.sent[first_new..post.delivered_at.size].filter(message => message.is_in_thread())
  var cues: List<Cue> = match arrivals {
    [] => []
    [message] => [:ping(message.author)]
    else => [:bundle]
  }

  for urgent in urgent_mail(office) {
    if urgent.id < first_new { continue }
    if urgent.errand.sent_at == post.now { cues.push(:urgent_sent) }
    if urgent.is_delivered and not urgent.is_late() { cues.push(:on_time) }
    if not urgent.is_delivered and urgent.spare is 20 | 15 | 10 | 5 { cues.push(:urgent_warning) }
    if urgent.spare == -1 { cues.push(:late) }
  }

  cues
}
