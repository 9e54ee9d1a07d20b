// The panels beside the office during play: urgent mail that's waiting, and the latest replies.
import ./clock { in_seconds, time_of_day }
import ./face { Portrait }
import ./office { Office }
import ./script
import ./urgent { Urgent, urgent_mail }

const latest_count = 10

// The queue has room for this many. Any that have waited longer are already late.
const most_cards = 2

pub view UrgentQueue(office: Office) {
  live waiting = urgent_mail(office).filter(urgent => not urgent.is_delivered)

  <section class="queue" aria-label="Urgent mail">
    if @waiting.is_empty() { <p class="none">"No urgent mail is waiting."</p> }
    for urgent in @waiting[max(Int(@waiting.size) - most_cards, 0)..] {
      <UrgentCard urgent={urgent}/>
    }
  </section>
}

view UrgentCard(urgent: Urgent) {
  errand = urgent.errand

  <div
    class="errand"
    class.late={urgent.is_late()}
    style.--left="{100 * max(urgent.spare, 0) / errand.allowed}%"
  >
    <p><b>{errand.subject}</b><small>"{errand.from.title} to {errand.to.title}"</small></p>
    <strong>
      if urgent.is_late() { "Late" } else { {in_seconds(urgent.spare)} }
    </strong>
  </div>
}

pub view Feed(office: Office) {
  <section class="feed sheet" aria-label="The latest in the thread">
    <h2>"Re: Re: Has anyone seen my mug?"</h2>
    <ul>
      for id in latest_in_thread(office) {
        <li><Letter office={office} id={id}/></li>
      }
    </ul>
  </section>
}

fn latest_in_thread(office: Office) -> List<Size> {
  var latest = List<Size>()
  for id in reverse 0..office.post.sent.size {
    if latest.size == latest_count { break }
    if office.post.sent[id].is_in_thread() { latest.push(id) }
  }

  latest
}

// A message of the thread, with its author.
pub view Letter(office: Office, id: Size) {
  message = office.post.sent[id]
  person = office.plan.seats[message.author].person
  is_held = id >= office.post.delivered_at.size and office.post.has_landed(id)

  <div class="letter">
    <Portrait person={person} mood={if id == 0 { :calm } else { :on_edge }}/>
    <div>
      <b>{person.title}</b>
      <small>{time_of_day(message.sent_at)}</small>
      if is_held { <small class="held">"held"</small> }
      <p>{script.line_of(office, id).text}</p>
    </div>
  </div>
}
