// A strip of the whole day. Behind the needle are the replies and pauses so far, and ahead of it
// are the urgent mail to come and the people who will be coming back.
import ./clock { closing_time, ticks_per_hour, time_of_day }
import ./face { Face }
import ./office { Office }
import ./pauses { pauses_in }
import ./plan { Plan }
import ./urgent { urgent_mail }

const baseline = 46

// The replies are counted in slots of this many ticks.
const slot_ticks = 10

fn percent(ticks: Int) -> F64 { 100.0 * F64(ticks) / F64(closing_time) }

pub view Timeline(office: Office) {
  <svg class="timeline" role="img" aria-label="The day's replies, pauses and urgent mail">
    <rect class="track" width="100%" height={baseline} rx="6"/>
    for pause in pauses_in(office.pause_log) {
      <rect
        class="pause"
        x="{percent(pause.from)}%"
        width="{percent(pause.to - pause.from)}%"
        height={baseline}
      />
    }
    <Hours/>
    <Replies counts={replies_by_slot(office)}/>
    <Errands office={office}/>
    <Latecomers plan={office.plan} now={office.post.now}/>
    <rect class="needle" x="{percent(office.post.now)}%" y="-3" width="2.5" height={baseline + 6}/>
  </svg>
  <Key/>
}

// Each sample is drawn with the strip's own classes, so that their colors can't differ.
view Key() {
  <ul class="key" aria-hidden="true">
    <li><svg><rect class="replies" width="100%" height="100%" rx="2"/></svg>"replies"</li>
    <li><svg><rect class="pause" width="100%" height="100%" rx="2"/></svg>"pauses"</li>
    <li><svg><rect class="errand" y="3" width="100%" height="4" rx="2"/></svg>"urgent mail"</li>
    <li><svg><rect class="errand done" y="3" width="100%" height="4" rx="2"/></svg>"on time"</li>
    <li><svg><rect class="errand late" y="3" width="100%" height="4" rx="2"/></svg>"late"</li>
    <li>
      <svg class="sample-face">
        <g transform="translate(8 5) scale(0.26)"><Face person={:bea} mood={:on_edge}/></g>
      </svg>
      "coming back"
    </li>
  </ul>
}

view Hours() {
  for tick in 0..=closing_time by ticks_per_hour {
    <text x="{percent(tick)}%" y={baseline + 15}>{time_of_day(tick)}</text>
  }
}

// Returns how many replies were sent in each slot of the day.
fn replies_by_slot(office: Office) -> List<Int> {
  var counts = List.filled(closing_time / slot_ticks, 0)
  for message in office.post.sent {
    if message.kind is :reply(_) { counts[(message.sent_at - 1) / slot_ticks] += 1 }
  }

  counts
}

view Replies(counts: [Int]) {
  step = min(6.0, 32.0 / F64(max(counts.max() else 1, 1)))

  for slot, count in counts key slot {
    if count == 0 { continue }
    <rect
      class="replies"
      x="{percent(slot * slot_ticks)}%"
      y={F64(baseline) - step * F64(count)}
      width="{percent(slot_ticks - 2)}%"
      height={step * F64(count)}
    />
  }
}

// Each bar runs from when an urgent message is sent to when it's due.
view Errands(office: Office) {
  sent = urgent_mail(office)

  for index, errand in office.plan.errands key index {
    urgent = sent.first_where(urgent => urgent.errand == errand)
    <rect
      class="errand"
      class.done={urgent?.is_delivered else false}
      class.late={urgent?.is_late() else false}
      x="{percent(errand.sent_at)}%"
      y={2 + index % 2 * 5}
      width="{percent(errand.allowed)}%"
      height="4"
      rx="2"
    />
  }
}

view Latecomers(plan: Plan, now: Int) {
  for desk, seat in plan.seats key desk {
    if seat.back_at <= now { continue }
    place_in_group = plan.seats[..desk].count(other => other.back_at == seat.back_at)
    <svg class="latecomer" x="{percent(seat.back_at)}%" y="31">
      <g transform="translate({12 + 21 * place_in_group} 0) scale(0.42)">
        <Face person={seat.person} mood={:on_edge}/>
      </g>
    </svg>
  }
}
