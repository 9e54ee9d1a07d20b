// One worker at their desk, drawn round the origin.
import ./clock { time_of_day }
import ./face { Face, mood_of }
import ./looks { look_of }
import ./worker { Worker, calming_ticks }

pub view Desk(worker: Worker, is_away: Bool) {
  person = worker.seat.person
  is_typing = worker.draft is not none and not is_away

  <g class="desk {person.name}" class.typing={is_typing}>
    <rect class="chair" x="-27" y="-22" width="54" height="50" rx="14"/>
    if is_away {
      <AwayNote back_at={worker.seat.back_at}/>
    } else {
      <g class="body">
        <path d="M-30 26Q-30-2 0-2Q30-2 30 26Z" fill={look_of(person).shirt}/>
        <g transform="translate(0 -21)"><Face person={person} mood={mood_of(worker)}/></g>
      </g>
    }
    <rect class="top" x="-56" y="20" width="112" height="27" rx="6"/>
    <path class="laptop" d="M-18 22L-20 5Q-20 2-17 2H17Q20 2 20 5L18 22Z"/>
    if person == :maud { <MissingMug/> }
    <text class="name" y="39">{person.title}</text>
    <Dots worker={worker}/>
    if is_typing and worker.draft is some(draft) {
      <Typing done={1.0 - F64(draft.ticks_left) / F64(person.typing)}/>
    }
  </g>
}

// There's a dot for each interruption that they can take. The last that's filled shrinks as it
// fades.
view Dots(worker: Worker) {
  tolerance = worker.seat.person.tolerance
  fading = 1.0 - 0.7 * F64(worker.quiet_ticks) / F64(calming_ticks)

  for index in 0..tolerance {
    x = 17 * index - 17 * (tolerance - 1) / 2
    <circle class="slot" cx={x} cy="58" r="6.5"/>
    if index < worker.dots {
      <circle
        class="mark"
        cx={x}
        cy="58"
        r={if index + 1 == worker.dots { 6.5 * fading } else { 6.5 }}
      />
    }
  }
}

view Typing(done: F64) {
  <g class="draft" transform="translate(-44 -44)">
    <path d="M-14-12H14Q20-12 20-6V4Q20 10 16 10L20 18L8 10H-14Q-20 10-20 4V-6Q-20-12-14-12Z"/>
    <rect class="line" x="-14" y="-4.5" width="28" height="7" rx="3.5"/>
    <rect class="written" x="-14" y="-4.5" width={28.0 * done} height="7" rx="3.5"/>
  </g>
}

view AwayNote(back_at: Int) {
  <g class="away" transform="translate(-2 -24) rotate(-5)">
    <rect x="-28" y="-21" width="56" height="42" rx="3"/>
    <text y="-5" font-size="12">"back at"</text>
    <text y="13" font-size="17">{time_of_day(back_at)}</text>
  </g>
}

view MissingMug() {
  <g class="missing-mug" transform="translate(-43 10)">
    <path d="M-9-10H9V5Q9 9 5 9H-5Q-9 9-9 5ZM-9-6Q-16-6-16-1Q-16 4-9 4"/>
    <text y="4">"?"</text>
  </g>
}
