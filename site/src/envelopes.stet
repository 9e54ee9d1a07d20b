// The mail, drawn over the desks. Urgent mail comes last, so that nothing hides it.
import ./clock { in_seconds }
import ./geometry
import ./office { Office }
import ./shouts { Shouts }
import ./traffic
import ./urgent { Urgent, urgent_mail }

const envelope_shape = "M-14-9.5h28v19h-28ZM14-9.5L0 2L-14-9.5"
const envelope_reach = 17.0
const tallest_pile = 6

// The ticks for which a delivery stays on the screen.
const ping_ticks = 14
const receipt_ticks = 24

// With `keeps_names_clear`, this leaves out mail in the air that could hide a name or a dot.
pub view Mail(office: Office, fraction: F64, keeps_names_clear: Bool) {
  for desk, worker in office.workers key desk {
    place = geometry.tray_at(office.plan, desk)
    <g class="tray tray-{worker.seat.person.name}" transform="translate({place.x} {place.y})">
      <Pile
        size={traffic.pile_size(office, desk)}
        would_provoke={traffic.has_red_pile(office, desk)}
      />
      <Ping office={office} desk={desk}/>
    </g>
  }
  <Flights office={office} fraction={fraction} keeps_names_clear={keeps_names_clear}/>
  <Shouts office={office}/>
  for urgent in urgent_mail(office) {
    arrival = office.post.delivered_at.get(urgent.id) else office.post.now
    if office.post.now - arrival >= receipt_ticks { continue }
    if keeps_names_clear and not office.post.has_landed(urgent.id) { continue }
    place =
      traffic.flight_of(office, urgent.id, office.plan.desk_of(urgent.errand.to), fraction).place
    <g transform="translate({place.x} {place.y})"><UrgentLetter urgent={urgent}/></g>
  }
}

// A storm has over a hundred of these on every frame, so each is a single element.
view Flights(office: Office, fraction: F64, keeps_names_clear: Bool) {
  for flight in traffic.flights(office, fraction) key (flight.id, flight.desk) {
    if keeps_names_clear and geometry.is_near_a_name(office.plan, flight.place, envelope_reach) {
      continue
    }
    <path
      class="envelope flight"
      d={envelope_shape}
      transform="translate({flight.place.x} {flight.place.y}) rotate({flight.tilt}) scale({flight.scale})"
    />
  }
}

view Envelope() {
  <path class="envelope" d={envelope_shape}/>
}

pub view Pile(size: Int, would_provoke: Bool) {
  if size == 0 { return }

  height = min(size, tallest_pile)

  <g class="pile" class.provoking={would_provoke}>
    for layer in 0..height {
      <g transform="translate(0 {-5 * layer}) rotate({layer % 3 * 6 - 5})"><Envelope/></g>
    }
    <g transform="translate(15 {-5 * height - 7})">
      <circle r="11"/>
      <text y="5">{size}</text>
    </g>
  </g>
}

// One ring for each delivery, however many messages were in it.
view Ping(office: Office, desk: Size) {
  post = office.post
  id = post.inboxes[desk].last_where(id => post.sent[id].is_in_thread()) else return

  if post.now - post.delivered_at[id] >= ping_ticks { return }

  size = post.bundle_size(desk, id)

  <g class="ping" key={id}>
    <circle r="24"/>
    if size > 1 { <text y="-14">"{size} in 1"</text> }
  </g>
}

// The ring round it runs out at the deadline. At a desk, it stands just above the name.
pub view UrgentLetter(urgent: Urgent) {
  share = max(F64(urgent.spare) / F64(urgent.errand.allowed), 0.0)

  <g
    class="urgent"
    class.pressing={not urgent.is_delivered and urgent.spare <= clock.ticks_per_second}
    class.delivered={urgent.is_delivered}
    class.late={urgent.is_late()}
  >
    <g transform="translate(0 -12)">
      <circle class="dial" r="17"/>
      <circle
        class="time-left"
        r="17"
        pathLength="1"
        stroke-dasharray="{share} 1"
        transform="rotate(-90)"
      />
      <g transform="scale(0.8)"><Envelope/></g>
      <rect class="tag" x="-29" y="11" width="58" height="20" rx="10"/>
      <text y="26">
        if urgent.is_late() {
          "LATE"
        } else if urgent.is_delivered {
          "on time"
        } else {
          {in_seconds(urgent.spare)}
        }
      </text>
    </g>
  </g>
}
