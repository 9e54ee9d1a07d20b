// Faces, drawn in SVG round the origin.
import ./looks { look_of }
import ./people { Person }
import ./worker { Worker }

pub table Mood | brows: Str                       | mouth: Str {
  calm         | "M-12-7Q-8-10-4-8M12-7Q8-10 4-8" | "M-6 10Q0 16 6 10"
  annoyed      | "M-12-7L-4-6M12-7L4-6"           | "M-5 12H5"
  on_edge      | "M-13-9L-3-4M13-9L3-4"           | "M-6 14Q0 8 6 14"
  furious      | "M-14-10L-2-3M14-10L2-3"         | "M-7 16Q-6 8 0 8Q6 8 7 16Z"
}

pub fn mood_of(worker: Worker) -> Mood {
  if worker.draft is not none { return :furious }
  if worker.dots == 0 { return :calm }
  if worker.is_on_edge() { :on_edge } else { :annoyed }
}

pub view Face(person: Person, mood: Mood) {
  <g class="face {mood.name}">
    if person == :robot { <RobotHead/> } else { <Head person={person} mood={mood}/> }
  </g>
}

view Head(person: Person, mood: Mood) {
  look = look_of(person)

  <path d={look.hair.behind} fill={look.hair_color}/>
  <circle r="22" fill={look.skin.color}/>
  <circle class="flush" r="22"/>
  <path d={look.hair.over} fill={look.hair_color}/>
  <path class="eyes" d="M-8 0v2M8 0v2"/>
  <path class="brows" d={mood.brows}/>
  <path class="mouth" d={mood.mouth}/>
  if look.has_glasses {
    <path class="glasses" d="M-2 1a6.5 6.5 0 1 0 0 .1ZM2 1a6.5 6.5 0 1 1 0 .1ZM-2 0h4"/>
  }
}

view RobotHead() {
  <path d="M0-18v-9" stroke="#66738a" stroke-width="3"/>
  <circle class="lamp" cy="-29" r="4.5"/>
  <rect x="-23" y="-19" width="46" height="40" rx="9" fill="#aab6c8"/>
  <rect x="-17" y="-11" width="34" height="25" rx="6" fill="#27304a"/>
  <path
    d="M-8-3v2M8-3v2M-6 6Q0 11 6 6"
    fill="none"
    stroke="#7ff0c8"
    stroke-width="3"
    stroke-linecap="round"
  />
}

// A face by itself, to put beside some words.
pub view Portrait(person: Person, mood: Mood = :calm) {
  <svg class="portrait" viewBox="-34 -39 68 68" aria-hidden="true">
    <Face person={person} mood={mood}/>
  </svg>
}
