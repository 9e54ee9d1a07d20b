import ./week { Day }

// Plays the start of Monday, paused from tick 51 to `last_paused`.
fn heard(last_paused: Int) -> List<(Int, Cue)> {
  var office = Office(Day.monday.plan()), cues = cues_of(office).map(cue => (0, cue))
  for tick in 1..=last_paused + 2 {
    office.tick(50 < tick <= last_paused)
    for cue in cues_of(office) { cues.push((tick, cue)) }
  }

  cues
}

test "a pause is silent, and ends with one sound for the bundle" {
  expect heard(110) == [
    (0, :urgent_sent), (20, :ping(2)), (20, :on_time), (40, :urgent_sent), (111, :bundle),
    (111, :on_time),
  ]
}

test "a deadline gives four warnings, and is missed once" {
  warnings = [120, 125, 130, 135].map(tick => (tick, Cue.urgent_warning))
  expect heard(150)[4..] == warnings + [(141, Cue.late), (151, Cue.bundle)]
}
