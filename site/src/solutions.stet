// A way to earn every star on each day. "Show me how" plays these, and they're the evidence for
// the claim that the game can be won. After retuning a day, get new ones from `play_carefully` in
// players.tests, with `pauses_in`.
import ./clock { ticks_per_second }
import ./office { Office }
import ./pauses { Pause, pauses_in, play }
import ./score { Score }
import ./week { Day }

pub fn solution(day: Day) -> List<Pause> {
  spans: List<(Int, Int)> = match day {
    :monday => [(59, 99), (285, 297)]
    :tuesday => [(59, 101), (311, 325), (525, 541)]
    :wednesday => [(57, 90), (96, 150), (156, 220), (260, 325), (465, 477), (655, 673)]
    :thursday => [(43, 99), (123, 179), (311, 325), (349, 405), (595, 607), (631, 687)]
    :friday => [(43, 99), (123, 179), (311, 325), (475, 487), (511, 560), (606, 673), (697, 753)]
  }

  spans.map(((from, to)) => Pause { from, to })
}

// Returns the office at the end of the day that the solution plays.
pub fn example(day: Day) -> Office { play(day.plan(), solution(day)) }

// Whether each hold lasts at least 0.3 s, and comes at least that long after the one before.
fn suits_a_human_hand(office: Office) -> Bool {
  var free_since = 0
  for pause in pauses_in(office.pause_log) {
    shortest = min(pause.from - free_since, pause.to - pause.from)
    if 10 * shortest < 3 * ticks_per_second { return false }
    free_since = pause.to
  }

  true
}

// The compiler plays these days, since they're too long for the prover to follow.
const solved_days = Day.all.filter(day => {
  office = example(day)
  Score(office).stars(day) == 3 and suits_a_human_hand(office)
})

pub proof fn every_day_can_earn_three_stars() {
  claim every day: Day { solved_days.has(day) }
}
