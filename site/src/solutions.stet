// A way to earn every star on each day. The page doesn't use these: they're the evidence for the
// claim that the game can be won. After retuning a day, get new ones from `play_carefully` in
// players.tests, with `history.pauses`.
import ./history { Pause }
import ./office { Office }
import ./score { Score }
import ./week { Day }

pub fn solution(day: Day) -> List<Pause> {
  spans: List<(Int, Int)> = match day {
    :monday => [(59, 99), (285, 297)]
    :tuesday => [(59, 101), (311, 325), (525, 541)]
    :wednesday => [(57, 90), (96, 150), (156, 220), (260, 325), (465, 477), (655, 673)]
    :thursday => [(43, 99), (123, 179), (311, 325), (349, 405), (595, 607), (631, 687)]
    :friday => [(43, 99), (123, 179), (311, 325), (475, 487), (511, 560), (606, 673), (697, 753)]
  }

  spans.map(((from, to)) => Pause { from, to })
}

fn stars_for(day: Day, pauses: [Pause]) -> Int {
  var office = Office(day.plan())
  while office.ending is none {
    office.tick(pauses.any(pause => pause.from <= office.post.now < pause.to))
  }

  Score(office).stars(day)
}

// The compiler plays these days, since they're too long for the prover to follow.
const solved_days = Day.all.filter(day => stars_for(day, solution(day)) == 3)

pub proof fn every_day_can_earn_three_stars() {
  claim every day: Day { solved_days.has(day) }
}
