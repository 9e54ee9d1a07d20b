import ./clock { at, closing_time }
import ./family
import ./office { Office }
import ./pauses { Pause, left_alone, play }
import ./players { pauses_of, play_carefully, play_day }
import ./post { flight_ticks }
import ./score { Score }
import ./script

test "left alone, the storm rages until closing, and no work is late" {
  result = Score(left_alone(each(Day.all).plan()))
  expect result.outcome.died_at() is none and result.replies > 100 and result.late == 0
}

test "holding all day loses" {
  day = each(Day.all)
  expect Score(play_day(day, [Pause { from: 40, to: closing_time }])).stars(day) == 0
}

// Nothing arrives before her message, so where such a hold begins changes only the time paused.
test "no single hold that begins before Maud's message lands wins any day" {
  set_time_limit(120s)
  day = each(Day.all)
  for to in flight_ticks..=closing_time {
    expect not Score(play_day(day, [Pause { from: to % flight_ticks, to }])).is_won()
  }
}

fn thread_of(office: Office) -> List<(Size, Int, Text)> {
  family.tree_of(office.post).map(node => {
    message = office.post.sent[node.id]
    (message.author, message.sent_at, script.line_of(office, node.id).text)
  })
}

test "the urgent mail at 9:00 changes nothing for a player who lets Maud's message land" (
  rhythm: List<u8>,
) {
  plan = each(Day.monday, Day.tuesday).plan()
  expect plan.errands[0].sent_at == 0 and plan.errands[0].due() == at(9, minute: 30)
  pauses = pauses_of(rhythm, from: flight_ticks)
  office = play(plan, pauses)
  without = play(Plan { ..plan, errands: plan.errands[1..] }, pauses)
  expect Score(office) == Score(without) and office.ending == without.ending
  expect thread_of(office) == thread_of(without)
}

test "a careful human hand can earn every star" {
  day = each(Day.all)
  expect Score(play_carefully(day)).stars(day) == 3
}

test "each day's work is between people who are in, and is due before closing" {
  plan = each(Day.all).plan()
  for errand in plan.errands {
    expect errand.from != errand.to and errand.due() < closing_time
    for person in [errand.from, errand.to] {
      expect plan.seats[plan.desk_of(person)].back_at <= errand.sent_at
    }
  }
}

test "everyone has one desk, and is on a list" {
  plan = each(Day.all).plan()
  expect plan.seats.size == plan.columns * plan.rows()
  for desk, seat in plan.seats {
    expect plan.desk_of(seat.person) == desk and plan.rugs.any(rug => plan.is_on(rug, desk))
  }
}

test "the CEO is on all four lists, as Friday's briefing says" {
  plan = Day.friday.plan()
  expect plan.rugs.count(rug => plan.is_on(rug, plan.desk_of(:boss))) == 4
}

test "a storm in full swing can still be broken" {
  expect Score(play_carefully(each(Day.all), from: each(120, 240, 360, 480))).is_won()
}

// These totals were worked out by a separate model of the rules.
expect Day.all.map(day => Score(left_alone(day.plan())).replies) == [110, 147, 218, 263, 415]
