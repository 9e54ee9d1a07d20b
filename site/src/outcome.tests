import ./clock { closing_time }
import ./pauses { Pause, play }
import ./plan { Errand, Plan }
import ./players { play_day }
import ./score { Score }
import ./worker { Seat }

// The last replies are delivered on tick 298, while "Sign the lease" is still in the air.
test "holding only urgent mail until 17:00 isn't blamed on the thread" {
  pauses = [
    Pause { from: 50, to: 110 },
    Pause { from: 265, to: 297 },
    Pause { from: 298, to: closing_time },
  ]
  expect outcome_of(play_day(:monday, pauses)) == :lost_on_urgent_mail(298)
}

// Nobody answers Maud, and the letter isn't due until long after 17:00.
test "urgent mail that's left at 17:00 loses the day, even if it isn't late" {
  plan = Plan {
    columns: 2,
    seats: [Seat { person: :maud }, Seat { person: :gary }],
    rugs: [],
    errands: [Errand(10, 2000, :gary, :maud, "Next week's rota")],
  }

  office = play(plan, [Pause { from: 20, to: closing_time }])
  expect outcome_of(office) == :lost_on_urgent_mail(20)
  expect Score(office).late == 0 and Score(office).stars(:monday) == 0
}

// The last one is sent on tick 941, so it needs one more tick than the day has.
test "a reply that's still in the air at 17:00 counts as replying" {
  office = play_day(:wednesday, [Pause { from: 880, to: closing_time }])
  expect office.workers.all(worker => worker.draft is none)
  expect outcome_of(office) == :still_replying
}
