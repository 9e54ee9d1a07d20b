import ./clock { closing_time }
import ./players { Hold, play_holds }

// The last replies are delivered on tick 298, while "Sign the lease" is still in the air.
test "holding only urgent mail until 17:00 isn't blamed on the thread" {
  holds = [
    Hold { from: 50, to: 110 },
    Hold { from: 265, to: 297 },
    Hold { from: 298, to: closing_time },
  ]
  expect outcome_of(play_holds(:monday, holds)) == :undelivered
}

// The last one is sent on tick 941, so it needs one more tick than the day has.
test "a reply that's still in the air at 17:00 counts as replying" {
  office = play_holds(:wednesday, [Hold { from: 880, to: closing_time }])
  expect office.workers.all(worker => worker.draft is none)
  expect outcome_of(office) == :still_replying
}
