test "each par may be met exactly, and a lost day earns nothing" {
  best = Score { outcome: :won(300), replies: 8, late: 0, held_ticks: 120 }
  expect best.stars(:monday) == 3
  expect Score { ..best, replies: 9 }.stars(:monday) == 2
  expect Score { ..best, held_ticks: 121 }.stars(:monday) == 2
  expect Score { ..best, replies: 9, held_ticks: 121 }.stars(:monday) == 1
  expect Score { ..best, outcome: :lost_on_urgent_mail(300), late: 1 }.stars(:monday) == 0
  for outcome in [Outcome.lost_on_urgent_mail(300), :still_replying, :undelivered] {
    expect Score { ..best, outcome }.stars(:monday) == 0
  }
}
