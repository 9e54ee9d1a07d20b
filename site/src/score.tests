test "each par may be met exactly, and a lost day earns nothing" {
  best = Score { has_died: true, is_cleared: true, replies: 8, late: 0, held_ticks: 120 }
  expect best.stars(:monday) == 3
  expect Score { ..best, replies: 9 }.stars(:monday) == 2
  expect Score { ..best, held_ticks: 121 }.stars(:monday) == 2
  expect Score { ..best, replies: 9, held_ticks: 121 }.stars(:monday) == 1
  expect Score { ..best, late: 1 }.stars(:monday) == 0
  expect Score { ..best, is_cleared: false }.stars(:monday) == 0
  expect Score { ..best, has_died: false, is_cleared: false }.stars(:monday) == 0
}
