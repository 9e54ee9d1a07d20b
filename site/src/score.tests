import ./players { Hold, play_holds }

// Monday's second urgent message is sent on tick 40, and is due on tick 140.
fn payroll_after_holding_until(tick: Int) -> Urgent {
  urgent_mail(play_holds(:monday, [Hold { from: 30, to: tick }]))[1]
}

test "urgent mail is on time up to its deadline, and late a tick after" {
  expect payroll_after_holding_until(31).spare == 80
  expect not payroll_after_holding_until(139).is_late()
  expect payroll_after_holding_until(140).is_late()
}

test "each par may be met exactly, and a lost day earns nothing" {
  best = Score { has_died: true, is_cleared: true, replies: 8, late: 0, held_ticks: 120 }
  expect best.stars(:monday) == 3
  expect Score { ..best, replies: 9 }.stars(:monday) == 2
  expect Score { ..best, held_ticks: 121 }.stars(:monday) == 2
  expect Score { ..best, replies: 9, held_ticks: 121 }.stars(:monday) == 1
  expect Score { ..best, late: 1 }.stars(:monday) == 0
  expect Score { ..best, is_cleared: false }.stars(:monday) == 0
  expect Score { ..best, has_died: false, is_cleared: false }.stars(:monday) == 0
}
