import ./pauses { Pause }
import ./players { play_day }

// Monday's second urgent message is sent on tick 40, and is due on tick 140.
fn payroll_after_holding_until(tick: Int) -> Urgent {
  urgent_mail(play_day(:monday, [Pause { from: 30, to: tick }]))[1]
}

test "urgent mail is on time up to its deadline, and late a tick after" {
  expect payroll_after_holding_until(31).spare == 80
  expect not payroll_after_holding_until(139).is_late()
  expect payroll_after_holding_until(140).is_late()
}
