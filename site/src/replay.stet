// A day to watch again. Nothing is random, so its pauses are enough to bring back every tick.
import ./office { Office }
import ./plan { Plan }

// It has the office as it was on each tick, so that moving about in it costs nothing, and what a
// tick shows can't depend on the way there.
pub type Replay { pub readonly offices: List<Office> }
  claim @offices.size >= 1

pub fn Replay.new(day: Office) -> Replay {
  claim is_played(result.offices, day.plan, day.pause_log)

  var offices: List<Office> = [Office(day.plan)]
  for tick, is_paused in day.pause_log { offices.push(offices[tick].after_tick(is_paused)) }
  Replay { offices }
}

pub fn Replay.last_tick(self) -> Int { @offices.size - 1 }

// Whether the mail was being held as the office reached its tick. The day's end lets everything go.
pub fn was_paused(office: Office) -> Bool {
  not office.is_over() and office.pause_log.last() == true
}

// Whether these are the offices of a day that's played from 9:00, with this log of pauses.
pub spec fn is_played(offices: [Office], plan: Plan, log: [Bool]) -> Bool {
  offices.size == log.size + 1
    and identical(offices[0], Office(plan))
    and every tick, is_paused in log {
      identical(offices[tick + 1], offices[tick].after_tick(is_paused))
    }
}

// Two such days are the same for as long as their pauses are. So a replay is the day that was
// played, and a day that goes on from one of its ticks is the one that those pauses would give from
// 9:00.
pub proof fn same_pauses_give_the_same_office(
  plan: Plan,
  offices: [Office],
  log: [Bool],
  others: [Office],
  other_log: [Bool],
  tick: Size,
) {
  require is_played(offices, plan, log) and is_played(others, plan, other_log)
  require tick <= log.size and tick <= other_log.size
  require every earlier in 0..tick { log[earlier] == other_log[earlier] }
  claim identical(offices[tick], others[tick])

  if tick > 0 {
    same_pauses_give_the_same_office(plan, offices, log, others, other_log, tick - 1)
  }
}
