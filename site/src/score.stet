// How a day is going, and how many stars it earns.
import ./clock { ticks_per_second }
import ./office { Office }
import ./outcome { Outcome, outcome_of }
import ./urgent { urgent_mail }
import ./week { Day }

pub data Score { outcome: Outcome, replies: Int, late: Int, held_ticks: Int }
  where late == 0 or outcome is not :won(_)

pub fn Score.new(office: Office) -> Score {
  claim result.outcome == outcome_of(office)
  claim result.replies == office.post.sent.count(message => message.parent() is not none)
  claim result.held_ticks == office.pause_log.count(is_paused => is_paused)

  Score {
    outcome: outcome_of(office),
    replies: office.post.sent.count(message => message.kind is :reply(_)),
    late: urgent_mail(office).count(urgent => urgent.is_late()),
    held_ticks: office.pause_log.count(is_paused => is_paused),
  }
}

pub fn Score.is_won(self) -> Bool { @outcome is :won(_) }

pub type Goal = win | few_replies | light_touch

// Each goal is worth a star, but a day that's lost earns none.
pub fn Score.meets(self, goal: Goal, day: Day) -> Bool {
  @is_won() and match goal {
    :win => true
    :few_replies => @replies <= day.par_replies
    :light_touch => @held_ticks <= day.par_seconds * ticks_per_second
  }
}

pub fn Score.stars(self, day: Day) -> Int {
  spec is_brief = @replies <= day.par_replies
  spec is_light = @held_ticks <= day.par_seconds * ticks_per_second
  claim (result == 0) == (@outcome is not :won(_))
  claim if @outcome is :won(_) {
    result == if is_brief and is_light { 3 } else if is_brief or is_light { 2 } else { 1 }
  }

  Goal.all.count(goal => @meets(goal, day))
}
