// How a day is going, and how many stars it earns.
import ./clock { ticks_per_second }
import ./office { Office }
import ./urgent { urgent_mail }
import ./week { Day }

// The thread can die on a day that's never cleared, if urgent mail is left at 17:00.
pub data Score { has_died: Bool, is_cleared: Bool, replies: Int, late: Int, held_ticks: Int }

pub fn Score.new(office: Office) -> Score {
  // A day is won only if nobody is still writing, and all urgent mail arrived by its deadline.
  claim if result.is_won() {
    every worker in office.workers { worker.draft is none }
  }

  claim if result.is_won() {
    every id in 0..office.post.sent.size {
      if office.post.sent[id].kind is :urgent(_, index) {
        errand = office.plan.errands[index]
        office.post.delivered_at[id] <= errand.sent_at + errand.allowed
      }
    }
  }

  // And it's won whenever it should be. This goes by the plan, so mail that was never sent is late.
  claim result.is_won()
    == (office.ending == :cleared and every index, errand in office.plan.errands {
      errand.sent_at >= office.post.now
        or has_arrived_by(office, index, errand.sent_at + errand.allowed)
    })

  claim result.has_died == office.is_thread_dead()
  claim result.replies == office.post.sent.count(message => message.parent() is not none)
  claim result.held_ticks == office.holds.count(is_held => is_held)

  urgent = urgent_mail(office)

  // This step only makes the proof quicker.
  prove every id, time in office.post.delivered_at {
    if office.post.sent[id].kind is :urgent(_, index) {
      errand = office.plan.errands[index]
      time <= errand.sent_at + errand.allowed or any letter in urgent { letter.is_late() }
    }
  }

  Score {
    has_died: office.has_thread_died(),
    is_cleared: office.ending == :cleared,
    replies: office.post.sent.count(message => message.kind is :reply(_)),
    late: urgent.count(letter => letter.is_late()),
    held_ticks: office.holds.count(is_held => is_held),
  }
}

spec fn has_arrived_by(office: Office, errand: Size, deadline: Int) -> Bool {
  any id, time in office.post.delivered_at {
    office.post.sent[id].is_errand(errand) and time <= deadline
  }
}

pub fn Score.is_won(self) -> Bool { @is_cleared and @late == 0 }

pub type Goal = win | few_replies | light_touch

// Each goal is worth a star, but a day that's lost earns none.
pub fn Score.meets(self, goal: Goal, day: Day) -> Bool {
  @is_won() and match goal {
    :win => true
    :few_replies => @replies <= day.par_replies
    :light_touch => @held_ticks <= day.par_seconds * ticks_per_second
  }
}

pub fn Score.stars(self, day: Day) -> Int {
  spec is_brief = @replies <= day.par_replies
  spec is_light = @held_ticks <= day.par_seconds * ticks_per_second
  claim (result == 0) == not @is_won()
  claim if @is_won() {
    result == if is_brief and is_light { 3 } else if is_brief or is_light { 2 } else { 1 }
  }

  Goal.all.count(goal => @meets(goal, day))
}
