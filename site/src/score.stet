// How a day is going, and how many stars it earns.
import ./clock { ticks_per_second }
import ./office { Office }
import ./plan { Errand }
import ./week { Day }

// An urgent message that has been sent. `spare` is how many ticks it has left, or had left when it
// arrived, so it's negative for one that's late.
pub data Urgent { key id: Size, errand: Errand, is_delivered: Bool, spare: Int }

pub fn Urgent.is_late(self) -> Bool { @spare < 0 }

fn urgent_at(office: Office, id: Size) -> Urgent? {
  :urgent(_, index) = office.post.sent[id].kind else return none
  errand = office.plan.errands[index]
  arrival = office.post.delivered_at.get(id)
  spare = errand.due() - (arrival else office.post.now)
  Urgent { id, errand, is_delivered: arrival is not none, spare }
}

pub fn urgent_mail(office: Office) -> List<Urgent> {
  claim every id in 0..office.post.sent.size {
    if urgent_at(office, id) is some(urgent) { result.has(urgent) }
  }

  var found = List<Urgent>()
  for id in 0..office.post.sent.size {
    if urgent_at(office, id) is some(urgent) { found.push(urgent) }
  }

  found
}

pub data Score { has_died: Bool, replies: Int, late: Int, held_ticks: Int }

pub fn Score.new(office: Office) -> Score {
  // A day is won only if nobody is still writing, and all urgent mail arrived by its deadline.
  claim if result.is_won() {
    every worker in office.workers { worker.draft is none }
  }

  claim if result.is_won() {
    every id in 0..office.post.sent.size {
      if office.post.sent[id].kind is :urgent(_, index) {
        errand = office.plan.errands[index]
        office.post.delivered_at[id] <= errand.sent_at + errand.allowed
      }
    }
  }

  Score {
    has_died: office.ending == :died,
    replies: office.post.sent.count(message => message.kind is :reply(_)),
    late: urgent_mail(office).count(urgent => urgent.is_late()),
    held_ticks: office.holds.count(is_held => is_held),
  }
}

pub fn Score.is_won(self) -> Bool { @has_died and @late == 0 }

pub type Goal = win | few_replies | light_touch

// Each goal is worth a star, but a day that's lost earns none.
pub fn Score.meets(self, goal: Goal, day: Day) -> Bool {
  @is_won() and match goal {
    :win => true
    :few_replies => @replies <= day.par_replies
    :light_touch => @held_ticks <= day.par_seconds * ticks_per_second
  }
}

pub fn Score.stars(self, day: Day) -> Int { Goal.all.count(goal => @meets(goal, day)) }
