// A day in the office, a tick at a time. The only input is whether the mail is paused.
import ./clock { closing_time }
import ./plan { Plan }
import ./post { Post }
import ./worker { Worker }

// The thread has `died` once there's nothing to deliver and nobody has a reply to finish.
pub type Ending = died | outlasted_the_day

// `holds` says of each tick so far whether the mail was paused.
pub type Office {
  pub readonly plan: Plan,
  pub readonly post: Post,
  pub readonly workers: List<Worker>,
  pub readonly holds: List<Bool> = [],
  pub readonly ending: Ending? = none,
}
  claim @workers.size == @post.inboxes.size == @plan.seats.size
  claim every desk, seat in @plan.seats { @workers[desk].seat == seat }
  claim @plan.is_listed_in(@post.directory)
  // Whoever is writing is answering a message that has reached them, from a bundle that's new.
  claim every desk in 0..@workers.size {
    if @workers[desk].draft is some(draft) { @post.may_answer(desk, draft.parent) }
  }
  // However the day ends, no mail is left undelivered.
  claim @ending is none or @post.is_idle()
  claim if @ending == :died {
    every worker in @workers { worker.draft is none }
  }

// The day begins as Maud asks about her mug.
pub fn Office.new(plan: Plan) -> Office {
  Office {
    plan,
    post: Post(plan.directory(), plan.seats.size, plan.desk_of(:maud)),
    workers: plan.seats.map(seat => Worker(seat)),
  }
}

pub fn Office.tick(edit self, is_paused: Bool) {
  // Nobody gets any crosser, or starts a reply, unless mail about the mug has just reached them.
  claim every desk in 0..@workers.size {
    @workers[desk].marks <= old @workers[desk].marks or @post.has_new_mail(desk)
  }

  // However large a bundle is, it leaves at most one mark.
  claim every desk in 0..@workers.size { @workers[desk].marks <= old @workers[desk].marks + 1 }

  // What has been sent is never dropped or changed.
  claim @post.sent.size >= old @post.sent.size
  claim every id, message in old @post.sent { @post.sent[id] == message }

  // The button does what it says: nothing arrives while it's held, until the office closes.
  claim if is_paused and @post.now < closing_time { @post.inboxes == old @post.inboxes }

  // And once it's let go, nothing is kept waiting.
  claim if not is_paused { @post.is_holding_nothing() }

  if @ending is not none { return }
  @holds.push(is_paused)
  @post.tick(is_paused)
  @read_mail()
  @send_replies()

  if @post.is_idle() and @workers.all(worker => worker.draft is none) {
    @ending = :died
  } else if @post.now >= closing_time {
    @post.flush()
    @ending = :outlasted_the_day
  } else {
    @send_errands()
  }
}

fn Office.read_mail(edit self) {
  proved require @ending is none

  // Nobody has replied yet on this tick, so what has just arrived is an unanswered bundle.
  proved require every message in @post.sent { message.sent_at < @post.now }
  claim @post == old @post and @ending == old @ending
  claim every desk in 0..@workers.size { @workers[desk].marks <= old @workers[desk].marks + 1 }
  claim every desk in 0..@workers.size {
    @workers[desk].marks <= old @workers[desk].marks or @post.has_new_mail(desk)
  }

  for desk in 0..@workers.size {
    if @post.just_received(desk) is some(newest) { @workers[desk].read(newest) }
  }
}

fn Office.send_replies(edit self) {
  proved require @ending is none
  claim if (old @post).is_holding_nothing() { @post.is_holding_nothing() }
  claim @ending is none and @post.now == old @post.now
  claim @post.inboxes == old @post.inboxes and @post.delivered_at == old @post.delivered_at
  claim every desk in 0..@workers.size { @workers[desk].marks <= old @workers[desk].marks }

  for desk in 0..@workers.size {
    if @workers[desk].work(@post.now) is some(parent) { @post.send_reply(desk, parent) }
  }
}

fn Office.send_errands(edit self) {
  proved require @ending is none
  claim if (old @post).is_holding_nothing() { @post.is_holding_nothing() }

  for index, errand in @plan.errands {
    if errand.sent_at != @post.now { continue }
    @post.send_urgent(@plan.desk_of(errand.from), @plan.desk_of(errand.to), index)
  }
}

// Returns the office at the end of a day on which the mail was never paused.
pub fn left_alone(plan: Plan) -> Office {
  var office = Office(plan)
  while office.ending is none { office.tick(false) }
  office
}

// An inbox has the delivered mail that the floor plan says it should, and no other.
pub proof fn mail_follows_the_rugs(office: Office, desk: Size, id: Size) {
  require desk < office.plan.seats.size and id < office.post.sent.size
  claim office.post.inboxes[desk].has(id)
    == (id < office.post.delivered_at.size and office.plan.should_get(desk, office.post.sent[id]))
}
