// A day in the office, a tick at a time. The only input is whether the mail is paused.
import ./clock { closing_time, ticks_per_second }
import ./message { Message }
import ./plan { Plan }
import ./post { Post }
import ./tick_rules
import ./worker { Worker, has_read, has_worked }

// Why the clock stopped: there was nothing to deliver and nobody had a reply to finish, or else it
// was 17:00. What that means for the thread and for the player is in outcome.stet.
pub type Ending = cleared | out_of_time

// `pause_log` says of each tick so far whether the mail was paused.
pub type Office {
  pub readonly plan: Plan,
  pub readonly post: Post,
  pub readonly workers: List<Worker>,
  pub readonly pause_log: List<Bool> = [],
  pub readonly ending: Ending? = none,
}
  // Its parts agree with the plan, and with each other.
  claim @workers.size == @post.inboxes.size == @plan.seats.size
  claim every desk, seat in @plan.seats { @workers[desk].seat == seat }
  claim @plan.is_listed_in(@post.directory)
  claim @pause_log.size == @post.now <= closing_time
  // Whoever is writing is answering a message that has reached them, from a bundle that's new.
  claim are_answering_new_mail(@workers, @post)
  // A message takes a second to cross the office, and doesn't arrive during a pause. The only
  // exception is what's left at 17:00. These say `ticks_per_second`, and not `flight_ticks` as the
  // code does, so that they'd catch a flight of any other length.
  claim every id, time in @post.delivered_at {
    (@ending == :out_of_time and time == closing_time)
      or (time >= @post.sent[id].sent_at + ticks_per_second and not @pause_log[time - 1])
  }
  // Only a pause makes it take any longer.
  claim every id, message in @post.sent {
    every index, is_paused in @pause_log {
      if not is_paused and message.sent_at + ticks_per_second <= index + 1 {
        id < @post.delivered_at.size and @post.delivered_at[id] <= index + 1
      }
    }
  }
  // Each urgent message in the plan is sent when its time comes, whether or not the mail is paused.
  // Once the day is over, no more are.
  claim every index, errand in @plan.errands {
    if errand.sent_at < @post.now or (errand.sent_at == @post.now and @ending is none) {
      any message in @post.sent { message.is_errand(index) }
    }
  }
  claim has_only_planned_errands(@post, @plan)
  // The day ends by 17:00, and however it ends, no mail is left undelivered.
  claim @ending is not none or @post.now < closing_time
  claim @ending is none or @post.is_idle()
  claim if @ending == :cleared {
    every worker in @workers { worker.draft is none }
  }
  // The day ends as soon as it can, and runs out of time only if at 17:00 someone was writing, or
  // some mail was in the air or being held.
  claim if @ending is none {
    not @post.is_idle() or any worker in @workers { worker.draft is not none }
  }
  claim if @ending == :out_of_time {
    @post.now == closing_time
      and ((any worker in @workers { worker.draft is not none })
        or (any message in @post.sent { message.sent_at + ticks_per_second > closing_time })
        or (@pause_log[closing_time - 1] and @post.delivered_at.has(closing_time)))
  }

// The day begins as Maud asks about her mug.
pub fn Office.new(plan: Plan) -> Office {
  claim result.plan == plan and result.post.now == 0 and result.ending is none
  claim plan.seats[result.post.sent[0].author].person == :maud
  claim every desk, seat in plan.seats {
    result.workers[desk].dots == seat.dots and result.workers[desk].quiet_ticks == 0
  }

  var post = Post(plan.directory(), plan.seats.size, plan.desk_of(:maud))
  send_errands(plan, edit post)
  Office { plan, post, workers: plan.seats.map(seat => Worker(seat)) }
}

pub fn Office.is_over(self) -> Bool { @ending is not none }

pub fn Office.tick(edit self, is_paused: Bool) {
  claim never panics
  claim terminates

  // The button and the mail. Each of the rules here is spelled out in tick_rules.stet.
  claim tick_rules.logs_the_pause(old self, self, is_paused)
  claim tick_rules.keeps_what_was_sent(old self, self)
  claim tick_rules.delivers_unless_paused(old self, self, is_paused)
  claim tick_rules.brings_the_mug_mail_that_is_due(old self, self, is_paused)

  // The dots.
  claim tick_rules.fills_a_dot_for_mug_mail(old self, self)
  claim tick_rules.fills_no_other_dot(old self, self, is_paused)
  claim tick_rules.fades_a_dot_in_quiet(old self, self)

  // The replies.
  claim tick_rules.starts_a_reply_at_full_dots(old self, self)
  claim tick_rules.sends_each_reply_on_time(old self, self)
  claim tick_rules.sends_no_other_reply(old self, self)

  if @is_over() { return }
  @pause_log.push(is_paused)
  @post.tick(is_paused)

  // This step is only here to help prove which desks get mug mail.
  prove every desk in 0..@workers.size {
    @post.has_new_mail(desk) == (not is_paused and (old self).has_mail_due(desk))
  }

  read_mail(edit @workers, @post)
  send_replies(edit @workers, edit @post)

  if @post.is_idle() and @workers.all(worker => worker.draft is none) {
    @ending = :cleared
  } else if @post.now >= closing_time {
    @post.flush()
    @ending = :out_of_time
  } else {
    send_errands(@plan, edit @post)
  }
}

// Returns the office one tick on, and leaves this one as it is.
pub fn Office.after_tick(self, is_paused: Bool) -> Office {
  var next = copy self
  next.tick(is_paused)
  next
}

// Whether this is mug mail that the desk has yet to get.
pub spec fn Office.is_on_its_way(self, id: Size, desk: Size) -> Bool {
  id >= @post.delivered_at.size
    and @post.sent[id].is_in_thread()
    and @plan.should_get(desk, @post.sent[id])
}

// Whether any such mail will have crossed the office by the next tick.
pub spec fn Office.has_mail_due(self, desk: Size) -> Bool {
  any id, message in @post.sent {
    @is_on_its_way(id, desk) and message.sent_at + ticks_per_second <= @post.now + 1
  }
}

spec fn are_answering_new_mail(workers: [Worker], post: Post) -> Bool {
  every desk, worker in workers {
    if worker.draft is some(draft) { post.may_answer(desk, draft.parent) }
  }
}

// Whether each urgent message is one of the plan's, with its time, author and reader, and none has
// been sent twice.
spec fn has_only_planned_errands(post: Post, plan: Plan) -> Bool {
  every id, message in post.sent {
    if message.kind is :urgent(to, index) {
      index < plan.errands.size
        and message.sent_at == plan.errands[index].sent_at
        and plan.seats.get(message.author)?.person == plan.errands[index].from
        and plan.seats.get(to)?.person == plan.errands[index].to
        and every earlier in 0..id { not post.sent[earlier].is_errand(index) }
    }
  }
}

// Whether all that has happened to the post is that more was sent, on this same tick.
spec fn has_only_sent(before: Post, after: Post) -> Bool {
  after.directory == before.directory
    and after.now == before.now
    and after.delivered_at == before.delivered_at
    and after.inboxes == before.inboxes
    and after.sent.starts_with(before.sent)
    and (every desk in 0..after.inboxes.size {
      after.has_new_mail(desk) == before.has_new_mail(desk)
    })
    and every id in before.sent.size..after.sent.size { after.sent[id].sent_at == after.now }
}

// The parts of a tick take just the fields that they need, since an Office's claims only hold
// between ticks.
fn read_mail(edit workers: List<Worker>, post: Post) {
  proved require workers.size == post.inboxes.size and are_answering_new_mail(workers, post)

  // Nobody has replied yet on this tick, so what has just arrived is an unanswered bundle.
  proved require every message in post.sent { message.sent_at < post.now }
  claim workers.size == old workers.size and are_answering_new_mail(workers, post)
  claim every desk, before in old workers {
    if post.has_new_mail(desk) {
      any id in post.inboxes[desk] {
        post.is_last_mug_mail(desk, id) and has_read(before, workers[desk], id)
      }
    } else {
      workers[desk] == before
    }
  }

  for desk in 0..workers.size {
    if post.just_received(desk) is some(newest) { workers[desk].read(newest) }
  }
}

fn send_replies(edit workers: List<Worker>, edit post: Post) {
  proved require are_answering_new_mail(workers, post)
  claim workers.size == old workers.size and are_answering_new_mail(workers, post)
  claim has_only_sent(old post, post)
  claim every desk, before in old workers { has_worked(before, workers[desk], post.now) }
  claim every desk, before in old workers {
    if before.answers_on(post.now) is some(parent) {
      post.sent.has(Message { author: desk, kind: :reply(parent), sent_at: post.now })
    }
  }

  claim every id in old post.sent.size..post.sent.size {
    author = post.sent[id].author
    post.sent[id].kind is :reply(parent)
      and author < workers.size
      and (old workers)[author].answers_on(post.now) == parent
  }

  for desk in 0..workers.size {
    if workers[desk].work(post.now) is some(parent) { post.send_reply(desk, parent) }
  }
}

fn send_errands(plan: Plan, edit post: Post) {
  proved require has_only_planned_errands(post, plan)
  proved require every message in post.sent { message.is_in_thread() or message.sent_at < post.now }
  claim has_only_sent(old post, post) and has_only_planned_errands(post, plan)
  claim every index, errand in plan.errands {
    if errand.sent_at == post.now {
      any message in post.sent { message.is_errand(index) }
    }
  }

  claim every id in old post.sent.size..post.sent.size { not post.sent[id].is_in_thread() }

  for index, errand in plan.errands {
    invariant has_only_planned_errands(post, plan)
    invariant every message in post.sent {
      if message.kind is :urgent(_, other) { other < index or message.sent_at < post.now }
    }

    if errand.sent_at != post.now { continue }
    post.send_urgent(plan.desk_of(errand.from), plan.desk_of(errand.to), index)
  }
}

// An inbox has the delivered mail that the floor plan says it should, and no other.
pub proof fn mail_follows_the_rugs(office: Office, desk: Size, id: Size) {
  require desk < office.plan.seats.size and id < office.post.sent.size
  claim office.post.inboxes[desk].has(id)
    == (id < office.post.delivered_at.size and office.plan.should_get(desk, office.post.sent[id]))
}
