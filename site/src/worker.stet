// One worker's temper. All that a worker learns of the office is what `read` is given.
import ./people { Person }

// A dot fades after this long without an interruption.
pub const calming_ticks = 80

// Someone who is away until `back_at` gets mail, but can't type or calm down. `dots` is how many
// of theirs start filled.
pub data Seat { person: Person, dots: Int = 0, back_at: Int = 0 } where 0 <= dots < person.tolerance

pub data Draft { parent: Size, ticks_left: Int }

// Each interruption fills a dot, and `dots` is how many are filled. They tell the truth: a worker
// is writing a reply exactly when those have reached their tolerance.
pub type Worker {
  pub readonly seat: Seat,
  pub readonly dots: Int,
  pub readonly quiet_ticks: Int = 0,
  pub readonly draft: Draft? = none,
}
  claim 0 <= @dots <= @seat.person.tolerance
  claim (@draft is not none) == (@dots == @seat.person.tolerance)
  claim if @draft is some(draft) { 1 <= draft.ticks_left <= @seat.person.typing }
  claim 0 <= @quiet_ticks < calming_ticks
  claim @quiet_ticks == 0 or (@dots > 0 and @draft is none)

pub fn Worker.new(seat: Seat) -> Worker { Worker { seat, dots: seat.dots } }

pub fn Worker.is_away(self, now: Int) -> Bool { now < @seat.back_at }

// Whether one more interruption would make them reply.
pub fn Worker.is_on_edge(self) -> Bool { @dots + 1 == @seat.person.tolerance }

// The tick on which their draft will be sent, once they have spent the tick `now`.
pub spec fn Worker.sends_at(self, now: Int) -> Int {
  max(now + 1, @seat.back_at) + (@draft?.ticks_left else 0) - 1
}

// What an interruption does to a worker.
pub spec fn has_read(before: Worker, after: Worker, newest: Size) -> Bool {
  if before.draft is not none { return after == before }
  after.seat == before.seat
    and after.dots == before.dots + 1
    and after.quiet_ticks == 0
    and if after.draft is some(draft) {
      draft.parent == newest and draft.ticks_left == before.seat.person.typing
    }
}

// What the tick `now` does to a worker.
pub spec fn has_worked(before: Worker, after: Worker, now: Int) -> Bool {
  if now < before.seat.back_at or before.dots == 0 { return after == before }
  after.seat == before.seat and match before.draft {
    some(draft) if draft.ticks_left == 1 => after.dots == 0
    some(draft) => after.draft is some(rest)
      and rest.parent == draft.parent
      and rest.ticks_left == draft.ticks_left - 1
    none if before.quiet_ticks + 1 >= calming_ticks =>
      after.dots == before.dots - 1 and after.quiet_ticks == 0
    none => after.dots == before.dots and after.quiet_ticks == before.quiet_ticks + 1
  }
}

// The message that they finish answering on the tick `now`, if there is one.
pub spec fn Worker.answers_on(self, now: Int) -> Size? {
  if @draft is some(draft) and @sends_at(now - 1) == now { draft.parent } else { none }
}

// Takes in a bundle, of which `newest` is the last message. However many it has, it's one
// interruption. Someone who is already writing doesn't look up.
pub fn Worker.read(edit self, newest: Size) {
  claim has_read(old self, self, newest)

  if @draft is not none { return }
  @dots += 1
  @quiet_ticks = 0
  if @dots == @seat.person.tolerance {
    @draft = Draft { parent: newest, ticks_left: @seat.person.typing }
  }
}

// Spends a tick typing or calming down. If that finishes a reply, this returns its parent.
pub fn Worker.work(edit self, now: Int) -> Size? {
  claim has_worked(old self, self, now) and result == (old self).answers_on(now)

  if @is_away(now) { return none }
  draft = @draft else {
    @calm_down()
    return none
  }

  if draft.ticks_left > 1 {
    @draft = Draft { ..draft, ticks_left: draft.ticks_left - 1 }
    return none
  }

  (@draft, @dots) = (none, 0)
  draft.parent
}

fn Worker.calm_down(edit self) {
  proved require @draft is none

  if @dots == 0 { return }
  @quiet_ticks += 1
  if @quiet_ticks >= calming_ticks { (@dots, @quiet_ticks) = (@dots - 1, 0) }
}
