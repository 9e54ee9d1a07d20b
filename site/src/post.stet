// The office's mail server. The rules about delivery and about the thread are claims on Post, so
// nothing that uses it can break them.
import ./message { Directory, Message }

// How long a message takes to cross the office. The rule is that it takes a second, so claims
// outside this file say `ticks_per_second` instead, and would catch a mistake in this number.
pub const flight_ticks = 20

// Messages are delivered strictly in the order of `sent`, so `delivered_at` has a time for each of
// the first few, and the rest are on their way. What a desk gets on one tick is a bundle.
pub type Post {
  pub readonly directory: Directory,
  pub readonly now: Int,
  pub readonly sent: List<Message>,
  pub readonly delivered_at: List<Int>,
  pub readonly inboxes: List<List<Size>>,
}
  claim @delivered_at.size <= @sent.size
  claim every time in @delivered_at { time <= @now }
  claim every message in @sent { 0 <= message.sent_at <= @now }
  claim every later in 0..@sent.size {
    every earlier in 0..later { @sent[earlier].sent_at <= @sent[later].sent_at }
  }
  claim every later in 0..@delivered_at.size {
    every earlier in 0..later { @delivered_at[earlier] <= @delivered_at[later] }
  }
  // Nothing is lost: an inbox has every delivered message that's for its desk, and no others.
  claim every desk in 0..@inboxes.size {
    every id in 0..@delivered_at.size {
      @inboxes[desk].has(id) == @directory.is_for(@sent[id], desk)
    }
  }
  claim every inbox in @inboxes {
    every id in inbox { id < @delivered_at.size }
  }
  // An inbox is in the order of sending, and never has two copies of a message.
  claim every inbox in @inboxes {
    every later in 0..inbox.size {
      every earlier in 0..later { inbox[earlier] < inbox[later] }
    }
  }
  // The thread is one tree. It has one opener, and each reply answers an earlier message of the
  // thread, which had reached its author by then.
  claim @sent.size >= 1 and every id in 0..@sent.size { (@sent[id].kind == :opener) == (id == 0) }
  claim every id in 0..@sent.size {
    if @sent[id].kind is :reply(parent) {
      parent < id
        and parent < @delivered_at.size
        and @sent[parent].is_in_thread()
        and @directory.is_for(@sent[parent], @sent[id].author)
        and @delivered_at[parent] <= @sent[id].sent_at
    }
  }
  // Nobody answers a bundle twice: each of their replies is to a later delivery than the last was.
  claim every later in 0..@sent.size {
    every earlier in 0..later {
      if @sent[earlier].kind is :reply(first) and @sent[later].kind is :reply(second) {
        @sent[earlier].author != @sent[later].author or @delivered_at[first] < @delivered_at[second]
      }
    }
  }

// Makes a server on which `owner` has just asked about their mug.
pub fn Post.new(directory: Directory, desk_count: Size, owner: Size) -> Post {
  Post {
    directory,
    now: 0,
    sent: [Message { author: owner, kind: :opener, sent_at: 0 }],
    delivered_at: [],
    inboxes: List.filled(desk_count, List<Size>()),
  }
}

// Whether everything that has been sent has also been delivered.
pub fn Post.is_idle(self) -> Bool { @delivered_at.size == @sent.size }

// Whether a message has had time to cross the office. If it's undelivered, it's being held.
pub fn Post.has_landed(self, id: Size) -> Bool { @sent[id].sent_at + flight_ticks <= @now }

// Returns the newest message of the thread.
pub fn Post.last_word(self) -> Size {
  @sent.find_last_where(message => message.is_in_thread()) else panic("there's always an opener")
}

pub spec fn Post.is_holding_nothing(self) -> Bool {
  every id in @delivered_at.size..@sent.size { @now < @sent[id].sent_at + flight_ticks }
}

pub fn Post.send_urgent(edit self, author: Size, to: Size, errand: Size) {
  @sent.push(Message { author, kind: :urgent(to, errand), sent_at: @now })
}

// Whether `id` is a message of the thread that has reached this desk, in a later bundle than any
// that the desk has answered.
pub spec fn Post.may_answer(self, desk: Size, id: Size) -> Bool {
  id < @delivered_at.size
    and @sent[id].is_in_thread()
    and @directory.is_for(@sent[id], desk)
    and every message in @sent {
      if message.kind is :reply(parent) {
        message.author != desk or @delivered_at[parent] < @delivered_at[id]
      }
    }
}

pub fn Post.send_reply(edit self, author: Size, parent: Size) {
  proved require @may_answer(author, parent)

  @sent.push(Message { author, kind: :reply(parent), sent_at: @now })
}

pub spec fn Post.has_new_mail(self, desk: Size) -> Bool {
  any id in @inboxes[desk] { @sent[id].is_in_thread() and @delivered_at[id] == @now }
}

pub spec fn Post.is_last_mug_mail(self, desk: Size, id: Size) -> Bool {
  @inboxes[desk].has(id)
    and @sent[id].is_in_thread()
    and every other in @inboxes[desk] { other <= id or not @sent[other].is_in_thread() }
}

// Returns the newest message of the thread that reached this desk on this very tick.
pub fn Post.just_received(self, desk: Size) -> Size? {
  claim (result is not none) == @has_new_mail(desk)
  claim if result is some(id) { @is_last_mug_mail(desk, id) and @delivered_at[id] == @now }

  newest = try @inboxes[desk].last_where(id => @sent[id].is_in_thread())
  if @delivered_at[newest] == @now { newest } else { none }
}

// Returns how many messages of the thread a desk got in the same bundle as this one.
pub fn Post.bundle_size(self, desk: Size, id: Size) -> Int {
  @inboxes[desk].count(other => {
    @sent[other].is_in_thread() and @delivered_at[other] == @delivered_at[id]
  })
}

// Moves on by one tick.
pub fn Post.tick(edit self, is_paused: Bool) {
  claim @now == old @now + 1 and @sent == old @sent

  // A pause only delays. The first tick without one delivers all that has been waiting.
  claim if is_paused {
    @delivered_at == old @delivered_at and @inboxes == old @inboxes
  }

  claim if not is_paused { @is_holding_nothing() }

  claim every desk in 0..@inboxes.size {
    @has_new_mail(desk) == any id in old @delivered_at.size..@delivered_at.size {
      @sent[id].is_in_thread() and @directory.is_for(@sent[id], desk)
    }
  }

  // What arrives has had time to cross the office, and what arrived before stays as it was.
  claim @delivered_at.starts_with(old @delivered_at)
  claim every id in old @delivered_at.size..@delivered_at.size {
    @delivered_at[id] == @now and @sent[id].sent_at + flight_ticks <= @now
  }

  @now += 1
  if is_paused { return }
  while not @is_idle() and @has_landed(@delivered_at.size) { @deliver_next() }
}

// Delivers everything at once, as when the office closes.
pub fn Post.flush(edit self) {
  claim @is_idle() and @sent == old @sent and @now == old @now
  claim @delivered_at.starts_with(old @delivered_at)
  claim every id in old @delivered_at.size..@delivered_at.size { @delivered_at[id] == @now }
  claim every desk in 0..@inboxes.size { @has_new_mail(desk) or not (old self).has_new_mail(desk) }

  while not @is_idle() { @deliver_next() }
}

fn Post.deliver_next(edit self) {
  proved require not @is_idle()

  id = @delivered_at.size
  for desk in 0..@inboxes.size {
    if @directory.is_for(@sent[id], desk) { @inboxes[desk].push(id) }
  }

  @delivered_at.push(@now)
}
