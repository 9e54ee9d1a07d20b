// The office's mail server. The rules about delivery and about the thread are claims on Post, so
// nothing that uses it can break them.
import ./message { Directory, Message }

// How long a message takes to cross the office.
pub const flight_ticks = 20

// Messages are delivered strictly in the order of `sent`, so `delivered_at` has a time for each of
// the first few, and the rest are on their way. What a desk gets on one tick is a bundle.
pub type Post {
  pub readonly directory: Directory,
  pub readonly now: Int,
  pub readonly sent: List<Message>,
  pub readonly delivered_at: List<Int>,
  pub readonly inboxes: List<List<Size>>,
}
  claim @delivered_at.size <= @sent.size
  claim every time in @delivered_at { time <= @now }
  claim every message in @sent { message.sent_at <= @now }
  claim every later in 0..@sent.size {
    every earlier in 0..later { @sent[earlier].sent_at <= @sent[later].sent_at }
  }
  // Nothing is lost: an inbox has every delivered message that's for its desk, and no others.
  claim every desk in 0..@inboxes.size {
    every id in 0..@delivered_at.size {
      @inboxes[desk].has(id) == @directory.is_for(@sent[id], desk)
    }
  }
  claim every inbox in @inboxes {
    every id in inbox { id < @delivered_at.size }
  }
  // An inbox is in the order of sending, and never has two copies of a message.
  claim every inbox in @inboxes {
    every later in 0..inbox.size {
      every earlier in 0..later { inbox[earlier] < inbox[later] }
    }
  }

// Makes a server on which `owner` has just asked about their mug.
pub fn Post.new(directory: Directory, desk_count: Size, owner: Size) -> Post {
  Post {
    directory,
    now: 0,
    sent: [Message { author: owner, kind: :opener, sent_at: 0 }],
    delivered_at: [],
    inboxes: List.filled(desk_count, List<Size>()),
  }
}

// Whether everything that has been sent has also been delivered.
pub fn Post.is_idle(self) -> Bool { @delivered_at.size == @sent.size }

// Whether a message has had time to cross the office. If it's undelivered, it's being held.
pub fn Post.has_landed(self, id: Size) -> Bool { @sent[id].sent_at + flight_ticks <= @now }

pub fn Post.send_urgent(edit self, author: Size, to: Size, errand: Size) {
  @sent.push(Message { author, kind: :urgent(to, errand), sent_at: @now })
}

pub fn Post.send_reply(edit self, author: Size, parent: Size) {
  @sent.push(Message { author, kind: :reply(parent), sent_at: @now })
}

// Moves on by one tick.
pub fn Post.tick(edit self, is_paused: Bool) {
  claim @now == old @now + 1 and @sent == old @sent

  // A pause only delays. The first tick without one delivers all that has been waiting.
  claim if is_paused {
    @delivered_at == old @delivered_at and @inboxes == old @inboxes
  }

  claim if not is_paused {
    every id in @delivered_at.size..@sent.size { not @has_landed(id) }
  }

  @now += 1
  if is_paused { return }
  while not @is_idle() and @has_landed(@delivered_at.size) { @deliver_next() }
}

// Delivers everything at once, as when the office closes.
pub fn Post.flush(edit self) {
  claim @is_idle() and @sent == old @sent

  while not @is_idle() { @deliver_next() }
}

fn Post.deliver_next(edit self) {
  proved require not @is_idle()

  id = @delivered_at.size
  for desk in 0..@inboxes.size {
    if @directory.is_for(@sent[id], desk) { @inboxes[desk].push(id) }
  }

  @delivered_at.push(@now)
}
