// Messages, and who they're for. A person is known by the number of their desk, and a message by
// its place in the order of sending.

// The opener is the message about the mug, and its thread is the opener and all the replies. An
// urgent message is real work, and `errand` is its place in the day's plan.
pub type Kind = opener | reply(parent: Size) | urgent(to: Size, errand: Size)

pub data Message { author: Size, kind: Kind, sent_at: Int }

// Many claims rely on this and on `parent`, as the code does, so each has a claim of its own.
pub fn Message.is_in_thread(self) -> Bool {
  claim result == (@kind is :opener | :reply(_))

  @kind is not :urgent(_, _)
}

pub spec fn Message.is_errand(self, index: Size) -> Bool {
  @kind is :urgent(_, errand) and errand == index
}

pub fn Message.parent(self) -> Size? {
  claim every id: Size { (result == id) == (@kind == :reply(id)) }

  if @kind is :reply(parent) { parent } else { none }
}

// Each mailing list is the desks that are on it.
pub data Directory { lists: List<List<Size>> }

// The opener goes to the whole company, and a reply to every list that its author is on.
pub fn Directory.is_for(self, message: Message, desk: Size) -> Bool {
  match message.kind {
    :opener => desk != message.author
    :reply(_) => desk != message.author and @share_a_list(desk, message.author)
    :urgent(to, _) => desk == to
  }
}

fn Directory.share_a_list(self, desk: Size, other: Size) -> Bool {
  claim result == any members in @lists { members.has(desk) and members.has(other) }

  @lists.any(members => members.has(desk) and members.has(other))
}
