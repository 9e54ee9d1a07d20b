// What people write. The words have no effect on the game.
import ./office { Office }

// `shout` is the short form, which appears over the author's desk.
pub data Line { shout: Text, text: Text }

fn Line.new(shout: Str, text: Str) -> Line { Line { shout, text } }

const opening = Line("My mug?", "Has anyone seen my mug? It's blue and says WORLD'S OKAYEST AUNT.")

const helpful: List<Line> = [
  Line("Not me!", "Haven't seen it, sorry!"),
  Line("Dishwasher?", "Have you tried the dishwasher?"),
  Line("Which blue?", "Is it more of a navy or more of a teal?"),
  Line("Why me?", "I don't think this was meant for me."),
  Line("Following", "Following."),
  Line("I saw a bowl", "I saw a blue bowl, if that helps."),
  Line("So sorry", "So sorry for your loss, Maud."),
  Line("Also my fork", "While we're here, I'm missing a fork."),
]

const irritated: List<Line> = [
  Line("Remove me", "Please remove me from this list."),
  Line("Me too", "Me too, please."),
  Line("+1", "+1"),
  Line("Unsubscribe", "Unsubscribe"),
  Line("Who is Maud?", "Who is Maud?"),
  Line("Friendly tip", "Friendly reminder that there's a Reply button too."),
  Line("Per my last", "Per my last email, I do not have the mug."),
  Line("Thanks!", "Thanks, all!"),
  Line("Offline?", "Can we take the mug offline?"),
  Line("Just mute it", "You can mute this thread. Instructions in my next email."),
  Line("Looping in", "Looping in everyone, for visibility."),
  Line("I drink tea", "For the record, I bring my own thermos."),
]

const furious: List<Line> = [
  Line("STOP", "PLEASE STOP REPLYING ALL."),
  Line("YOU stop", "You replied all to say stop replying all."),
  Line("So did you", "So did you."),
  Line("Last email", "Let this be the last email on the subject."),
  Line("Agreed", "Agreed. No more emails."),
  Line("REMOVE ME", "REMOVE ME. REMOVE ME. REMOVE ME."),
  Line("Recall!", "I would like to recall my previous message."),
  Line("HR is here", "I have forwarded this to HR, who are already on it."),
  Line("I'm on a call", "I am presenting to a client and they can all see this."),
  Line("Do NOT reply", "Do not reply to confirm that you've stopped."),
  Line("Confirmed", "Confirming that I have stopped."),
  Line("MY PHONE", "My phone has vibrated off the desk."),
  Line("IT IS A MUG", "IT. IS. A. MUG."),
]

const unhinged: List<Line> = [
  Line("Hi Mom", "Just want to be part of history. Hi Mom."),
  Line("Kayak, $200", "While I have you all: kayak for sale, $200."),
  Line("I am the mug", "In a sense, we are all the mug."),
  Line("I resign", "Please accept this as my notice."),
  Line("Still for sale?", "Is the kayak still available?"),
  Line("T-shirts", "I'm ordering T-shirts. Reply all with your size."),
  Line("Medium", "Medium."),
  Line("No mug", "Has anyone considered that there never was a mug?"),
  Line("A haiku", "Blue mug, autumn wind / four hundred unread emails / please unsubscribe"),
  Line("Day 41", "Day 41 of the thread. Morale is low."),
  Line("AAAAAA", "AAAAAAAAAAAAAAAA. Best regards."),
  Line("Union now", "Since we're all here, shall we form a union?"),
  Line("I was young", "I was a young man when this thread began."),
  Line("Take mine", "Take my mug. Take my desk. Let me go."),
  Line("Podcast", "Episode one of my podcast about the mug is out now."),
  Line("Never stop", "Actually, please keep going. It's the closest we've ever been."),
  Line("Bump", "Bumping this in case anyone missed it."),
]

const from_latecomers: List<Line> = [
  Line("Just saw this", "Just seeing this now! Did the mug turn up?"),
  Line("What'd I miss?", "Back at my desk. What did I miss?"),
  Line("Dishwasher?", "Haven't read the thread, but have you tried the dishwasher?"),
  Line("Summary?", "Could someone send everyone a summary?"),
  Line("Reviving this", "Sorry to revive this, but I haven't seen it either."),
]

const from_maud: List<Line> = [
  Line("Still missing", "Update: it is still missing."),
  Line("It has a chip", "It has a small chip, if that jogs any memories."),
  Line("Keep looking!", "Overwhelmed by the response! Keep them coming."),
  Line("Maybe green", "Correction: it may be green."),
]

const from_the_boss: List<Line> = [
  Line("Great energy", "Love this energy. Sent from my phone"),
  Line("Who owns this?", "Who owns the mug going forward? Sent from my phone"),
  Line("?", "? Sent from my phone"),
]

const from_the_robot =
  Line("Out of office", "Nigel is out of the office, with limited access to mugs.")

// Returns the words of a message in the thread. They get wilder as it gets longer.
pub fn line_of(office: Office, id: Size) -> Line {
  message = office.post.sent[id]
  parent = message.parent() else return opening
  seat = office.plan.seats[message.author]
  bundle_size = office.post.bundle_size(message.author, parent)

  // Urgent mail that goes out with the opener doesn't move the script on.
  place = id - office.plan.errands.count(errand => errand.sent_at == 0)

  // Counting from the size of the office gives each day different words.
  turn = place + office.workers.size
  match seat.person {
    :robot => from_the_robot
    :boss => pick(from_the_boss, turn)
    :maud => pick(from_maud, turn)
    _ if office.post.delivered_at[parent] < seat.back_at => pick(from_latecomers, turn)
    _ if bundle_size >= 3 and place % 2 == 0 => about_a_bundle(bundle_size)
    _ if place < 8 => pick(helpful, turn)
    _ if place < 20 => pick(irritated, turn)
    _ if place < 46 => pick(furious, turn)
    else => pick(unhinged + furious, turn)
  }
}

fn pick(lines: [Line], turn: Int) -> Line { lines[turn % lines.size] }

fn about_a_bundle(size: Int) -> Line {
  Line("{size} at once?!", "I just got {size} emails about a mug, all at once.")
}
