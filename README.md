# Please Stop Replying All

Maud has emailed the whole company about her missing mug. You run the mail server, and you have one
button. Pause the mail at the right moments, so that the angry replies land in bundles and die out
while the real work still gets through. Afterward you can read the thread's whole family tree,
watch the day again, and take over from any moment to practise.

It's a web page made of HTML and SVG, written in Stet. Stet's pages are experimental, and this one
has been tried only in Chromium.

    stet run --watch    # serves it at http://127.0.0.1:8080, and needs Node 22.15 or later
    stet test           # runs the tests, some of them in Chromium
    stet prove          # proves the claims
    stet release        # writes the site to site/dist

## How to play

Hold the button or the space bar to pause delivery, and let go to deliver. R starts the day over,
and M mutes it. There are five days, and each takes at most 48 seconds.

A key or a finger that was already down when a day or a count-in began never pauses the mail. It has
to be pressed afresh, as it does after leaving the window. The header's button for starting over
hands the focus to the pause button, so that Enter holds that one.

- The rugs are mailing lists. Maud's message goes to everyone, and a reply goes to everyone on all
  of its author's lists.
- The dots under a desk are that person's tolerance. Each delivery of mug mail fills one, however
  many messages are in it, and one fades after four quiet seconds.
- When the dots are full, the person writes one reply, to the last message that they got. They
  ignore what arrives while they type.
- Someone who is away still gets mail, but doesn't type or calm down until they're back.
- A message takes a second to cross the office. Held mail piles up above its desk, and a pile is red
  if letting go would set that person off, and otherwise blue.
- Urgent mail annoys nobody, and a pause holds it like any other. The newest two that are waiting
  are listed by the button.
- Holding Maud's message until the dots have faded makes urgent mail late, so no single hold that
  begins before it lands wins any day. On Monday and Tuesday, an urgent message goes out with hers
  at 9:00, and is due at 9:30.
- **The thread dies** when its last mug mail is delivered, with nobody left writing. The report
  gives that time, even if urgent mail is still held at 17:00. Such a day is lost, and is stamped
  and reported like any whose thread died with mail late. If mug mail is left at 17:00, or someone
  is writing, the thread hasn't died, and the report gives no time.
- **The day ends** once the thread has died and the urgent mail that was sent has arrived too, which
  may be later, or else at 17:00. Until then, pauses count and urgent mail can be late. Urgent mail
  that was planned for that moment or later is never sent.
- You win if the day ends with the thread dead and no urgent mail waiting or late. Few replies and
  little pausing each earn another star.
- The browser remembers your stars. If any day's can't be read, all count as none, and the old text
  is kept in the browser, as "records.unread".

Nothing is random, so the same presses always give the same day.

## Replays and practice

Three rules always hold. At every tick, however you got there, a replay shows the office as it was
then. A day that you take over goes as one played from 9:00 with the same pauses would. Watching and
practising never change your saved stars.

- **Every report offers "Watch the replay".** It opens stopped at 9:00, is silent, and isn't kept
  between visits. Space plays and stops, whatever has the focus, so Enter presses the other buttons.
  The slider reaches every tick, and Left and Right, or the arrows beside Play, step one office
  minute. Moving stops the playing. At the day's end, you can neither play nor take over.
- A tick shows as paused if the mail was held on the way to it, unless the day is over.
- **The moments** are in order of time, with late mail first in a tie. A letting go gives the mug
  messages that the next tick delivered, and whose dots they filled, and leads to the end of its
  hold. If that next tick is 17:00, it counts all that was left. A hold that lasts until 17:00 isn't
  listed. A late message is listed at its due time, and leads to one second before that.
- **"Take over from here"** keeps the day up to that tick, and drops the rest. The office stands
  still for a count-in of three seconds. The next tick comes as that ends, and is paused if the
  button is down just then.
- **The day is then practice.** Its report says how many stars it would have earned, and neither
  tells where the mug was nor leads on to the next day. During play, R returns to the latest
  takeover. "Play Monday again", or picking a day, leaves practice. A practice day can be replayed
  and taken over in turn.
- **"Show me how"** is in each report with fewer than three stars. It replays a fixed three-star
  day, with no hold, or gap between holds, under 0.3 s. That can be taken over too.

## Hiding Auto-reply

Two rules always hold. No message that a person wrote is ever hidden. The box changes only what the
tree shows, and never a figure, a star or a replay.

- **On days with Auto-reply, each tree has a box, "Hide Auto-reply".** It takes Auto-reply's messages
  out of the picture and the outline, and says how many, as in "4 hidden". The rows that are left
  keep their order and close up. The picture's spoken label counts the messages that show.
- **A message of Auto-reply's that someone answered stays,** so that every reply keeps its real
  parent. The words by the box say so.
- If the chosen message gets hidden, or a tree would open at a hidden one, the one that it answered
  is chosen instead. Unticking brings everything back, and leaves the choice alone.
- The report's figures and the reader count the whole thread. So do a face's mood and ring, and a
  line's thickness.
- The box starts unticked, and stays as it's left until the page is reloaded.

## What the screen shows

- The page's title is always "Please Stop Replying All".
- The preview says how many replies the whole day has if nobody steps in. With reduced motion it's a
  still picture, which shows every name and dot, and leaves out mail in the air that could hide one.
- A briefing opens with its Start button in view, even where a small screen has to scroll past the
  title and the preview for that.
- The smallest screens are 320 by 568 and 667 by 320. During play, the whole floor, the whole button
  and the listed urgent mail show at once. The header shrinks for that, and the timeline gives way.
  On a short screen that's held sideways, so does the feed of replies.
- Practice fits as play does. A replay shows the whole floor, the slider, Play and "Take over from
  here" at once, and the rest may scroll. Choosing a moment scrolls back up to the floor.
- The header says "Practice", "Replay" or "Example", in place of the title if there isn't room.
- In a stopped replay or a count-in, nothing on the floor moves, ripples or fades.
- In a count-in, mail in the air stays where it was, even over a name or a dot, so that the player
  can see what's coming.
- The count-in's digit stands beside the button, clear of the whole floor.
- A held urgent letter leaves names, dots and piles clear, and no shout covers a rug's label.
- The timeline's key shows wherever the timeline does, and explains its colors and its faces.
- The hours under the timeline are at least 8 pixels apart, so a narrow one labels every other hour.
- The hours above a tree are whole and at least 10 pixels high when it's first shown, so a narrow
  tree may label fewer of them.
- A tree of up to eight rows has a name below each face. One that would overlap another name, or
  someone else's face, goes above its face, or is left out if there's no room there either. A name
  has the same width in every font.
- A tree's zoom buttons are in a row below its picture, so they never cover a face or a name.
- Where a report says to hold until the red bundles turn blue, on a day with Auto-reply, it adds
  that Auto-reply's never does.

## What's proved

The game runs in ticks, 20 to the second. These hold for any floor plan and any pattern of pauses.
There's one exception throughout: any mail that's left at 17:00 is delivered then, even if it's in
the air or the button is held. Nobody reads it, and that day is lost.

The proofs cover what the game works out, and what the screen then shows is only tested. That goes
for the trees and their chosen message, the piles' colors, the replay, and the report's verdict,
stars and times.

- **Pausing never loses or reorders a message.** A message arrives on the first tick that isn't
  paused, once it has had its second to cross the office. Each inbox is in the order of sending.
  When the day ends, everything that was sent is in the inbox of everyone it was for.
- **Each urgent message in the plan is sent,** once, at its time and between the right people,
  whether or not the mail is paused, unless the day is over by then.
- **Mail goes to the right desks, and no others:** Maud's first to everyone else, a reply to
  everyone else who shares a rug with its author, and urgent mail to its one reader.
- **Someone on several lists gets only one copy.** No inbox ever has a message twice.
- **Workers react only to mail that has reached them, and they do react.** A dot fills exactly when
  mug mail reaches someone who isn't writing, and a bundle fills just one. A dot fades after four
  quiet seconds at the desk, and not before.
- **Full dots lead to exactly one reply,** unless 17:00 comes first. It answers the last mug mail in
  the bundle that filled them, and is sent after that person's typing time, which doesn't run while
  they're away. Their dots then empty. There are no other replies, and no bundle is answered twice.
- **Every reply in the final tree has exactly one parent,** which is an earlier message in the
  tree. The whole tree has each message of the thread once, and only Maud's first has no parent.
- **Hiding Auto-reply never hides a person's message.** It hides exactly those replies of
  Auto-reply's that nobody answered, and each reply that's left still hangs from the message that it
  answers. If the chosen message gets hidden, the one that it answered is chosen, and that one
  shows. Otherwise the choice stays.
- **No name in a tree is placed over another name, or over someone else's face.** One that would be
  clear with every name below its face stays there. Telling whether two boxes overlap, drawing each
  name and face within its box, and moving a crowded name where there's room, are only tested.
- **A day is won exactly when** it ends with nobody writing and no mail left, and each urgent
  message that was planned for before then arrived by its deadline. It ends as soon as nobody is
  writing and no mail is left. A lost day earns no stars. A win earns one, another for keeping to
  the day's limit on replies, and another for keeping to its limit on pauses.
- **The thread counts as dead exactly when** nobody is writing and all its mail has been let
  through, whatever became of the urgent mail. Being delivered only because it's 17:00 doesn't
  count.
- **The thread's time of death is when its last mug mail was delivered.** None was sent later. That
  time is worked out only for a thread that's dead.
- **The same pauses give the same office.** Two days on one floor plan are identical on every tick,
  for as long as their pauses are the same. A replay has the offices that its day's pauses give from
  9:00, and play and practice move on by the very same step. That a takeover starts from the chosen
  tick is only tested.
- **A replay's moments are in order of time,** with late mail first in a tie. Which are listed, and
  what they say, is only tested.
- **A tick of the office always ends, and never panics.** That isn't proved of any other code, and
  the other claims are about calls that return.

**Each of the five days can be won with three stars,** and its example does that. The compiler shows
it by playing the pauses in solutions.stet, so a day that's retuned may need new ones. It also
checks that no hold, or gap between holds, is under 0.3 s, though finding the holds is only tested.

The rest are about the button, the advice and the saved stars. The first and the last rely on Stet's
experimental model of a page's state.

- **The button alone decides which ticks are paused.** A tick of play is paused exactly when the
  button is down and hasn't come up since the tick before. It's down while any key or pointer grips
  it. It's only tested that the player's keys and clicks grip that button, and let it go, when they
  should.
- **Letting go sets off nobody whose pile is blue.** It sets off everyone whose pile is red, unless
  it's about to be 17:00. When the advice is "It's safe to let go", it sets off nobody at all. These
  are about the tick after letting go, so mail that lands later may still set someone off.
- **The advice calls the office quiet only when no mug mail is on its way.** That nobody is typing
  then is only tested.
- **The report says "They're still replying" whenever someone is writing at 17:00.** Otherwise it
  says so only if a reply was sent in the last second.
- **Recording a day's stars keeps the best,** and never lowers any day's. Only `keep_best` and
  `toggle_mute` in saved.stet write to storage. That those two lines do nothing else, and that the
  page passes the stars that were earned, is only tested. Records that can't be read count as none.
- **No stars are saved in a replay or in practice,** and no sound is started except during play.
  That a day stays practice from its takeover until it's left is only tested.

## What's checked as it runs

A floor plan has to seat Maud and everyone that its urgent mail names, plan nothing before 9:00, and
start nobody with full dots. That's checked when a plan is made, which for the five days is when the
page is built.

## What's only tested

- That the game agrees with a separate, plain model of its rules, in model.tests, on the five days
  and on made-up offices.
- That each day rages on if it's left alone, that a scripted player with human margins can earn
  all three stars, and that a storm in full swing can still be broken. No person has playtested it.
- That no single hold which begins before Maud's message lands wins, for each tick on which it could
  end. That the urgent mail at 9:00 changes nothing for a player who lets her message land.
- The numbers on the piles, the count of late mail, which goal each star is shown beside, when each
  piece of advice is given, and the tree's counts and layout, in which no two lines cross.
- The page itself: the clock's speed, the button under keys, a mouse and a finger, that a right
  click doesn't hold it, each day played to three stars, the figures and drawings, the saved stars
  in one tab and in two, and the fit on small screens. The tests check when sounds are due, but not
  how they sound.
- That a key or a finger which was already down pauses nothing, however a day or a count-in begins.
- That the moments agree with the finished day's records, and that a day which is taken over three
  times equals one played from 9:00, both for generated pauses.
- The replay's controls and the count-in, by keys, a mouse and a finger, and the practice report.
- The "Hide Auto-reply" box, by keys, a mouse and a finger: its count, how long it stays ticked, that
  the rows close up, and that it changes no figure, star or replay.
- Everything under "What the screen shows", with one machine's fonts, except that ripples and fades
  stop with the clock.
- That held mail never covers anyone's dots, that urgent mail which can still be on time is always
  listed and readable, and that each tree can be read by keyboard, and its outline on a phone.

The slider's speed was only measured by hand. A replay keeps the office of every tick, so on Friday
left alone it takes about 0.1 s to open, and a move of the slider then costs about a frame of play.

## The code

It's all in site/src, where a file's tests and styles are beside it.

| | |
|-|-|
| The rules | clock, message, post, people, worker, plan, office, tick_rules, pauses, urgent, score, button, records |
| The five days and their words | week, floor_plans, solutions, script |
| What's worked out for showing | geometry, traffic, family, hiding, name_tags, coach, outcome, cues, looks |
| What's worked out for replays | replay, moments |
| The page's state | game, playback, frames, saved, sound |
| The views of play | app, header, briefing, goals, stage, floor, desk, face, envelopes, shouts, timeline, feed, hold_button |
| The views afterward | report, thread, tree_picture, outline, deliveries, replay_screen, moment_list |

The page uses Stet's look, icons, tabs, tooltips, shortcuts, zoomable, tree_view and data_table.
These parts that might have fitted are left out:

- **dialog.** The briefing sits beside a live preview of the storm, which a modal dialog would cover.
- **shortcuts, for the space bar.** It reports a press, and the pause needs the release too. A
  replay's Space, Left and Right are read beside it, and its slider is the browser's own, since
  **range_slider** is for two thumbs.
- **tree_view, for the family tree's picture.** It draws nested rows, and the picture needs an axis
  of time. It does draw each tree's outline, which is the way to read a thread by keyboard.
