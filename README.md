# Please Stop Replying All

This is a short game about timing. Maud has emailed the whole company about her missing mug, and
everyone is replying to all. You run the mail server, and you have one button. Pause the mail at the
right moments, so that the angry replies land in bundles and die out while the real work still gets
through. Afterward you can read the thread's family tree, watch the day again, and take over from
any moment to practise. There are five days, and each takes at most 48 seconds.

## Run it, and win Monday

The game is a web page made of HTML and SVG, and written in Stet. Stet's pages are experimental, and
this one has been tried only in Chromium. You need Stet, and Node 22.15 or later.

    stet run --watch

1. Open http://127.0.0.1:8080, and press "Start Monday".
2. Watch the clock above the office. At 9:30, three seconds in, hold down the space bar. The first
   replies pile up above the desks.
3. Let go at 10:00. Each pile lands as one interruption, which sets nobody off.
4. Touch nothing more. The report says "The thread died at 11:28, after 6 replies.", and you have
   earned three stars.

## What's proved

`stet prove` proves the following for any floor plan and any pattern of pauses. It covers what the
game works out, and not what the page then draws. [The rules](#the-rules) have the details.

- **Mail** is never lost, reordered or delivered twice. Each message goes to just the right desks at
  just the right time, and each urgent message is sent as planned.
- **People** react only to mail that has reached them, and they do react. Their dots fill and fade
  as the rules say, and full dots lead to exactly one reply, unless 17:00 comes first.
- **The thread is one tree,** with each message once and one parent for each reply. Hiding
  Auto-reply keeps it so, and hides just Auto-reply's unanswered replies. The message that's then
  chosen is one that shows.
- **The thread dies, the day ends and stars are earned** exactly when the rules say, and the time of
  death is right. "They're still replying" is the verdict whenever someone is writing, and otherwise
  only if a reply was sent in the last second.
- **The same pauses give the same office** on every tick, since play, practice and replays all move
  on by the same step. A replay's moments are in order.
- **The piles and the advice can be trusted.** On the tick after letting go, a blue pile sets nobody
  off, and a red one does unless it's about to be 17:00. "It's safe to let go" means that nobody is
  set off on that tick, and the office is called quiet only when no mug mail is on its way.
- **The button alone decides which ticks of play are paused.**
- **Recording a day's stars never lowers any day's,** and only two lines write to storage. No stars
  are saved in a replay or in practice, and no sound is started except during play.
- **No name in a tree is placed over another name or someone else's face,** and a name that's clear
  below its face stays there.
- **A tick of the office always ends, and never panics.** The other claims are about calls that
  return.

The claims about the button, storage and sound rely on Stet's experimental model of a page.

Two more things are checked as the page is built. The example that "Show me how" plays for each day
earns three stars, with no hold or gap under 0.3 s. Each floor plan seats Maud and everyone that its
urgent mail names, plans nothing before 9:00, and starts nobody with full dots.

## What's only tested

`stet test` checks the rest on examples and generated days, some of them in Chromium.

- **All that the page shows** is only tested, with one machine's fonts. That includes its words,
  figures, colors and trees, and its fit on small screens.
- **So is all that the player does** with keys, a mouse or a finger: holding the button and letting
  it go, the replay's controls, the count-in and the box that hides Auto-reply.
- **The page passes the right things to the proved rules.** Its clock runs at the right speed, a
  takeover starts from the chosen tick, a day stays practice until it's left, and just the stars
  that were earned are saved, even from two tabs at once.
- **The smaller sums come out right.** These are the piles' sizes, the count of late mail, the goal
  that each star stands beside, the list of moments, the holds that are found in a day, and when
  each sound and piece of advice is due, such as that nobody is typing in a quiet office.
- **A tree is laid out well.** Its counts are right, no two lines cross, overlapping boxes are told
  from clear ones, each name and face is drawn within its box, and a crowded name moves if it can.
- **The game agrees with a separate, plain model** of its rules, on the five days and made-up ones.
- **The days are fair.** Each rages on if it's left alone, a scripted player with human margins
  earns every star, a storm in full swing can be broken, and merely holding Maud's message never
  wins.

No person has playtested the game, and no test hears the sounds or sees ripples and fades stop with
the clock. The replay's speed was measured by hand: Friday's storm opens in about 0.1 s, and a move
of the slider costs about a frame of play.

## The rules

### These must always hold

- Pausing never loses or reorders a message, and someone on several lists gets only one copy.
- Workers react only to mail that has reached them.
- Every reply in a tree has exactly one parent, which is the message that it answers.
- Nothing is random, so the same pauses always give the same day. A replay shows each tick as it
  was, however you got there, and a day that's taken over goes as one played from 9:00 would.
- Watching and practising never change your saved stars.
- No message that a person wrote is ever hidden. Hiding Auto-reply changes only what the tree shows,
  and never a figure, a star or a replay.

### The controls

- Hold the button or the space bar to pause the mail. A right click doesn't hold it. R starts the
  day over, and M mutes the game.
- The game runs in ticks, 20 to the second. A tick is paused if any key or pointer is holding the
  button, and it hasn't come up since the tick before.
- A key or a finger that was already down when a day or a count-in began has to be pressed afresh,
  as it does after leaving the window. Clicking the button that starts over hands the focus to the
  pause button, so that Enter holds that one.

### The office

- The rugs are mailing lists. Maud's first message goes to everyone else, and a reply goes to
  everyone else who shares a rug with its author.
- A message takes a second to cross the office, and then arrives on the first tick that isn't
  paused. Held mug mail piles up above its desk. A pile is red if letting go would set that person
  off, and otherwise blue.
- The dots under a desk are that person's tolerance. Each delivery of mug mail fills one, however
  many messages are in it, and one fades after four quiet seconds.
- When the dots are full, the person writes one reply, to the last mug mail in the bundle that
  filled them. They ignore what arrives while they type, and their dots empty as they send it.
- Someone who is away still gets mail, but doesn't type or calm down until they're back.
- Urgent mail is sent at its planned time to one reader, and annoys nobody. A pause holds it like
  any other. The newest two that are waiting are listed by the button, and those always include any
  that can still be on time.
- No single hold that begins before Maud's message lands wins any day, since waiting for the dots to
  fade makes urgent mail late. For that, Monday and Tuesday send an urgent message with hers at
  9:00, which is due at 9:30.

### Winning

- **The thread dies** when its last mug mail is let through, with nobody left writing. The report
  gives that time, whatever became of the urgent mail, and gives none if the thread didn't die.
- **The day ends** once the thread has died and the urgent mail that was sent has arrived, or else
  at 17:00. Until then, pauses count and urgent mail can be late. Urgent mail that was planned for
  that moment or later is never sent.
- Any mail that's left at 17:00 is delivered then, even if it's in the air or the button is held.
  Nobody reads it, and it doesn't count as let through. If it's all urgent and the thread has died,
  the day is stamped and reported like one with mail late.
- **You win** if the day ends with the thread dead and no urgent mail left or late. That earns a
  star, and keeping to the day's limits on replies and on pauses each earn another.
- The browser remembers each day's best stars. If any day's can't be read, all count as none, and
  the old text is kept as "records.unread".

### Replays and practice

- **Every report offers "Watch the replay".** It opens stopped at 9:00, is silent, and isn't kept
  between visits. A tick shows as paused if the mail was held on the way to it, unless the day is
  over. At the day's end, you can neither play nor take over.
- Space plays and stops, whatever has the focus, so Enter presses the other buttons. The slider
  reaches every tick, and Left and Right, or the arrows beside Play, step one office minute. Moving
  stops the playing.
- **The moments** are in order of time, with late mail first in a tie. A late message is listed at
  its due time, and leads to one second before that. A letting go leads to the end of its hold, and
  gives the mug messages that the next tick delivered, and whose dots they filled. If that tick is
  17:00, it counts all that was left. A hold that lasts until 17:00 isn't listed.
- **"Take over from here"** keeps the day up to that tick, and drops the rest. After a count-in of
  three seconds comes the next tick, which is paused if the button is down just then.
- **The day is then practice,** and R returns to the latest takeover. Its report says how many stars
  it would have earned, and neither tells where the mug was nor leads on to the next day. It can be
  replayed and taken over in turn. Playing the day again, or picking a day, leaves practice.
- **"Show me how"** is in each report with fewer than three stars. It replays the day's example,
  which can be taken over too.

### The family tree

- A tree can be read by keyboard, as an outline, which is readable on a phone too.
- A tree of up to eight rows has a name below each face, at the same width in every font. One that
  would overlap another name or someone else's face goes above, or is left out if that's taken too.
- Its hours show whole and at least 10 pixels high when it's first shown, so a narrow tree may label
  fewer. Its zoom buttons are in a row below it, so they cover no face or name.
- **On days with Auto-reply, each tree has a box, "Hide Auto-reply".** It starts unticked, and stays
  as it's left until the page is reloaded. It takes Auto-reply's messages out of the picture and the
  outline, and says how many. Any that someone answered stay, and the words by the box say so.
- The rows that are left keep their order and close up, and the picture's spoken label counts just
  their messages. The reader, a face's mood and ring, and a line's thickness count the whole thread.
- If the chosen message is hidden, the one that it answered is chosen instead, also as a tree opens.
  Unticking brings everything back, and doesn't move the choice.

### The screen

- The page's title is always "Please Stop Replying All". The header says "Practice", "Replay" or
  "Example" when it's one of those, in place of the title if there isn't room.
- A briefing opens with its Start button in view, even if it has to scroll for that. Its preview
  says how many replies the whole day has if nobody steps in. With reduced motion the preview is a
  still picture, which leaves out mail in the air that could hide a name or a dot.
- The smallest screens are 320 by 568 and 667 by 320. In play and practice, the whole floor, the
  whole button and the listed urgent mail show at once. The header shrinks for that and the timeline
  gives way, as does the feed of replies on a short screen that's held sideways.
- A replay shows the whole floor, the slider, Play and "Take over from here" at once, and the rest
  may scroll. Choosing a moment scrolls back up to the floor.
- In a stopped replay or a count-in, nothing on the floor moves, ripples or fades, even mail in the
  air that's over a name or a dot. The count-in's digit stands beside the button, clear of the
  floor.
- Held mail never covers anyone's dots, and a held urgent letter leaves names and piles clear too.
  No shout covers a rug's label.
- The timeline always has its key, which explains its colors and faces. Its hours are at least 8
  pixels apart, so a narrow one labels every other hour.
- Where a report says to hold until the red bundles turn blue, on a day with Auto-reply, it adds
  that Auto-reply's never does.

## The code

It's all in site/src, where a file's tests and styles are beside it. `stet release` writes the
finished site to site/dist.

| Part | Files |
|-|-|
| The rules | clock, message, post, people, worker, plan, office, tick_rules, pauses, button |
| How a day went | urgent, outcome, score, records |
| The five days and their words | week, floor_plans, solutions, script |
| What's worked out for showing | geometry, traffic, family, hiding, name_tags, coach, cues, looks |
| What's worked out for replays | replay, moments |
| The page's state | game, playback, frames, saved, sound |
| The views of play | app, header, briefing, goals, stage, floor, desk, face, envelopes, shouts, timeline, feed, hold_button |
| The views afterward | report, thread, tree_picture, outline, deliveries, replay_screen, moment_list |
| Tests that span several files | model, preview, practice, still_down, hiding_box, screens, title |
| What the tests share | helpers for the page, and players for the rules |

The spec functions, the claims' own numbers and model.tests repeat the code on purpose, so that one
slip can't change both. Keep them apart from it. A day that's retuned may need a new example in
solutions.stet.

The page uses Stet's look, icons, tabs, tooltips, shortcuts, zoomable, tree_view and data_table.
These parts might have fitted too, and are left out:

- **dialog** would cover the live preview that a briefing sits beside.
- **shortcuts** reports only a press, and the pause needs the release too. So the page reads the
  space bar itself, and a replay's Left and Right with it.
- **range_slider** is for two thumbs, so the replay's slider is the browser's own.
- **tree_view** draws each tree's outline but not its picture, which needs an axis of time.
