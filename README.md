# Please Stop Replying All

Maud has emailed the whole company about her missing mug. You run the mail server, and you have one
button. Pause the mail at the right moments, so that the angry replies land in bundles and die out
while the real work still gets through. Afterward you can read the thread's whole family tree.

It's a web page made of HTML and SVG, written in Stet. Stet's pages are experimental, and this one
has been tried only in Chromium.

    stet run --watch    # serves it at http://127.0.0.1:8080, and needs Node 22.15 or later
    stet test           # runs the tests, some of them in Chromium
    stet prove          # proves the claims
    stet release        # writes the site to site/dist

## How to play

Hold the button or the space bar to pause delivery, and let go to deliver. R starts the day over,
and M mutes it. There are five days, and each takes at most 48 seconds.

- The rugs are mailing lists. Maud's message goes to everyone, and a reply goes to everyone on all
  of its author's lists.
- The dots under a desk are that person's tolerance. Each delivery of mug mail fills one, however
  many messages are in it, and one fades after four quiet seconds.
- When the dots are full, the person writes one reply, to the last message that they got. They
  ignore what arrives while they type.
- Someone who is away still gets mail, but doesn't type or calm down until they're back.
- Urgent mail annoys nobody, and a pause holds it like any other.
- You win if the thread dies by 17:00 and no urgent mail was late. Few replies and little pausing
  each earn another star. The browser remembers your stars.

Nothing is random, so the same presses always give the same day.

## What's proved

These hold for any floor plan and any pattern of pauses. They're about the game's rules, in
post.stet, worker.stet, office.stet, score.stet and family.stet, and not about what's drawn.
That the code never panics isn't proved.

- **Pausing never loses or reorders a message.** Nothing arrives during a pause, and the first tick
  after one delivers all that was waiting. Each inbox is in the order of sending. When the day
  ends, everything that was sent is in the inbox of everyone it was for. (At 17:00 the server
  delivers what's left, even if the button is held.)
- **Someone on several lists gets only one copy.** No inbox ever has a message twice.
- **Workers react only to mail that has reached them.** A dot fills only on a tick when mug mail
  reaches that desk, and a worker has a reply to write exactly when their dots are full. Each reply answers
  a message that had been delivered to its author.
- **A bundle is answered only once,** and fills at most one dot.
- **Every reply in the final tree has exactly one parent,** which is an earlier message in the
  tree. The tree has each message of the thread once, and only Maud's first has no parent.
- **A day counts as won only if** nobody is still writing, and each urgent message that was sent
  arrived by its deadline.

## What's only tested

- Who a message is for: that the rugs make the right lists, and that a reply goes to those.
- That workers do reply, how long they take, and how their dots fade.
- That each day rages on if it's left alone, that a scripted player with human margins can earn
  all three stars, and that a storm in full swing can still be broken. No person has playtested it.
- The counts, the stars, the advice, and the tree's layout, in which no two lines cross.
- The page itself: the button under keys, a mouse and a finger, the figures and drawings, the saved
  stars, and the fit on small screens. The tests check when sounds are due, but not how they sound.

## The code

It's all in site/src, where a file's tests and styles are beside it.

| | |
|-|-|
| The rules | clock, message, post, people, worker, plan, office, score, button |
| The five days and their words | week, floor_plans, script |
| What's worked out for showing | geometry, traffic, history, family, coach, cues, looks |
| The page's state | game, saved, sound |
| The views of play | app, header, briefing, goals, stage, floor, desk, face, envelopes, shouts, timeline, feed, hold_button |
| The views afterward | report, thread, tree_picture, outline, deliveries |

The page uses Stet's look, icons, tabs, tooltips, shortcuts, zoomable, tree_view and data_table.
Three parts that might have fitted are left out:

- **dialog.** The briefing sits beside a live preview of the storm, which a modal dialog would cover.
- **shortcuts, for the space bar.** It reports a press, and the pause needs the release too.
- **tree_view, for the family tree's picture.** It draws nested rows, and the picture needs an axis
  of time. It does draw the Outline tab, which is the way to read the thread by keyboard.
