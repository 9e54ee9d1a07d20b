# Reviews

## 2027-01-09, of a407f78

Two small bugs, both in the page. I found none in delivery, replies, stars, replays or hiding.

### What I tried

- **The rules:** 2,000 days of generated pauses. Each replay ended as its day did and listed as many
  late messages, and urgent mail that could still be on time was always among the two listed.
- **The trees:** Friday's 416 messages, ticking and unticking the box in the outline and while
  zoomed, picking faces while zoomed, and turning a phone.
- **Doing things twice:** double clicks on "Watch the replay", starting over with a key down, a
  replay that ends while "Take over from here" has the focus, and 150 random steps from a report.
- **Saved stars:** full storage, which gets a notice, and unreadable records followed by a win,
  which keeps the old text.
- **Screens:** Friday's replay and count-in at 501 sizes from the smallest up. All fit, and the
  timeline's hours were always 8 pixels apart. I tried only Chromium, with a simulated clock.

### Bugs, worst first

**1. Starting over doesn't let go of a space bar that's still down.**

- **Input:** start Monday, and hold the space bar. With it still down, and repeating as a held key
  does, click "Start the day over". In a page test that's `key_down("space")`, the click, and then
  `key_repeat("space")` every 33 ms.
- **Right:** the new day runs unpaused. README.md says "Starting over lets go of the button, even if
  a key or a finger is still down."
- **Seen:** it lets go only until the key's next repeat, and then the new day is paused from 9:00.
  At 9:33 it reads "Mail is paused", with 3.3 s of pauses and 1 late, so that day is already lost.
  The same steps in practice rightly give 0.0 s.

**2. The zoom buttons can cover a face in a tree as it's first shown.**

- **Input:** in a window of 900 by 700, play Thursday, holding from 9:22 to 9:50, 10:02 to 10:30,
  11:35 to 11:43, 11:55 to 12:23, 13:57 to 14:04, and 14:16 to 14:44. Click the middle of Zara's
  face, in the tree's last row.
- **Right:** her face shows, and her message is chosen. SPEC.md has the player see the full tree,
  and the page says "Pick a face to read it."
- **Seen:** only her hair shows above "Zoom in", and the click lands on that button. She's clear of
  it at 932 wide. At 320 by 568, the buttons likewise cover two faces in Tuesday's "Without you",
  and one in Wednesday's. The outline still has them all, and zooming in uncovered Zara.

### For the owner to decide

- **Should Auto-reply's answered messages be hidden too?** The ticket says that the box takes
  Auto-reply's messages out, and README.md keeps those that someone answered. That isn't only in
  storms: Friday's three-star example reads "3 hidden", and still shows Auto-reply at 13:08.
- **Should a thread that died be reported as "not ended"?** On Monday, hold from 9:30 to 10:00, and
  from 11:29 to 17:00. The thread dies at 11:28, and only urgent mail is held after that. The day is
  rightly lost, but its first goal reads "not ended", and the report gives no time of death.
- **Should mail in the air stay clear of dots during a count-in?** It stands still wherever it was.
  In the ticket's case 6, an envelope lies over one of Otto's dots for all three seconds, and in a
  storm they cover several names and dots. The ticket asked only that the digit be moved.
