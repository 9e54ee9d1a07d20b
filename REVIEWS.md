# Reviews

## 2027-01-09, of a407f78

Two small bugs, both in the page. I found none in delivery, replies, stars, replays or hiding.

### What I tried

- **The rules:** 2,000 days of generated pauses. Each replay ended as its day did and listed as many
  late messages, and urgent mail that could still be on time was always among the two listed.
- **The trees:** Friday's 416 messages, ticking and unticking the box in the outline and while
  zoomed, picking faces while zoomed, and turning a phone.
- **Doing things twice:** double clicks on "Watch the replay", starting over with a key down, a
  replay that ends while "Take over from here" has the focus, and 150 random steps from a report.
- **Saved stars:** full storage, which gets a notice, and unreadable records followed by a win,
  which keeps the old text.
- **Screens:** Friday's replay and count-in at 501 sizes from the smallest up. All fit, and the
  timeline's hours were always 8 pixels apart. I tried only Chromium, with a simulated clock.

### Bugs, worst first

**1. Starting over doesn't let go of a space bar that's still down.**

- **Input:** start Monday, and hold the space bar. With it still down, and repeating as a held key
  does, click "Start the day over". In a page test that's `key_down("space")`, the click, and then
  `key_repeat("space")` every 33 ms.
- **Right:** the new day runs unpaused. README.md says "Starting over lets go of the button, even if
  a key or a finger is still down."
- **Seen:** it lets go only until the key's next repeat, and then the new day is paused from 9:00.
  At 9:33 it reads "Mail is paused", with 3.3 s of pauses and 1 late, so that day is already lost.
  The same steps in practice rightly give 0.0 s.

**2. The zoom buttons can cover a face in a tree as it's first shown.**

- **Input:** in a window of 900 by 700, play Thursday, holding from 9:22 to 9:50, 10:02 to 10:30,
  11:35 to 11:43, 11:55 to 12:23, 13:57 to 14:04, and 14:16 to 14:44. Click the middle of Zara's
  face, in the tree's last row.
- **Right:** her face shows, and her message is chosen. SPEC.md has the player see the full tree,
  and the page says "Pick a face to read it."
- **Seen:** only her hair shows above "Zoom in", and the click lands on that button. She's clear of
  it at 932 wide. At 320 by 568, the buttons likewise cover two faces in Tuesday's "Without you",
  and one in Wednesday's. The outline still has them all, and zooming in uncovered Zara.

### For the owner to decide

- **Should Auto-reply's answered messages be hidden too?** The ticket says that the box takes
  Auto-reply's messages out, and README.md keeps those that someone answered. That isn't only in
  storms: Friday's three-star example reads "3 hidden", and still shows Auto-reply at 13:08.
- **Should a thread that died be reported as "not ended"?** On Monday, hold from 9:30 to 10:00, and
  from 11:29 to 17:00. The thread dies at 11:28, and only urgent mail is held after that. The day is
  rightly lost, but its first goal reads "not ended", and the report gives no time of death.
- **Should mail in the air stay clear of dots during a count-in?** It stands still wherever it was.
  In the ticket's case 6, an envelope lies over one of Otto's dots for all three seconds, and in a
  storm they cover several names and dots. The ticket asked only that the digit be moved.

## 2027-01-09, of 87d858c

Two more small bugs, both in the family tree's picture. The program hasn't changed since the review
above, so its bugs and questions are still open.

### What I tried

This time I drove the built site in Chromium from outside, and not through page tests.

- **The page against a separate model of README.md's rules:** 63 days, with the frames stepped by
  hand. They include a thread that dies as the office closes, urgent mail that's just on time or a
  tick late, and days at the edge of a star's limit. The goals, saved stars, urgent table and moments
  all agreed, and so did a sample of each day's ancestries, dots and piles.
- **The button, on the real clock:** two fingers, a second finger that swipes, a canceled touch,
  turning a phone during a hold, both mouse buttons, letting go outside the window, and Tab with
  Enter down. None left it stuck. Friday's storm takes 48 s, even on a processor four times slower.
- **Play at 16 screen sizes,** through Wednesday and Friday. The floor, the button and the urgent
  mail always fit, and the button never moved.
- **Other things:** dark mode, reduced motion, storage that's refused altogether, typing M in the
  outline, scrolling over a tree by finger, and double clicks and taps on "Back to the report".

### Bugs, worst first

**1. A family tree replaces the page's title with a worker's name.**

- **Input:** play Monday without pausing, and look at the browser's tab when the report comes. Any
  day will do.
- **Right:** it still says "Please Stop Replying All". That's the page's name in the tabs, the
  history and a bookmark, and for a screen reader.
- **Seen:** the title is "Dev". After the ticket's case 1 it's "Auto-reply", and ticking the box
  makes it "Tom", in the browser's history too. It's right again only while no tree's picture shows.
  The faces themselves have no titles, so in a tree that's too tall for names, there's no name to
  see by pointing at one.

**2. On a phone, the names in a small tree can run into each other.**

- **Input:** at 390 by 844, play Monday, holding from 10:00 to 17:00, and look at the tree.
- **Right:** each name that's shown can be read, as it can at 1280 wide.
- **Seen:** Priya and Kofi read "PriyKofi", and Inés, Gary and Inés read "InéGaryInés". Zooming in
  doesn't part them. On Thursday, holding from 9:01 to 10:40 and from 11:10 to 17:00, Dev's name
  covers the end of Auto-reply's. The five three-star examples are clear.

### For the owner to decide

- **Should the smallest phone open at the top of the page?** At 320 by 568, a first visit opens
  scrolled down 448 pixels, to "Start Monday". The game's title, the days and the preview's whole
  floor are above the screen. At 360 by 640 and the larger phones that I tried, the preview shows.
