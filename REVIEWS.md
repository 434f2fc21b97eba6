# Reviews

## 2027-01-09, of a48c603

I drove the built page in Chromium by mouse, keys and touch, in windows from 320 to 1920 pixels wide.

- 700 turns, flips and nudges with partners, on 50 random boards, all matched a separate model. So did
  the number of Checks and of threads. Untangle on those boards added no problem, moved no pinned part,
  and with Flips off changed no side.
- Nothing was wrong with drags with partners, shaky clicks, zooming, leaving a half-typed position,
  shortcuts under a dialog, odd lists, the CSV, or saving a file and opening it twice or cut short.
- Suggestions took 6 s to appear for 100 parts. For 257, nearly all linked, they took 24 s, in which the
  page froze for up to 3 s at a time.

### Bugs

**1. A replaced board is lost after 200 steps, though the page promises to bring it back.**
- Input: rename the board "My work". Choose New, the example, and Replace. Select R1, and nudge it 200
  times, to and fro. Each repeat of a held arrow counts. Then press Undo until it's disabled.
- Right: "My work" comes back. The question before Replace says "Undo brings that back, until you leave
  the page", and neither it nor README.md gives a limit.
- Seen: Undo stops at the Weather badge, and the browser has no other copy of "My work". There's no
  warning. After 199 nudges it does come back. It's also lost if a second tab makes any edit after the
  Replace, such as Keep this one, which disables Undo in the first.

**2. A notice still covers the list's Apply and Cancel, and swallows the click.**
- Input: in a window of 390 by 800, select R1, type `12.345` or `2,5` for X, and open Edit as list. Add
  the line `close | R1 R2 | 50`, and click the middle of Apply.
- Right: the list is applied. The ticket says "Keep notices off a form's buttons", and README.md says
  that while a form is open they show at the top.
- Seen: "X: This isn't valid." lies over the middle of both buttons, and is still there a minute later.
  The click only dismisses it, and nothing is applied. When the browser's storage is full, "Your changes
  couldn't be saved on this device." covers them too. At 1280 by 800 the buttons are clear, but the first
  notice covers the X and Y fields that it's about.

**3. On a long, narrow board, new parts all land on one spot, though the board is empty.**
- Input: choose New and Empty board, make it 500 by 10 mm, and use Add part three times as it's filled
  in (6 by 6 mm). Or on such a board, apply `part | D1 D2 D3 D4 D5 | LED | 5 | 5 | two edges | 4`.
- Right: each lands on a free spot, as those LEDs do on a board of 300 by 10 mm. The size is allowed, and
  there's room for dozens.
- Seen: all are at (250, 5), on top of one another. Thirty LEDs give 435 overlaps in Checks, which
  Untangle does then mend. It's the same with 7 mm parts on 400 by 10 mm, and 11 mm parts on 300 by 12 mm.

### For the owner to decide

These look deliberate, and README.md gives all but the last. I tried each, and each could hurt.

- **Links stop at a pinned part.** With U1 pinned, dragging Y1 leaves C2 behind. The ticket's "directly
  or through other parts" makes no such exception.
- **A typed list can go for good, without a question.** A second Escape drops it, and so does merely
  pinning a part in another tab.
- **Untangle can say "Untangled" with a pair far apart on a nearly empty board.** Four 4 mm parts are
  chained with limits of 1 mm, two at each end of a 100 mm board. It ends with the middle pair 75 mm too
  far apart, which Checks does report.
- **The CSV changes a name that starts like a formula.** A part called `+5V` is exported as `'+5V`,
  which a program that matches designators won't find.
- **Untangle saves nothing until it ends or is stopped.** A reload 3 s into the example's took the effort
  from 399.9 back to 919.2, without a warning.
