# Reviews

## 2027-01-09, of a48c603

I drove the built page in Chromium by mouse, keys and touch, in windows from 320 to 1920 pixels wide.

- 700 turns, flips and nudges with partners, on 50 random boards, all matched a separate model. So did
  the number of Checks and of threads. Untangle on those boards added no problem, moved no pinned part,
  and with Flips off changed no side.
- Nothing was wrong with drags with partners, shaky clicks, zooming, leaving a half-typed position,
  shortcuts under a dialog, odd lists, the CSV, or saving a file and opening it twice or cut short.
- Suggestions took 6 s to appear for 100 parts. For 257, nearly all linked, they took 24 s, in which the
  page froze for up to 3 s at a time.

### Bugs

**1. A replaced board is lost after 200 steps, though the page promises to bring it back.**
- Input: rename the board "My work". Choose New, the example, and Replace. Select R1, and nudge it 200
  times, to and fro. Each repeat of a held arrow counts. Then press Undo until it's disabled.
- Right: "My work" comes back. The question before Replace says "Undo brings that back, until you leave
  the page", and neither it nor README.md gives a limit.
- Seen: Undo stops at the Weather badge, and the browser has no other copy of "My work". There's no
  warning. After 199 nudges it does come back. It's also lost if a second tab makes any edit after the
  Replace, such as Keep this one, which disables Undo in the first.

**2. A notice still covers the list's Apply and Cancel, and swallows the click.**
- Input: in a window of 390 by 800, select R1, type `12.345` or `2,5` for X, and open Edit as list. Add
  the line `close | R1 R2 | 50`, and click the middle of Apply.
- Right: the list is applied. The ticket says "Keep notices off a form's buttons", and README.md says
  that while a form is open they show at the top.
- Seen: "X: This isn't valid." lies over the middle of both buttons, and is still there a minute later.
  The click only dismisses it, and nothing is applied. When the browser's storage is full, "Your changes
  couldn't be saved on this device." covers them too. At 1280 by 800 the buttons are clear, but the first
  notice covers the X and Y fields that it's about.

**3. On a long, narrow board, new parts all land on one spot, though the board is empty.**
- Input: choose New and Empty board, make it 500 by 10 mm, and use Add part three times as it's filled
  in (6 by 6 mm). Or on such a board, apply `part | D1 D2 D3 D4 D5 | LED | 5 | 5 | two edges | 4`.
- Right: each lands on a free spot, as those LEDs do on a board of 300 by 10 mm. The size is allowed, and
  there's room for dozens.
- Seen: all are at (250, 5), on top of one another. Thirty LEDs give 435 overlaps in Checks, which
  Untangle does then mend. It's the same with 7 mm parts on 400 by 10 mm, and 11 mm parts on 300 by 12 mm.

### For the owner to decide

These look deliberate, and README.md gives all but the last. I tried each, and each could hurt.

- **Links stop at a pinned part.** With U1 pinned, dragging Y1 leaves C2 behind. The ticket's "directly
  or through other parts" makes no such exception.
- **A typed list can go for good, without a question.** A second Escape drops it, and so does merely
  pinning a part in another tab.
- **Untangle can say "Untangled" with a pair far apart on a nearly empty board.** Four 4 mm parts are
  chained with limits of 1 mm, two at each end of a 100 mm board. It ends with the middle pair 75 mm too
  far apart, which Checks does report.
- **The CSV changes a name that starts like a formula.** A part called `+5V` is exported as `'+5V`,
  which a program that matches designators won't find.
- **Untangle saves nothing until it ends or is stopped.** A reload 3 s into the example's took the effort
  from 399.9 back to 919.2, without a warning.

## 2027-01-09, of 9ba8c87, a second look

I drove the built page in Chromium where the review above didn't go: the part, group and pair forms, the
board's settings, Compare, and an emulated phone. The code hasn't changed, so its three bugs still stand.

- On 36 random boards with pinned parts and tight pairs, each card saved the effort and fixed the problems
  that it said. Untangle always ended, in 54 s at worst. On a pasted circuit of 64 parts it took 32 s.
- Nothing was wrong with odd numbers in fields, double clicks, keys in menus and tabs, a click or a drag
  while a field is half typed, a dropped file, Untangle in two tabs at once, an export table of 260 rows,
  or carrying on when storage is full, blocked or unreadable.

### Bugs

**1. Renaming one pin moves connections to other pads, without a warning.**
- Input: on an empty board, apply this list. Then edit U1, change Pins to `LED IO IO IO`, and save.

      part | U1 | chip | 8 | 8 | two edges | IO IO IO IO
      part | R1 | resistor | 4 | 2 | two edges | 2
      group | A | U1.IO#1 R1.1
      group | B | U1.IO#2 R1.2

- Right: pad 1 stays in A and pad 2 in B, since only a name changed. README.md says that a pin keeps its
  group "by its place if it's renamed and their number stays the same", and that the form warns of any
  connection that would go.
- Seen: pad 1 is unconnected, pad 2 is in A, and pad 3, which was unconnected, is in B. The form says
  nothing, and the threads and suggestions are then for a circuit that she never gave.
- It also happens when a pin is given a later pin's name. With `NC VCC OUT GND` and GND connected,
  renaming NC to GND silently moves the connection from pad 4 to pad 1.
- With `GND VCC OUT GND` in groups AGND and DGND, renaming the first to AGND warns only that a pin leaves
  DGND. In fact pad 1 is disconnected and pad 4 joins AGND. A test in part_entry.tests expects that shift,
  by README.md's "the second GND taking the second GND's", but here no pin was reordered.

**2. On a phone, the page is wider than the screen, and the forms' buttons are off the bottom.**
- Input: open the page in Chromium's mobile emulation with touch, at 360 by 800, and tap Edit as list.
  A window that's merely narrow, with a mouse, doesn't show it. I had no real phone.
- Right: the form fits, with Apply and Cancel in view. The page has a layout for such screens, and the
  ticket's case 8 asks for those buttons to work at once at 390 by 800.
- Seen: the page is 451 pixels wide on every screen from 360 to 430, with Export partly or almost wholly
  off its right. The form is cut off at the right, and Apply and Cancel are wholly below the screen.
  Swiping on the form doesn't bring them up, though swiping on the strip beside it does. Add part's Save
  and Export's Download CSV are out of view too. At 390 by 800, only the top third of Apply shows.
- At 320, the first digit of the wiring effort is off the left edge, so 919.2 reads as 19.2.

### For the owner to decide

Both look deliberate, but README.md gives neither.

- **Resizing the board moves screws whose positions were typed, without a word.** On the example, add a
  screw and type 35 for its X. A width of 100 moves it to 75. A width of 20, and then 60 again, leaves it
  at 0, on the board's edge. That suits corner screws, but not one that has to match a case.
- **Adding a part can make the worst arrangement "Best".** A new part goes into every kept arrangement at
  the spot that's free now. On the example, take the first suggestion and keep that, then Untangle and
  keep that. Go back to Try 1, and add three parts. The third lands on R3 and D1 in Try 2, so Try 1
  (effort 879.4) is marked Best over Try 2 (305.6).
