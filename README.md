# Part Placer

A page for arranging the parts of a small circuit board before any copper is drawn. Each group of
connected pins is joined by its shortest tree of straight threads, which redraw as you drag, and the
board glows where they crowd. It has no server, and saves your work in the browser.

It's written in Stet, whose pages are experimental. It has only been tried in Chromium, and on no real
phone.

    stet run --watch    # serves the page
    stet prove          # proves the claims
    stet test           # runs the tests

## Using it

1. **Describe the board** in the four lists: Parts, Connections, Pairs that must stay close, and the
   Board with its screws. It opens on a tangled example, and New gives an empty board. Or choose
   Edit as list, and type or paste the whole circuit.
2. **Arrange it.** Drag a part. R turns it, F flips it, P pins it, the arrows nudge it and X lets
   you type its position. With Bring partners on, its close partners come along. A part can be
   dropped where it doesn't fit, and Checks then says what's wrong.
3. **Take advice.** Rest on a suggestion to see it, and click to take it. Untangle takes one after
   another until it finds no more. Parts that close pairs tie together can be moved as one piece.
4. **Compare** arrangements by keeping them. The best has the fewest problems, and then the least
   *wiring effort*: the threads' length in mm, plus 5 for each crossing and 3 for each via.
5. **Export** every part's center, rotation and side as CSV. The whole design can be saved and
   opened as a file too.

## Bringing partners

The switch under the board, or B, makes a part that's moved by hand take its *partners* along. They're the
parts that close pairs link to it, directly or through other parts, on either side and however far away.
The board marks them while the part is selected, and a part that has none moves as usual. The switch is
off when the page opens, and is neither saved nor a step for Undo.

- A drag, a nudge or a typed position moves them all by the same amount. Only the dragged part snaps to
  the grid.
- A drag or a nudge stops where the first of them reaches the board's edge, and slides along it. One that
  began over an edge goes no further over, and isn't pulled back.
- A turn swings them all round the selected part's center, and turns each by that quarter.
- A turn or a typed position may leave parts overhanging. If it would leave a center off the board, even
  one that's off it already, nothing moves and the page names such a part. The edge itself is on the board.
- Each is one step for Undo, and Escape cancels a drag for all of them. Flip takes one part alone.
- A drag keeps the parts that it began with, so B in the middle of one counts from the next move.

**A pinned part still never moves,** so it's nobody's partner, and has none of its own. The links stop
at it, as a cluster's do, since bringing a part from beyond it would only pull that away from the pinned
one. With the example's U1 pinned, Y1 moves without C2.

## The circuit as a list

    part | U1 | chip | 6 | 6 | two edges | VCC GND OUT GND | Timer
    part | R1 R2 | resistor | 4 | 2 | two edges | 2
    group | OUT | U1.OUT R1.2 R2.1
    close | U1 R1 | 20

- A bar or a tab separates fields, and spaces or commas separate the names in one. Blank lines, spaces
  round fields and empty fields at either end are ignored. Lines may come in any order.
- A **part** line has one or more names, a kind as the form calls it, a width, a height, a layout (one
  edge, two edges or four edges), pins as the form takes them, and an optional description.
- A **group** line has a name and one or more pins. Lines with the same name add up, and a pin that no
  line mentions is unconnected. `U1.GND` is all of U1's pins called GND, and `U1.GND#2` the second.
- A **close** line has two parts and their largest gap. Lengths are in mm, with a decimal point.
- Only the names of pins mind their case. A part takes the list's spelling. So does a group, from its
  first line, unless another line spells it as it is now.
- Text that would be misread goes in double quotes, with any quote inside it doubled. Each name has its
  own quotes, as in `"LED 1".K`. `U2."A#2"` is the pin called A#2, even if U2 has a second A.

**Apply** makes the circuit what the list says, in its order, as one step for Undo. A part whose name was
there already keeps its position, turn, side, pinning and places in the kept arrangements. Parts that
aren't listed are removed, and then new ones are placed in order, as Add part places them. The board,
its screws and the arrangements' names stay.

Beforehand, the page names the parts and groups that would be removed, changed or added, and counts the
pairs. A change to what a pin connects to counts as its group's, and not its part's.

**Mistakes** are shown together, by line, and nothing can be applied while there's one. They are a line
that can't be read, a new or changed value that the forms would refuse (though a group may have one
pin), an unknown part or pin, a part or pair given twice, and a pin in two groups. A repeat is blamed
on the later line, and a pin that's repeated within one group counts once.

A file can hold names that the forms would refuse, and the list keeps those as they are. If two parts, or
two groups, differ only in case, they stay apart, and each has to be spelled exactly. A line break is
written between two pairs of quotes, as in `"one"\n"two"`.

In the text, Tab types a tab. Escape leaves the text, and a second Escape cancels. The search for
suggestions waits while the list is open.

## The rules that it keeps

The proofs are about the functions that work out each change, nearly all in site/src/rules. They don't
rule out a crash or a hang. For every rule below, it's only tested that the page draws the answer rightly,
and that a click, a key or a drag calls the right function and does nothing more.

| Rule | Proved | Only tested |
|-|-|-|
| Moving or flipping a part never changes which pins connect. | Placing or dragging a part, taking a suggestion and going back to an arrangement change no part's pins or groups, and move no pinned part. | Whole sessions of moves on the page. |
| Each group is drawn with exactly one line fewer than its pins. | Each connected pin is listed once, in the group that it names. A group gets that many threads, which join up all of its pins. None is repeated, goes from a pin to itself or ends on another group's pin. Each runs from the middle of one pad to the middle of the other. | Where pads are on a part, beyond being inside it, and that the browser draws them where the threads end. |
| That tree is the shortest. | No other tree on those pads has a smaller total length, however finely the lines are measured. | The length that's shown, which rounds each line to 0.01 mm. |
| A suggestion never moves a pinned part, overlaps parts on one side or enters a screw's clear area. | Each part that it changes is unpinned, and ends up on the board, clear of every screw and of every part on its side. It never adds a problem. | That the search finds any. Its turns and swaps are compared with trying them all, on small boards. Its moves are tried on boards of every shape. |
| A suggestion never pulls a close pair past its limit. | Each pair ends up within its limit, or if it was past that already, no further apart. | That a move meets a limit where there's room, and the space that it leaves. |
| A cluster moves as one piece. | The parts that a move takes keep their sides, and their places and turns relative to each other, so no gap between them changes. The cluster that's worked out for an unpinned part has no pinned part and none that isn't linked, and leaves no unpinned partner out. | That a move takes just that cluster, and only while Moves is ticked. |
| Parts that are moved together keep their sides, and their places and turns relative to one another. | A drag, a nudge, a turn or a typed position moves a part and all its partners as one piece. A pinned part isn't a partner, and nor is one that's linked only through it. | That the page brings them just while the switch is on, its marks, and keys that are pressed during a drag. |
| A move by hand shifts no part that close pairs don't link to the one that's moved. | A move with partners shifts no part that's pinned or isn't linked, and changes nothing else in the design. Moving a part alone shifts no other. | That Escape and Undo put them all back. |
| A drag or a nudge with partners stops at the board's edge. | None of them goes over an edge, or further over than it began. Across and up, they go as far as they're asked to, unless one of them meets the edge ahead. | The spot that the pointer and the grid ask for. |
| A turn or a typed position with partners may overhang, but leaves no center off the board. | If a center would be off the board, nothing moves. Otherwise an unpinned part ends up just as asked. | The notice that names a part. |
| With Flips off, every part stays on its side. | No suggestion that the search returns changes a side, unless it was asked for flips. | That the page passes it the boxes that are ticked. |
| A suggestion does what it shows. | The steps that its preview draws, and the facts that its headline is made from, are the whole change. Taking it makes exactly that change, or none if a part has moved since or it's no longer safe. | The headline's words and distance, the preview's drawing, and that it saves what it says. |
| Checks lists what's wrong. | It finds every overlap, part off the board, blocked screw and pair that's too far apart, and nothing else. | Their wording, and that each is listed only once. |
| Kept arrangements are ranked, and can be gone back to. | Each is listed once, in order of problems and then effort. Pinned parts stay where they are now, and the rest go where they were. Keeping one, or reading a design, never leaves two of one name. | The figures that they're ranked by, and Forget. |
| An edit leaves the rest alone. | Adding or removing a part keeps the board, and the others' pins, poses and pairs, in the kept arrangements too. Changing a group changes nothing about the parts but the groups of its old and new members. Setting a pair's limit keeps the other pairs. | The forms. |
| Retyping a part's pins never changes a pad's group, or drops a connected pad, unless the form said so first. | Given the pins before and after, the warning names each group that a pad leaves or joins, and none if no pad's group changes. While the number of pins stays the same, one whose name is unchanged at its place is left as it was. | How the other pins are matched, against a plain model. Whether a group that loses a pad is said to move or to go, and that the form shows the warning for the pins that it saves. |
| A new part moves no other part. Where the grid has a free spot for it, it causes no overlap, overhang or blocked screw, on the board or in any kept arrangement. | Adding one part moves no other. On the board, and in each arrangement with pinned parts where they are now, it lands unturned and on top, on a free spot. The only exception is the middle, when no center on the 0.5 mm grid is free. An arrangement gets the board's spot if that's free there. | Which free spot it gets, and that a list's new parts are added like that one by one, both against a plain model. |
| Applying a list never moves a part that stays. | Given the parts and pairs that were read, the design gets just those, in that order, and keeps its board and its arrangements' names. A part with an old part's name, exactly or in another case that matches no other, keeps its pose, its pinning and its place in each kept arrangement. | Reading the parts and pairs, and what the page says would change. |
| After Apply, two pins connect exactly when the list puts them in one group. | Given the pins that the group lines mention, a clash is found just when one is put in two groups. If there's none, each pin ends up in the group that mentions it, and the rest in none. | Which pins and group a line's text means, against a plain model, and that a clash or any other mistake stops Apply. |
| Applying the list as the page wrote it changes nothing. | Applying a design's own parts and pairs gives the same design. | That the written list is read back as those, on generated designs with awkward names. |
| A design that's opened is the one that was saved. | Only the last step: once a file has been read as a design, tidying away its repeats changes neither the board, the parts nor their places, in the kept arrangements too. | Writing the file and reading it back, and its close pairs and arrangements' names. |
| The export has every part's position and side. | There's a row for each part, with its name, description, position, rotation and side. | The table and the CSV that are made from the rows. |

How well the search does isn't proved. Each suggestion is checked when it's made and again when it's taken,
and what's proved is that this check allows exactly the safe changes. The claims judge that by the
outlines in rules/outline.stet, which share no code with the check.

The figures, the shading, the colors, undo, saving, where a part that's moved alone ends up, where
notices lie, fitting a phone and interrupting Untangle are only tested. The shading is compared with a
slow walk along each thread, on boards of any size. Of the bugs in REVIEWS.md, one is still there: the
two notices, named below, that can cover a form's buttons.

A design that's read from a file or from storage is checked as the page runs, and so is each edit.
Its sizes have to be in range, its lists have to agree, and no two parts may have the same name.

## Where the brief was silent

- The board is a rectangle, from 10 to 500 mm each way. A part is a rectangle from 0.5 to 200 mm,
  with up to 144 evenly spaced pins. It turns by quarters, and takes up only its own side.
- "On all four edges" fills the edges in turn, so 5, 6 or 9 pins leave the top one bare.
- "Keep close" on two parts that are a pair already replaces their limit.
- A screw's circle is kept clear on both sides. Touching isn't overlapping.
- When the board is resized, each screw follows the nearer edges, even if its position was typed. One
  that's midway stays midway, and one that would leave the board stops on its edge.
- A part's pins may share a name, which doesn't connect them. The page then numbers them, as in
  U1.GND#2, and puts quotes round another pin's name if it would read as one of those.
- When a part's pins are retyped and their number stays the same, a pin whose name is unchanged at its
  place keeps its group, or stays unconnected. The others are matched among themselves by name, the
  second GND taking the second GND's group, and then by place. If the number changes, all go by name alone.
- Before Save, the form names each group whose connection would move to another pad, or would go. Pads
  count by their order, so two pins of one group can change places without a warning.
- A new part lands unturned and on top, at the free center nearest the middle on a coarse grid, whose
  step is a sixtieth of the longer side, rounded up to 0.5 mm. Failing that it tries the middle, and
  then every center on the 0.5 mm grid. It keeps off the parts on the bottom too if it can. If it can't,
  it tries the middle and the two grids without them. If nothing is free, it goes to the middle.
- In each kept arrangement, a new part takes the spot that it gets on the board, if that's free there.
  Otherwise it lands as it would after going back to that arrangement, with pinned parts where they are
  now. If one of those is later moved or unpinned, the arrangement can have them overlap.
- A drag keeps a single part on the board, but a position that's typed may overhang the edge, and a click or
  a nudge doesn't pull it back in.
- On a touch screen, a touch on the board while X or Y is being typed only saves it.
- Any part can be pinned. It then can't be moved by hand either, or by going back to an arrangement.
- Besides turns and swaps, the page suggests moves, and flips if you ask. One that mends a problem
  is offered even if it adds effort. The search is greedy, so Untangle may miss the best arrangement.
  It measures every turn, and every swap on a board the size of the example. Of the moves, and of the
  swaps on a larger board, it measures the most promising.
- A move tries a grid over the board, whatever its shape, and the spots beside the part's partners.
  The grid's step is a thirtieth of the longer side, or a quarter of the shorter if that's less.
- A *cluster* is two or more unpinned parts that close pairs link, directly or through other unpinned
  parts. While Moves is ticked, a suggestion may move all of one as a piece, and turn that by quarters.
  Its parts still get their own suggestions, and are dragged one at a time unless Bring partners is on.
- A cluster's card names up to three parts, or else the first and how many others. It gives a distance
  only if the piece doesn't turn, since otherwise each part goes a different way.
- A move takes one part or a whole cluster, and never some of one. So in a chain of four or more, two
  halves that are each held tight can stay too far apart, until one is dragged over.
- A suggestion has to save 1 mm, or help with a problem. It leaves 0.5 mm between parts, but a turn or
  a swap needs no more room than there was, and nor do a cluster's parts among themselves.
- A limit under 0.5 mm outranks that room, between its two parts alone. A spot beside the partner
  leaves as much as the limit allows, or less if nothing else fits.
- Centers are whole hundredths of a millimeter. So two parts on one side can't meet a limit of 0 if
  their sizes add up to an odd number of hundredths, whichever way they lie.
- A swap between parts on opposite sides flips both, so it's only offered while Flips is ticked.
- Any edit, a drag or Undo stops Untangle, and what it had done is one step. Another tab's save stops
  it too, and then what it had done is dropped. Nothing is saved until it ends or is stopped, so a reload
  drops an unfinished Untangle as well, without a warning.
- Undo reaches back 200 steps, and each nudge is one. It forgets them all when you leave or reload the
  page, or another tab changes the board. So the question before New or Open replaces the board gives those
  limits, and has a button that downloads the open board first.
- All tabs share one board, so New or Open in one replaces it in all, and only that tab can undo it.
  One that slept through another's save catches up when it's shown. If it's edited before that, the
  edit is turned down, with a warning. A form closes if another tab changes the parts, their
  connections or the pairs.
- The page and its forms fit a screen of 320 pixels or more, and a form that's too tall scrolls. On a
  narrow screen the figures take two rows, and the export shows a card for each part. The list's text
  scrolls sideways.
- While a form or another dialog is open, the page's own notices show at the top of the window, clear of
  its buttons. They go after 5 seconds.
- Two notices come from Stet itself, and stay at the bottom of the window until they're dismissed. They can
  cover a field, such as X and Y, or a form's buttons, such as the list's Apply and Cancel on a phone. One
  is "X: This isn't valid.", or the like, for a position, a board's size or a screw's field that can't be
  read, such as 2,5 or 12.345. The other is "Your changes couldn't be saved on this device."
- If the browser's copy of the board can't be read, the page says so and offers it as a download.
- If a file gives two arrangements one name, the later is renamed, as in "Try 1 copy 1". If it lists a
  close pair twice, the tighter limit is kept.
- The groups' hues are spread evenly round the circle in order of name, and neighbors there differ in
  lightness too. So a color may change when a group is added, removed or renamed, but not by a move.
- The shading's squares are 2.5 mm for each 100 mm, or part of that, of the board's longer side.
- In the CSV, a ' goes before text that a spreadsheet would run as a formula. The file starts with a
  byte-order mark if it isn't plain ASCII, which Excel needs.
- The weights in the wiring effort are a rule of thumb. No tracks are routed.
- Positions are measured from the bottom left corner, as seen from above. Rotation is
  counterclockwise, and a part on the bottom is mirrored left to right before it's turned.

## The code

In site/src, rules/ has plain types and functions, state/ has the vars, and views/ draws them.
rules/proofs/ has the proof that the tree is the shortest.

Of Stet's ready-made parts it uses zoomable, data_table, undo, uploads, icons, dialog, toasts, tabs,
menus, tooltips, shortcuts, MultiSelect and code_view's CodeField. It leaves out extra/panes, since the
side panels have to drop below the board on a narrow screen, where panes would scroll sideways. It
leaves out extra/diff_view too, since a list's changes are told by part and group, and not by line. The
question before Replace is a dialog of its own, since dialog.confirm has no place for a third button.
