# Part Placer

A page for arranging the parts of a small circuit board before any copper is drawn. Each group of
connected pins is joined by its shortest tree of straight threads, which redraw as you drag, and the
board glows where they crowd. It has no server, and saves your work in the browser.

It's written in Stet, whose pages are experimental. It has only been tried in Chromium.

    stet run --watch    # serves the page
    stet prove          # proves the claims
    stet test           # runs the tests

## Using it

1. **Describe the board** in the four lists: Parts, Connections, Pairs that must stay close, and the
   Board with its screws. It opens on a tangled example, and New gives an empty board.
2. **Arrange it.** Drag a part. R turns it, F flips it, P pins it and the arrows nudge it. A part
   can be dropped where it doesn't fit, and Checks then says what's wrong.
3. **Take advice.** Rest on a suggestion to see it, and click to take it. Untangle takes one after
   another until it finds no more.
4. **Compare** arrangements by keeping them. The best has the fewest problems, and then the least
   *wiring effort*: the threads' length in mm, plus 5 for each crossing and 3 for each via.
5. **Export** every part's center, rotation and side as CSV. The whole design can be saved and
   opened as a file too.

## The rules that it keeps

The proofs are about the functions in site/src/rules, for calls that return.

| Rule | Proved | Only tested |
|-|-|-|
| Moving or flipping a part never changes which pins connect. | Placing a part, or taking a suggestion, changes nothing but poses. Connections aren't kept in poses. | That the page's gestures do no more than that. |
| Each group is drawn with exactly one line fewer than its pins. | A group gets that many threads, each between pins of its own. The tree that they're made from reaches every pin. | Gathering pins into groups, and drawing the threads. |
| That tree is the shortest. | Each line is a shortest one from the tree so far to a new pin, which is Prim's rule. | That no other tree has a smaller total, by trying them all for up to six pins. |
| A suggestion never moves a pinned part, overlaps parts on one side or enters a screw's clear area. | Each part that a suggestion changes is unpinned, and ends up on the board, clear of every screw and of every part on its side. A board with no overlaps gets none. A suggestion that's safe is carried out. | That the search finds any, that they save what they say, and that they don't pull a close pair past its limit. |
| The export has every part's position and side. | There's a row for each part, with its name, position, rotation and side. | The table and the CSV that are made from the rows. |

The figures, the shading, the list of problems, the ranking, the forms, undo and saving are only
tested.

## Where the brief was silent

- The board is a rectangle, from 10 to 500 mm each way. A part is a rectangle from 0.5 to 200 mm,
  with up to 144 evenly spaced pins. It turns by quarters, and takes up only its own side.
- A screw's circle is kept clear on both sides. Touching isn't overlapping.
- Any part can be pinned. It then can't be moved by hand either, or by going back to an arrangement.
- Besides turns and swaps, the page suggests moves, and flips if you ask. One that mends a problem
  is offered even if it adds effort. The search is greedy, so Untangle may miss the best arrangement.
- The weights in the wiring effort are a rule of thumb. No tracks are routed.
- Positions are measured from the bottom left corner, as seen from above. Rotation is
  counterclockwise, and a part on the bottom is mirrored left to right before it's turned.

## The code

In site/src, rules/ has plain types and functions, state/ has the vars, and views/ draws them.

Of Stet's ready-made parts it uses zoomable, data_table, undo, uploads, icons, dialog, toasts, tabs,
menus, tooltips, shortcuts and MultiSelect. It leaves out extra/panes, since the side panels have to
drop below the board on a narrow screen, where panes would scroll sideways.
