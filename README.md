# Part Placer

Part Placer is a web page for arranging the parts of a small circuit board before any copper is drawn.
It joins each group of connected pins by straight threads, which redraw as you drag, and the board glows
where they crowd. It suggests better places for the parts, and exports their positions. It has no
server, and saves your work in the browser.

## Rules that always hold

1. Moving or flipping a part never changes which pins connect.
2. Each group is drawn as its shortest tree, with exactly one thread fewer than its pins.
3. A pinned part is never moved by hand, by a suggestion or by going back to an arrangement.
4. A suggestion does just what it shows. It never overlaps parts on one side, leaves the board, enters a
   screw's clear area, or pulls a close pair past its limit or further past it.
5. Linked parts that are moved together move as one piece, and a move by hand shifts no part that close
   pairs don't link to the one that's moved.
6. Checks lists every overlap, overhang, blocked screw and pair that's too far apart, and nothing else.
7. An edit leaves the rest alone. Adding a part or applying a list moves no part that stays.
8. Retyping a part's pins never changes a pad's group, or drops a connected pad, unless the form said so.
9. After a list is applied, two pins connect exactly when it puts them in one group. Applying the list
   as the page wrote it changes nothing.
10. A design that's opened is the one that was saved, and the export has every part's position and side.

## Running it

    stet run --watch    # serves the page at http://127.0.0.1:8080
    stet prove          # proves the claims
    stet test           # runs the tests

The page opens on a tangled board to play with. To take a small circuit of your own from a list to its
positions, follow this example.

1. Choose **New**, **Empty board** and **Replace**.
2. Choose **Edit as list**, paste these lines, and choose **Apply**.

       part | J1 | connector | 10 | 5 | one edge | VCC GND | Power
       part | U1 | chip | 6 | 6 | two edges | VCC GND OUT GND | Timer
       part | R1 | resistor | 4 | 2 | two edges | 2
       part | D1 | LED | 4 | 2 | two edges | A K
       group | VCC | J1.VCC U1.VCC
       group | GND | J1.GND U1.GND D1.K
       group | OUT | U1.OUT R1.1
       group | LED | R1.2 D1.A
       close | U1 R1 | 3

3. Select J1, type 2.5 for **Y**, press Enter and choose **Pin**, to fix it at the bottom edge. The wiring
   effort is now 97.6, with 6 crossings, and Checks says "R1 is 3 mm too far from U1".
4. Choose **Untangle**. It ends at an effort of 23.1, with no crossing and no problem.
5. Choose **Export** and **Download CSV**. The file is "New board positions.csv".

       Designator,Description,X (mm),Y (mm),Rotation,Side
       J1,Power,25.00,2.50,0,top
       U1,Timer,24.00,8.50,90,top
       R1,,24.50,14.00,90,top
       D1,,22.00,14.00,270,top

You can also describe a board by the forms under Parts, Connections, Pairs and Board, and arrange it by
hand. Drag a part, or press R to turn it, F to flip it, P to pin it, an arrow to nudge it or X to type its
position. Rest on a suggestion to see it, and click to take it. Keep arrangements to compare them, and
use Save design and Open design to keep the whole design as a file.

## The other rules

### The board and its parts

- The board is a rectangle, from 10 to 500 mm each way. Positions are whole hundredths of a millimeter
  from its bottom left corner, as seen from above.
- A part is a rectangle from 0.5 to 200 mm, and takes up only its own side. Touching isn't overlapping.
  It turns counterclockwise by quarters, and on the bottom it's mirrored left to right before it's turned.
- A screw keeps a circle of 1 to 30 mm clear on both sides. When the board is resized, each screw follows
  the nearer edges, even if its position was typed. One that's midway stays midway, and one that would
  leave the board stops on its edge.
- A *close pair* is two parts with a largest gap of up to 500 mm. "Keep close" on a pair replaces its limit.

### Pins

- A part has up to 144 evenly spaced pins. "On all four edges" fills the edges in turn, so 5, 6 or 9 pins
  leave the top one bare.
- Pins may share a name, which doesn't connect them. The page numbers them, as in U1.GND#2, and puts
  quotes round another pin's name if it would read as one of those.
- When pins are retyped and their number stays the same, one whose name is unchanged at its place is left
  alone. The others are matched among themselves by name, the second GND taking the second GND's group,
  and then by place. If the number changes, all go by name alone.
- Before Save, the form names each group whose connection would move to another pad, or would go. Pads
  count by their order, so two pins of one group can change places without a warning.

### Where a new part lands

- It lands unturned and on top, at the free center nearest the middle. It tries a coarse grid, whose step
  is a sixtieth of the longer side rounded up to 0.5 mm, then the middle, and then the 0.5 mm grid.
- Those tries keep off the parts on the bottom too. If they fail, it tries the middle, the coarse grid and
  the fine one without those parts. If nothing is free, it goes to the middle.
- In each kept arrangement, it takes the same spot if that's free there. Otherwise it lands as it would
  after going back to that arrangement, with pinned parts where they are now.

### Moving by hand

Any part can be pinned. One that isn't can be dropped where it doesn't fit, and Checks then says so.

A *cluster* is two or more unpinned parts that close pairs link, directly or through other unpinned parts,
on either side and however far apart. They are one another's *partners*. The links stop at a pinned part,
so with the example's U1 pinned, Y1 moves without C2. While **Bring partners** is on, the selected part's
partners are marked, and move with it.

| Move | Alone | With partners |
|-|-|-|
| Drag | It snaps to a 0.5 mm grid, and is pulled onto the board, or centered if it's too large. A mere click moves nothing. | All move as far as the dragged one, which alone snaps. They stop where the first reaches an edge, and slide along it. One that began over an edge goes no further over, and isn't pulled back. |
| Nudge | It goes 0.5 mm, or up to the edge. One that's over an edge isn't pulled back. | They stop as in a drag. |
| Turn, or typed position | It may overhang. | They swing round the selected part's center, or move with it, and may overhang. If a center would be off the board, even one that's off it already, nothing moves and the page names such a part. The edge itself is on the board. |
| Flip | It changes sides. | Only the selected part flips. |

- Each move is one step for Undo, and Escape cancels a drag. A dragged screw stays 1.5 mm inside the edges.
- B switches Bring partners. It starts off, and is neither saved nor a step for Undo. A drag keeps the
  parts that it began with.
- On a touch screen, a touch on the board while X or Y is being typed only saves it.

### Suggestions and Untangle

- The page suggests turns, swaps and moves, and flips if you ask. With Flips off, no part changes sides,
  so parts on opposite sides aren't swapped.
- A suggestion has to save 1 mm or help with a problem, which it may do even if that adds effort.
- It leaves 0.5 mm between parts, but a turn or a swap needs no more room than there was, and nor do a
  cluster's parts among themselves. A limit under 0.5 mm outranks that room, between its two parts alone.
  A spot beside the partner then leaves as much as the limit allows, or less if nothing else fits.
- A move takes one part, or a whole cluster, which it may also turn. A cluster's parts still get their own
  suggestions. Its card names up to three parts, or else the first and how many others, and gives a
  distance only if it doesn't turn.
- A move tries the spots beside the part's partners, and a grid whose step is a thirtieth of the board's
  longer side, or a quarter of the shorter if that's less. The search measures every turn, every swap on a
  board the size of the example, and the most promising of the rest.
- Untangle takes one suggestion after another until it finds no more. Any edit, a drag or Undo stops it,
  and what it had done is one step. Another tab's save stops it too, and drops what it had done.

### Comparing and showing

- The *wiring effort* is the threads' length in mm, plus 5 for each crossing and 3 for each via. The best
  kept arrangement has the fewest problems, and then the least effort.
- The groups' hues are spread evenly in order of name, and neighbors differ in lightness too. So a color
  may change when a group is added, removed or renamed, but not by a move.
- The shading's squares are 2.5 mm for each 100 mm, or part of that, of the board's longer side.
- The page and its forms fit a screen of 320 pixels or more. A form that's too tall scrolls, and the list's
  text scrolls sideways. On a narrow screen the figures take two rows, and the export shows a card for
  each part.
- The page's own notices go after 5 seconds. While a dialog is open they show at the top, off its buttons.

### The circuit as a list

- A bar or a tab separates fields, and spaces or commas separate the names in one. Blank lines, spaces
  round fields and empty fields at either end are ignored. Lines may come in any order.
- A **part** line has one or more names, a kind as the form calls it, a width, a height, a layout (one
  edge, two edges or four edges), pins as the form takes them, and an optional description.
- A **group** line has a name and one or more pins. Lines with the same name add up, and a pin that no
  line mentions is unconnected. `U1.GND` is all of U1's pins called GND, and `U1.GND#2` is the second.
- A **close** line has two parts and their largest gap. Lengths are in mm, with a decimal point.
- Only the names of pins mind their case. A part takes the list's spelling. So does a group, from its
  first line, unless another line spells it as it is now.
- Text that would be misread goes in double quotes, with any quote inside it doubled. Each name has its
  own quotes, as in `"LED 1".K`. `U2."A#2"` is the pin called A#2, even if U2 has a second A.
- The list keeps any name from a file, even one that the forms would refuse. Two that differ only in case
  stay apart, and have to be spelled exactly. A line break is written as in `"one"\n"two"`.
- Apply makes the circuit what the list says, in its order, as one step for Undo. A part whose name was
  there already keeps its position, turn, side, pinning and places in the kept arrangements. Unlisted
  parts are removed, and then new ones land in order.
- Beforehand, the page names the parts and groups that would be removed, changed or added, and counts the
  pairs. A change to what a pin connects to counts as its group's.
- Mistakes are shown together, by line, and any of them stops Apply. They are a line that can't be read, a
  new or changed value that the forms would refuse (though a group may have one pin), an unknown part or
  pin, a part or pair given twice, and a pin in two groups. A repeat is blamed on the later line, and a pin
  that's repeated within one group counts once.
- In the text, Tab types a tab. Escape leaves the text, and a second Escape cancels. The search for
  suggestions waits while the list is open.

### Saving, Undo and files

- Undo reaches back 200 steps, and forgets them when you leave or reload the page, or another tab changes
  the board. The question before New or Open says so, and offers to download the open board.
- All tabs share one board, so New or Open replaces it in all, and only that tab can undo it. A tab that
  slept through another's save catches up when it's shown, and an edit before that is turned down with a
  warning. A form closes if another tab changes the parts, their connections or the pairs.
- A design is checked when it's read and at each edit. Its sizes have to be in range, its lists have to
  agree, and no two parts may share a name. If the browser's copy can't be read, the page says so and
  offers it as a download.
- If a file gives two arrangements one name, the later is renamed, as in "Try 1 copy 1". If it lists a
  close pair twice, the tighter limit is kept.
- In the CSV, a ' goes before text that a spreadsheet would run as a formula. The file starts with a
  byte-order mark if it isn't plain ASCII, which Excel needs.

## Known limits

- Stet's pages are experimental. This one has only been tried in Chromium, and on no real phone.
- No tracks are routed, and the effort's weights are a rule of thumb.
- The search is greedy, so Untangle may miss the best arrangement. It never moves just some of a cluster,
  so two halves of a chain of four or more that are each held tight can stay too far apart until you drag one.
- Two parts on one side can't meet a limit of 0 if their sizes add up to an odd number of hundredths,
  whichever way they lie.
- Untangle saves nothing until it ends or is stopped, so a reload drops its work without a warning.
- If a pinned part is moved or unpinned after a new part landed, a kept arrangement can have them overlap.
- Two notices come from Stet itself, and stay at the bottom of the window until they're dismissed. They can
  cover a field, such as X and Y, or a form's buttons, such as the list's Apply and Cancel on a phone. One
  is "X: This isn't valid.", or the like, for a position, a board's size or a screw's field that can't be
  read, such as 2,5 or 12.345. The other is "Your changes couldn't be saved on this device."

## What is proved, and what is only tested

The proofs are about the functions that work out each change, and don't rule out a crash or a hang. It's
only tested that the page draws their answers, and that each click, key or drag calls the right one and
does nothing more.

| Subject | What is proved | What is only tested |
|-|-|-|
| Connections | Placing a part, taking a suggestion and going back to an arrangement change no pin or group, and move no pinned part. | Whole sessions of moves keep the connections. |
| Threads | Each connected pin is listed once, in the group that it names. Each group's threads join the middles of all its pads and no others, with none repeated. There's one fewer than its pins, and no such tree is shorter. | The pads are in the right places, beyond being inside their part, and the length that's shown is right. |
| Suggestions | Each is checked when it's made and when it's taken, and that check allows exactly the changes that rules 3 and 4 do. So none adds a problem. Its preview's steps and its headline's facts are the whole change, and it does nothing if a part has moved since. None changes a side unless flips were asked for. | The search finds good ones, which meet a limit where there's room, leave the right space and save what they say. Their words and previews are right. |
| Clusters | A cluster has every linked part, and no pinned or unlinked one. The parts that a move takes keep their sides, and their places and turns relative to each other. | A move takes just that cluster, and only while Moves is ticked. |
| Moves by hand | A move alone shifts no other part. A drag, a nudge, a turn or a typed position with partners moves them as one piece, and changes nothing else. A drag or a nudge takes them as far as the edge allows, and a turn or a typed position is exact unless a center would be off the board. | A part that's moved alone ends up in the right place, the pointer asks for the right spot, partners come just while the switch is on, and Escape and Undo put them back. |
| Checks | It finds every problem, and nothing else. | Each is worded rightly and listed once. |
| Kept arrangements | Each is listed once, in order of problems and then effort. Going back puts each unpinned part where it was. No two get one name. | Their figures are right, and Forget takes just one. |
| Edits | Adding or removing a part keeps the board and the others' pins, places and pairs, in the kept arrangements too. Changing a group changes only its old and new members, and setting a limit keeps the other pairs. | The forms pass on what was typed. |
| Retyped pins | Given the pins before and after, the warning names each group that a pad leaves or joins, and none if no pad's group changes. While their number stays the same, a pin whose name is unchanged at its place is left alone. | The other pins are matched rightly, and the form warns of the pins that it saves, as moving or going. |
| New parts | One lands unturned, on top and on a free spot, on the board and in each arrangement. The only exception is the middle, when no center on the 0.5 mm grid is free. An arrangement gets the board's spot if that's free there. | It gets the right one of the free spots, and a list's new parts land one by one. |
| The list | Given the parts and pairs that were read, the design gets just those, and a part that stays keeps its places and its pinning. Its own parts and pairs change nothing. Given the pins that are mentioned, a clash is found just when one is in two groups, and otherwise each ends up in its group. | The text is read and written rightly, mistakes stop Apply, and the page says what would change. |
| Files | Tidying away a file's repeats changes neither the board, the parts nor their places. The export has a row with each part's name, description, position, rotation and side. | A saved file is read back the same, and the table and the CSV match the rows. |

The figures, the shading, the colors, Undo, saving, the notices, fitting a phone and interrupting Untangle
are only tested. Slow, plain models check the shading, the matching of pins, where parts land, moves with
partners, the list's groups, and the turns and swaps on small boards.

## The code

It's all in site/src. state/ has the vars, and views/ draws them, with a file for each panel and form.
Start at state/project.stet, which holds the design, saves it and undoes it. rules/ has the plain types
and functions, with their claims.

| To change | Look in rules/ at |
|-|-|
| What a design is, and its limits | design, board, part, pose, limits, design_file |
| Areas, gaps and Checks | geometry, arrangement, problems |
| Threads, effort and shading | groups, tree, wiring, congestion |
| Moves by hand | by_hand, partners, clusters |
| Suggestions | search, moves, spots and room, which propose, and proposal and suggestion, which decide |
| Where a new part lands | landing |
| Names and typed pins | names, pin_names, typed_pins, rewiring |
| The list | list_text, list_values, list_reader, list_writer, mentions, changes, schematic |
| Comparing and exporting | ranking, placements |

The claims judge a part's place by the outlines in rules/outline.stet, which must share no code with what
they judge. rules/proofs/ has the longer proofs' own words and lemmas. A rule's tests are beside it. The
page's tests are in site/src, a file for each behavior, and share their steps in page_helpers.tests.
walkthrough.tests runs the example above.

Of Stet's ready-made parts, the page uses zoomable, data_table, undo, uploads, icons, dialog, toasts, tabs,
menus, tooltips, shortcuts, MultiSelect and code_view's CodeField. It leaves out extra/panes, since the
side panels have to drop below the board on a narrow screen, and extra/diff_view, since a list's changes
are told by part and group and not by line. The question before Replace is a dialog of its own, since
dialog.confirm has no place for a third button.
