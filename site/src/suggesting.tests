// The suggestions' cards: what each says and previews, and what taking it does.
import test_tabs { BrowserTab, css, wait }
import ./page_helpers { effort, figures, open_crossed, open_with, stored_design, threads }
import ./rules/arrangement { gap_of }
import ./rules/design { Design }
import ./rules/fixtures { crossed_design, stranded_row }
import ./rules/pose { Pose }
import ./rules/proposal { Tactic }

with test_tabs

test "a suggestion is previewed, and saves what it says" {
  tab = open_crossed()
  for tactic in ["Swaps", "Moves"] { tab.click(tactic) }
  wait(1s)
  expect tab.texts(css(".suggestion strong")) == ["Turn R1 around"]
  expect tab.texts(css(".saving")) == ["−7.0"]
  tab.hover(css(".suggestion"))
  expect tab.attribute(css(".ghost-part .footprint"), "transform")
    == "translate(500 900) rotate(180) scale(1 1)"
  tab.click(css(".suggestion"))
  expect threads(tab) == ["350 500 350 900", "650 500 650 900", "650 500 2650 500"]
  expect figures(tab) == "28.0 | 28.0 mm | 0 | 0"
  expect tab.count(css(".ghost-part")) == 0
}

fn arranged(r1: Pose, r2: Pose = Pose { x: 2800, y: 500 }) -> Design {
  var design = crossed_design()
  design.place(1, r1)
  design.place(2, r2)
  design
}

fn transforms(tab: BrowserTab, parent: Str) -> List<Text> {
  List.filled_by(tab.count(css(parent)), i => {
    tab.attribute(css(":nth-child({i + 1} of {parent}) > .footprint"), "transform") else "?"
  })
}

// Takes the tactic's best suggestion, and returns what its card said. The parts have to end up as
// in `after`, and each that moved has to be drawn just as its preview was.
fn take_best(tactic: Tactic, before: Design, after: Design, also: Tactic? = none) -> Text {
  tab = open_with(before)
  for other in Tactic.all {
    if tab.is_checked(other.label) != (other == tactic or other == also) { tab.click(other.label) }
  }

  wait(1s)
  (card, drawn) = (css(".suggestion:first-child"), transforms(tab, ".part"))
  words = tab.texts(card)[0]
  tab.hover(card)
  previewed = transforms(tab, ".ghost-part")
  expect stored_design(tab) == before
  tab.click(card)
  wait(1s)
  expect stored_design(tab) == after
  var changed = List<Text>()
  for i, transform in transforms(tab, ".part") {
    if transform != drawn[i] { changed.push(transform) }
  }

  expect changed == previewed
  tab.close()
  words
}

test "a turn to the left or the right goes the way that it says" {
  // The effort is 32.3 at best, 33.4 a quarter short of that, and 39.6 a quarter past it.
  best = Pose { x: 1500, y: 900, turn: :half }
  expect take_best(:turn, arranged(Pose { ..best, turn: :quarter }), arranged(best))
    == "Turn R1 left Easier to wire −1.1"
  expect take_best(:turn, arranged(Pose { ..best, turn: :three_quarters }), arranged(best))
    == "Turn R1 right Easier to wire −7.3"
}

test "a flip names the side that the part goes to, and says if it turns too" {
  on_bottom = arranged(Pose { x: 500, y: 900, side: :bottom })
  expect take_best(:flip, crossed_design(), on_bottom)
    == "Flip R1 to the bottom Easier to wire −1.0"
  expect take_best(:flip, on_bottom, arranged(Pose { x: 500, y: 900, turn: :half }))
    == "Flip R1 to the top, and turn Easier to wire −6.0"
}

test "a swap exchanges two parts' places, and says if they flip or turn too" {
  // The efforts go from 61 to 28, from 60 to 28, and from 67 to 31.
  (near, far) = (Pose { x: 500, y: 900 }, Pose { x: 2800, y: 500 })
  after = arranged(near.turned(2), r2: far)
  expect take_best(:swap, arranged(far.turned(2), r2: near), after)
    == "Swap R1 with R2 Easier to wire −33.0"
  expect take_best(:swap, arranged(far.turned(2), r2: near.turned(2)), after)
    == "Swap R1 with R2, and turn Easier to wire −32.0"
  expect take_best(
    :swap,
    arranged(far.flipped(), r2: near),
    arranged(near.turned(2), r2: far.flipped().turned(2)),
    also: :flip,
  ) == "Swap R1 with R2, flipping both, and turn Easier to wire −36.0"
}

test "a move says how far it goes" {
  r1 = Pose { x: 500, y: 900, turn: :half }
  expect take_best(:move, arranged(r1), arranged(r1, r2: Pose { x: 1050, y: 750 }))
    == "Move R2 17.7 mm Easier to wire −17.5"
}

// The row, with its first part at that spot and the rest to its right.
fn row_from(take design: Design, x: Int, y: Int) -> Design {
  for part in 1..design.parts.size { design.place(part, Pose { x: x + 450 * (part - 1), y }) }
  design
}

test "a cluster's card names its parts or counts them, and its preview shows them all" {
  (names, words) = each(
    (["U1", "C1"][..], "Move U1 and C1 40.0 mm Easier to wire −40.0"),
    (["U1", "C1", "Y1"][..], "Move U1, C1 and Y1 35.5 mm Easier to wire −35.5"),
    (["U1", "C1", "Y1", "R1"][..], "Move U1 and 3 others 31.0 mm Easier to wire −31.0"),
  )

  before = stranded_row(names)
  expect take_best(:move, before, row_from(before, 1000, 2000)) == words
}

test "a cluster that turns says so" {
  var before = stranded_row(["U1", "C1"])
  before.place(1, Pose { x: 5000, y: 2000, turn: :quarter })
  before.place(2, Pose { x: 5000, y: 2450, turn: :quarter })
  expect take_best(:move, before, row_from(before, 1000, 2000))
    == "Move U1 and C1 together, and turn Easier to wire −41.5"
}

fn cards_naming(tab: BrowserTab, names: [Str]) -> List<Text> {
  tab.texts(css(".suggestion strong")).filter(words => names.all(name => words.contains(name)))
}

test "a close pair is moved as one piece, which is one step for Undo" {
  design = stranded_row(["U1", "C1"])
  tab = open_with(design)
  expect effort(tab) == 43.5 and cards_naming(tab, ["U1", "C1"]).size == 1
  tab.click(css(".suggestion:first-child"))
  moved = stored_design(tab)
  expect moved.poses[1].x < 2000 and moved.poses[2].x < 2000
  expect gap_of(moved, moved.poses, moved.close_pairs[0]) == 50
  tab.click("Undo")
  expect stored_design(tab) == design and tab.is_disabled("Undo")
}

test "with Moves unticked, no card moves a pair as one piece" {
  tab = open_with(stranded_row(["U1", "C1"]))
  expect cards_naming(tab, ["Move"]).size == 1
  for tactic in ["Moves", "Flips"] { tab.click(tactic) }
  wait(1s)
  expect cards_naming(tab, ["Move"]).is_empty() and not tab.is_visible("Looking for improvements…")
}

test "three parts that are linked through the middle one get one card" {
  tab = open_with(stranded_row(["U1", "C1", "Y1"]))
  expect effort(tab) == 40.5 and cards_naming(tab, ["U1", "C1", "Y1"]).size == 1
}
