// Generated sessions, which mix the ways of moving parts.
import test_tabs { BrowserTab, css }
import ./page_helpers { hold, open_crossed, stored_design, threads }
import ./rules/fixtures { crossed_design }

with test_tabs

type Name = j1 | r1 | r2

table Key | keys: Str {
  left    | "r"
  right   | "shift+r"
  flip    | "f"
  nudge   | "down"
  undo    | "ctrl+z"
  redo    | "ctrl+shift+z"
}

type Move = press(Name, Key) | take_suggestion | untangle | keep | go_back

type Moves = List<Move> where it.size <= 8

fn click_if_there(tab: BrowserTab, selector: Str) {
  if tab.count(css(selector)) > 0 { tab.click(css(selector)) }
}

fn make(tab: BrowserTab, move: Move) {
  match move {
    :press(name, key) => tab.press_in("{name.name.upper_ascii()} on the board", key.keys)
    :take_suggestion => click_if_there(tab, ".suggestion:first-child")
    :untangle => click_if_there(tab, "[aria-label=Suggestions] header button:enabled")
    :keep => click_if_there(tab, "[aria-label=Compare] header button:enabled")
    :go_back => click_if_there(tab, ".kept:last-child .item")
  }
}

fn open_connections() -> BrowserTab {
  tab = open_crossed()
  tab.set_frame_rate(4)
  for step in ["Connections", "Flips"] { tab.click(step) }
  tab
}

fn expect_same_circuit(tab: BrowserTab) {
  expect threads(tab).size == 3
  expect tab.texts(css(".strand + .words > small")) == ["J1.1, R1.2", "J1.2, R1.1, R2.1"]
  design = stored_design(tab)
  expect design.parts == crossed_design().parts and design.poses[0] == crossed_design().poses[0]
}

test "no series of moves changes the connections, or moves the pinned connector" (moves: Moves) {
  set_time_limit(120s)
  tab = open_connections()
  for move in moves {
    make(tab, move)
    expect_same_circuit(tab)
  }
}

// Dragging needs Chromium, which is too slow for generated runs.
test "no drag changes the connections or moves the connector, with any key pressed during it" {
  set_time_limit(120s)
  tab = open_connections()
  for key in Key.all {
    for name in Name.all {
      pose = stored_design(tab).poses[Int(name)]
      hold(
        tab,
        (F64(pose.x) / 100.0, F64(pose.y) / 100.0),
        (F64(10 + 3 * Int(key)), F64(5 + 7 * Int(name))),
      )
      tab.press(key.keys)
      tab.pointer_up()
      expect_same_circuit(tab)
    }
  }
}

test "the page survives random clicks and keys" {
  set_time_limit(120s)
  tab = open_crossed()
  tab.run_random_steps(80)
}
