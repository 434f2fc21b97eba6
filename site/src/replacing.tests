// The question before another design takes the open one's place.
import json
import test_tabs { css, open_tab, wait }
import ./page_helpers { offer_file, open_crossed, open_with, stored_design }
import ./rules/awkward { Sketch, design_from }
import ./rules/examples
import ./rules/fixtures { crossed_design }

with test_tabs

const question = "It takes the place of the board that's open. Undo can bring that back, but it reaches back only 200 steps, and only until you leave the page or another tab changes the board."

test "the question gives Undo's limits, and downloads the open board" {
  tab = open_tab("/")
  tab.click("Board")
  tab.type("Board name", "My work")
  for step in ["New", "Example: a weather badge"] { tab.click(step) }
  mine = stored_design(tab)
  expect tab.texts(css("dialog p")) == [question] and tab.is_focused("Cancel")
  tab.click("Download the open board")
  file = tab.downloads()[0]
  expect file.name == "My work.json" and tab.texts(css("dialog h2")) == ["Open “Weather badge”?"]
  tab.click("Replace")
  expect stored_design(tab) == examples.weather_badge()

  offer_file(tab, file.body)
  expect tab.texts(css("dialog p")) == [question] and tab.is_visible("Download the open board")
  tab.click("Replace")
  expect stored_design(tab) == mine and mine.board.name == "My work"

  offer_file(tab, json.encode(examples.empty_board()).bytes)
  if each(true, false) { tab.click("Cancel") } else { tab.press("escape") }
  expect tab.count(css("dialog")) == 0 and stored_design(tab) == mine
}

type Sequel = edits(Int) | reloading | other_tab_edits | other_tab_looks | hiding | full_storage

test "Undo brings a replaced board back, unless something happens that the question named" {
  set_time_limit(120s)
  tab = open_crossed()
  for step in ["Board", "New", "Empty board"] { tab.click(step) }
  promise = tab.texts(css("dialog p")).join(" ")
  reach = promise.words().list().filter_map(word => word.to_int()).first()
  tab.click("Replace")

  // The Replace is itself a step.
  sequel: Sequel = each(
    :edits(199),
    :edits(200),
    :reloading,
    :other_tab_edits,
    :other_tab_looks,
    :hiding,
    :full_storage,
  )
  is_named = match sequel {
    :edits(count) => reach is some(steps) and count + 1 > steps
    :reloading => promise.contains("leave the page")
    :other_tab_edits => promise.contains("another tab changes")
    else => false
  }

  match sequel {
    :edits(count) => for i in 0..count { tab.click(["Add screw", "Remove screw 5"][i % 2]) }
    :reloading => tab.reload()
    :other_tab_edits => open_tab("/").click("Keep this one")
    :other_tab_looks => open_tab("/").click("Help")
    :hiding => {
      tab.hide()
      tab.show()
    }
    :full_storage => {
      tab.set_storage_full(true)
      tab.click("Add screw")
      tab.set_storage_full(false)
    }
  }

  wait(1s)
  while tab.is_enabled("Undo") { tab.click("Undo") }
  expect (stored_design(tab) == crossed_design()) == not is_named
}

test "whatever board is open, the question downloads just what Save design does" (sketch: Sketch) {
  tab = open_with(design_from(sketch))
  for step in ["Save design", "New", "Empty board", "Download the open board"] { tab.click(step) }
  [saved, asked] = tab.downloads() else panic("each button downloads one file")
  expect (asked.name, asked.body) == (saved.name, saved.body) and tab.count(css("dialog")) == 1
}
