// The question before another design takes the open one's place.
import json
import test_tabs { BrowserTab, css, open_tab }
import ./page_helpers { stored_design }
import ./rules/examples

with test_tabs

const question = "It takes the place of the board that's open. Undo can bring that back, but it reaches back only 200 steps, and only until you leave the page or another tab changes the board."

fn offer_file(tab: BrowserTab, body: [u8]) {
  tab.add_file("offered.json", "application/json", body)
  tab.drop_files(css(".stage"), ["offered.json"])
}

test "case 4: the question gives Undo's limits, and downloads the open board" {
  tab = open_tab("/")
  tab.click("Board")
  tab.type("Board name", "My work")
  for step in ["New", "Example: a weather badge"] { tab.click(step) }
  mine = stored_design(tab)
  expect tab.texts(css("dialog p")) == [question] and tab.is_focused("Cancel")
  tab.click("Download the open board")
  file = tab.downloads()[0]
  expect file.name == "My work.json" and tab.texts(css("dialog h2")) == ["Open “Weather badge”?"]
  tab.click("Replace")
  expect stored_design(tab) == examples.weather_badge()

  offer_file(tab, file.body)
  expect tab.texts(css("dialog p")) == [question] and tab.is_visible("Download the open board")
  tab.click("Replace")
  expect stored_design(tab) == mine and mine.board.name == "My work"

  offer_file(tab, json.encode(examples.empty_board()).bytes)
  if each(true, false) { tab.click("Cancel") } else { tab.press("escape") }
  expect tab.count(css("dialog")) == 0 and stored_design(tab) == mine
}
