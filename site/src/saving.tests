// The design in the browser's storage, which other tabs write too.
import json
import test_tabs { BrowserTab, css, open_tab, wait }
import ./page_helpers {
  drag, open_crossed, open_with, save_elsewhere, stored_design, wait_until_untangled,
}
import ./rules/design { Design }
import ./rules/examples
import ./rules/fixtures { crossed_design }
import ./rules/groups { without_group }
import ./rules/ranking { keep_arrangement }

with test_tabs

// Another tab removes R1 while this one is frozen, and so doesn't hear of it.
fn miss_a_save(tab: BrowserTab) -> Design {
  var theirs = crossed_design()
  theirs.remove_part(1)
  tab.store(:local, "design", json.encode(theirs), is_heard: false)
  theirs
}

test "a tab that missed another's save doesn't write over it" {
  tab = open_crossed()
  theirs = miss_a_save(tab)
  tab.press_in("R2 on the board", "r")
  expect stored_design(tab) == theirs
}

type Edit =
  | turn
  | remove
  | form
  | list
  | keep
  | suggestion
  | untangle
  | replace
  | undo
  | redo
  | drag

fn make(tab: BrowserTab, kind: Edit) {
  match kind {
    :turn => tab.press_in("R2 on the board", "r")
    :remove => tab.click("Remove R1")
    :form => for step in ["Add part", "Save"] { tab.click(step) }
    :list => {
      tab.click("Edit as list")
      tab.type("List", "")
      tab.click("Apply")
    }
    :keep => tab.click("Keep this one")
    :suggestion => tab.click(css(".suggestion:first-child"))
    :untangle => tab.click("Untangle")
    :replace => for step in ["New", "Empty board", "Replace"] { tab.click(step) }
    :undo => tab.click("Undo")
    :redo => tab.click("Redo")
    :drag => { drag(tab, (28.0, 5.0), (20.0, 20.0)) }
  }

  wait(3s)
}

test "after a missed save, any edit is turned down, and the tab catches up and can go on" {
  set_time_limit(120s)
  tab = open_crossed()
  tab.set_frame_rate(4)
  for step in ["Select R1", "Flip", "Flip", "Flip", "Undo"] { tab.click(step) }
  wait(1s)
  theirs = miss_a_save(tab)
  make(tab, each(Edit.all))
  expect stored_design(tab) == theirs
  expect tab.texts(css(".tag")) == ["J1", "R2"] and tab.is_disabled("Undo")
  expect tab.texts(css(".toast")) == ["Another tab had changed the board, so that wasn't saved. ×"]
  tab.click("Remove R2")
  expect stored_design(tab).parts == theirs.parts[..1]
}

test "a tab that missed a save catches up when it's shown again" {
  tab = open_crossed()
  tab.click("Remove R2")
  tab.hide()
  _ = miss_a_save(tab)
  tab.show()
  wait(1s)
  expect tab.texts(css(".tag")) == ["J1", "R2"] and tab.is_disabled("Undo")
}

test "a tab that's shown again keeps its edits and its Undo, even if they couldn't be saved" {
  tab = open_crossed()
  tab.set_storage_full(each(false, true))
  tab.click("Remove R1")
  tab.hide()
  tab.show()
  wait(1s)
  expect tab.texts(css(".tag")) == ["J1", "R2"]
  tab.click("Undo")
  expect tab.texts(css(".tag")) == ["J1", "R1", "R2"]
}

test "while the storage is full, edits and Undo still work, and are saved once there's room" {
  tab = open_crossed()
  tab.set_storage_full(true)
  for step in ["Remove R1", "Remove R2", "Undo"] { tab.click(step) }
  expect tab.texts(css(".tag")) == ["J1", "R2"]
  expect tab.is_visible("Your changes couldn't be saved on this device.")
  tab.set_storage_full(false)
  tab.click("Remove J1")
  expect stored_design(tab).parts.map(part => part.name) == ["R2"]
}

test "another tab's save closes a form here, and can't be undone from here" {
  tab = open_crossed()
  tab.click("Remove R2")
  tab.click("Edit R1")
  save_elsewhere(tab, examples.empty_board())
  expect tab.count(css("dialog")) == 0 and tab.is_visible("0 parts") and tab.is_disabled("Undo")
}

test "a half-filled form outlasts an Untangle that ends in another tab" {
  tab = open_crossed()
  other = open_tab("/")
  wait(1s)
  other.click("Untangle")
  tab.click("Add part")
  tab.type("Pins", "VCC GND OUT")
  wait_until_untangled(other)
  expect tab.count(css("dialog")) == 1 and tab.value("Pins") == "VCC GND OUT"
}

table Form | list: Str     | opener: Str      | field: Str {
  part     | "Parts"       | "Edit R2"        | "Name"
  group    | "Connections" | "Edit B"         | "Name"
  pair     | "Pairs"       | "Edit J1 and R2" | "Largest gap (mm)"
}

type Change = moves | keeps | resizes | removes | pins | disconnects | releases

fn changed(take design: Design, change: Change) -> Design {
  match change {
    :moves => design.place(2, design.poses[2].flipped())
    :keeps => keep_arrangement(edit design)
    :resizes => design.board.resize(5000, 5000)
    :removes => design.remove_part(1)
    :pins => design.parts[2].is_pinned = true
    :disconnects => design.set_parts(without_group(design.parts, "A"))
    :releases => design.close_pairs = []
  }

  design
}

test "a form stays open unless another tab changes the parts or the pairs, and never undoes it" {
  set_time_limit(120s)
  (form, change) = (each(Form.all), each(Change.all))
  var design = crossed_design()
  design.keep_close(0, 2, 300)
  tab = open_with(design)
  for step in [form.list, form.opener] { tab.click(step) }
  tab.type(form.field, "7")
  theirs = changed(design, change)
  save_elsewhere(tab, theirs)
  if change is :moves | :keeps | :resizes {
    tab.click("Save")
    match form {
      :part => design.parts[2].name = "7"
      :group => for (part, pin) in [(0, 1), (1, 0), (2, 0)] {
        design.parts[part].pins[pin].group = "7"
      }
      :pair => design.keep_close(0, 2, 700)
    }
  }

  expect stored_design(tab) == changed(design, change) and tab.count(css("dialog")) == 0
  expect tab.is_visible("The parts or pairs were changed elsewhere, so the form was closed.")
    == (change is not :moves | :keeps | :resizes)
}

const unreadable = "The board that was saved in this browser can't be read, so this is the example."

test "if what's stored can't be read, the page says so" {
  tab = open_crossed()
  tab.store(:local, "design", json.encode(crossed_design()).replace(`"R2"`, `"R1"`))
  tab.reload()
  expect tab.has_text(css("body"), unreadable)
  tab.click("Remove D2")
  expect stored_design(tab).parts.size == 14 and not tab.has_text(css("body"), unreadable)
}

test "wherever what's stored was cut short, it's reported, and can be downloaded" (cut: u16) {
  tab = open_crossed()
  expect not tab.has_text(css("body"), unreadable)
  whole = json.encode(crossed_design())
  damaged = whole.first_bytes(1 + cut % (whole.size - 1))
  tab.store(:local, "design", damaged)
  tab.reload()
  expect tab.has_text(css("body"), unreadable)
  tab.click("Download it")
  expect tab.downloads()[0].text() == damaged
}
