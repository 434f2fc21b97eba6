// Files that are downloaded or opened, and starting over.
import browser
import json
import widgets/dialog
import widgets/toasts
import ../rules/design { Design }
import ../rules/design_file { read_design }
import ../rules/placements { placements_of, to_csv }
import ./hand
import ./project

fn download(text: Str, ending: Str) {
  name = project.design.board.name.trim()
  Files.download(File([text], "{if name.is_empty() { "Board" } else { name }}{ending}"))
}

pub fn download_positions() {
  download(to_csv(placements_of(project.design)), " positions.csv")
}

pub fn download_design() { download(json.encode(project.design), ".json") }

pub fn download_unreadable() {
  Files.download(File([project.stored_text() else return], "Unreadable design.json"))
}

pub action open_design(file: File) {
  queue if running

  text = await Files.read_text(file)
  if text is some(saved) and read_design(saved) is some(design) {
    replace_design(design)
  } else {
    toasts.show("That file isn't a design that was saved here.", kind: :error)
  }
}

pub action replace_design(next: Design) {
  skip if running

  detail =
    "It takes the place of the board that's open. Undo brings that back, until you leave the page."
  if await dialog.confirm("Open “{next.board.name}”?", detail: detail, accept: "Replace") {
    hand.select(none)
    project.change(design => design = next)
  }
}
