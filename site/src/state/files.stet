// Files that are downloaded or opened, and starting over.
import browser
import json
import widgets/toasts
import ../rules/design { Design }
import ../rules/design_file { read_design }
import ../rules/placements { placements_of, to_csv }
import ./hand
import ./project

pub var offered: Design? = none

fn download(text: Str, ending: Str) {
  name = project.design.board.name.trim()
  Files.download(File([text], "{if name.is_empty() { "Board" } else { name }}{ending}"))
}

pub fn download_positions() {
  download(to_csv(placements_of(project.design)), " positions.csv")
}

pub fn download_design() { download(json.encode(project.design), ".json") }

pub fn download_unreadable() {
  Files.download(File([project.stored_text() else return], "Unreadable design.json"))
}

pub action open_design(file: File) {
  queue if running

  text = await Files.read_text(file)
  if text is some(saved) and read_design(saved) is some(design) {
    offer_design(design)
  } else {
    toasts.show("That file isn't a design that was saved here.", kind: :error)
  }
}

// Asks whether it should take the open one's place, unless that's being asked of another.
pub fn offer_design(next: Design) {
  if @offered is none { @offered = next }
}

pub fn decline_offer() { @offered = none }

pub fn accept_offer() {
  next = @offered.take() else return
  hand.select(none)
  project.change(design => design = next)
}
