import json
import test_tabs { BrowserTab, css, open_tab, wait }
import ./rules/design { Design }
import ./rules/fixtures { crossed_design }

pub fn open_with(design: Design) -> BrowserTab {
  tab = open_tab("/")
  tab.store(:local, "design", json.encode(design))
  wait(1s)
  tab
}

pub fn open_crossed() -> BrowserTab { open_with(crossed_design()) }

pub fn stored_design(tab: BrowserTab) -> Design {
  json.try_decode<Design>(tab.stored(:local, "design") else "") else panic("a design is stored")
}

// The effort, the length, the crossings and the vias.
pub fn figures(tab: BrowserTab) -> Text { tab.texts(css(".figures dd"))[..4].join(" | ") }

// The ends of each thread, as they're drawn once everything has come to rest.
pub fn threads(tab: BrowserTab) -> List<Text> {
  wait(1s)
  List.filled_by(tab.count(css(".thread")), i => {
    line = css(".thread:nth-of-type({i + 1})")
    ["x1", "y1", "x2", "y2"].map(end => tab.attribute(line, end) else "?").join(" ")
  })
}

// Points at a spot on the board, which is given in millimeters.
pub fn point_at(tab: BrowserTab, x: F64, y: F64) {
  tab.point_at(css("#drawing"), x * 100.0, y * -100.0)
}
