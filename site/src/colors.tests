import test_tabs { BrowserTab, css, open_tab, wait }
import ./page_helpers { figures }

with test_tabs

// Each group's color, as the list of connections shows it.
fn listed_colors(tab: BrowserTab) -> List<Text> {
  List.filled_by(tab.count(css(".strand")), i => {
    style = tab.attribute(css(".rows li:nth-child({i + 1}) .strand"), "style") else ""
    (style.cut(':').1 else "").replace(";", "").trim()
  })
}

test "no two of the example's groups have one color, and Untangle changes none" {
  set_time_limit(120s)
  tab = open_tab("/")
  tab.set_frame_rate(4)
  tab.click("Connections")
  wait(1s)
  (colors, before) = (listed_colors(tab), figures(tab))
  expect colors.size == 15 and Set.of(colors).size == 15
  tab.click("Untangle")
  wait(60s)
  expect figures(tab) != before and listed_colors(tab) == colors
}
