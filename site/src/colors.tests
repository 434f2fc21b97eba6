// The groups' colors.
import test_tabs { BrowserTab, css, open_tab, wait }
import ./page_helpers { figures, open_with, untangle }
import ./rules/design { Design }
import ./rules/examples { empty_board }
import ./rules/fixtures { two_pin_part }
import ./rules/part { Part, Pin }
import ./rules/pose { Pose }

with test_tabs

// Each group's color, as the list of connections shows it.
fn listed_colors(tab: BrowserTab) -> List<Text> {
  List.filled_by(tab.count(css(".strand")), i => {
    style = tab.attribute(css(".rows li:nth-child({i + 1}) .strand"), "style") else ""
    (style.cut(':').1 else "").replace(";", "").trim()
  })
}

test "no two of the example's groups have one color, and Untangle changes none" {
  set_time_limit(120s)
  tab = open_tab("/")
  tab.click("Connections")
  wait(1s)
  (colors, before) = (listed_colors(tab), figures(tab))
  expect colors.size == 15 and Set.of(colors).size == 15
  untangle(tab)
  expect figures(tab) != before and listed_colors(tab) == colors
}

fn thread_colors(tab: BrowserTab) -> List<Text> {
  List.filled_by(tab.count(css(".thread")), i => {
    tab.attribute(css(".thread:nth-of-type({i + 1})"), "stroke") else "?"
  })
}

// Each group has two pins, and so one thread.
fn with_groups(names: [Text]) -> Design {
  var design = empty_board()
  for i, some_names in names.chunks(72) {
    pins = some_names.flat_map(name => ["1", "2"].map(pin => Pin { name: pin, group: name }))
    design.add_part(Part { ..two_pin_part("U{i}", none, none), pins }, Pose { x: 2000, y: 1000 })
  }

  design
}

// No hues can be further apart than an even share of the circle.
fn expect_spread_out(names: [Text]) {
  hues = thread_colors(open_with(with_groups(names))).map(color => {
    (color.cut_last(' ').1 else "").replace(")", "").to_float() else panic("it ends with a hue")
  })

  expect hues.size == names.size
  for i, one in hues {
    expect hues[..i].all(other => {
      apart = (one - other).abs()
      min(apart, 360.0 - apart) >= 360.0 / F64(names.size) - 0.01
    })
  }
}

type Names = List<u16> where it.size <= 20

test "whatever the groups are called, their hues are as far apart as can be" (numbers: Names) {
  set_time_limit(120s)
  expect_spread_out(Set.of(numbers).map(number => "N{number}"))
}

test "the hues are spread out even with more groups than there are degrees" {
  set_time_limit(120s)
  expect_spread_out(List.filled_by(400, number => "N{number}"))
}

test "a group has the same color in the list as on the board" {
  tab = open_with(with_groups(["SDA", "GND", "CLK"]))
  tab.click("Connections")
  expect listed_colors(tab) == thread_colors(tab) and thread_colors(tab).size == 3
}
