import ./fixtures { crossed_design }
import ./part { Part }
import ./pose { Pose }

const header: List<Text> = ["Designator", "Description", "X (mm)", "Y (mm)", "Rotation", "Side"]

fn csv_with(name: Str, description: Str, pose: Pose = Pose { x: 500, y: 900 }) -> Text {
  var design = crossed_design()
  design.remove_part(2)
  design.remove_part(0)
  design.set_parts([Part { ..design.parts[0], name, description }])
  design.place(0, pose)
  to_csv(placements_of(design))
}

test "a board with no parts has just the header" {
  expect to_csv([]) == "Designator,Description,X (mm),Y (mm),Rotation,Side\r\n"
}

test "a comma, a quote or a line break stays inside its cell" {
  description = each("10k, 1%", `0.1" header`, `"`, "two\nlines", "two\r\nlines", " a; b ")
  expect csv.rows(csv_with("R,1", description), ',')
    == [header, ["R,1", description, "5.00", "9.00", "0", "top"]]
}

test "a spreadsheet won't run a name or a description as a formula" {
  row = csv.rows(csv_with("=1+1", "@SUM(A1)"), ',')[1]
  expect row[..2] == ["'=1+1", "'@SUM(A1)"]
}

test "a file that isn't plain ASCII says that it's UTF-8, or Excel would garble it" {
  expect csv_with("C1", "10 µF").starts_with("\u{feff}Designator,")
  expect csv_with("C1", "10 uF").starts_with("Designator,")
}

test "no text shifts a part's position or side to another cell" (
  name: Text,
  description: Text,
  pose: Pose,
) {
  rows = csv.rows(csv_with(name, description, pose: pose), ',')
  expect rows.size == 2 and rows[0] == header
  expect rows[1][2..] == [
    "{pose.x / 100}.{(pose.x % 100).zero_pad(2)}",
    "{pose.y / 100}.{(pose.y % 100).zero_pad(2)}",
    "{90 * Int(pose.turn)}",
    if pose.side == :top { "top" } else { "bottom" },
  ]
}
