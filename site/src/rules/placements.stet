// The positions and sides of all the parts, as they're exported.
import csv
import fields
import ./design { Design }
import ./millimeters { Millimeters }

pub data Placement {
  name: Text,
  description: Text,
  x: Millimeters,
  y: Millimeters,
  rotation: Int,
  side: Text,
}

pub Placement is fields.Fields

pub fn placements_of(design: Design) -> List<Placement> {
  claim result.size == design.parts.size
  claim every i in 0..result.size {
    (row, pose) = (result[i], design.poses[i])
    row.name == design.parts[i].name
      and row.description == design.parts[i].description
      and row.x.units == pose.x
      and row.y.units == pose.y
      and row.rotation == pose.turn.degrees
      and row.side == pose.side.name
  }

  var rows = List<Placement>()
  for i, part in design.parts {
    pose = design.poses[i]
    rows.push(Placement {
      name: part.name,
      description: part.description,
      x: Millimeters.units(pose.x),
      y: Millimeters.units(pose.y),
      rotation: pose.turn.degrees,
      side: pose.side.name,
    })
  }

  rows
}

pub fn to_csv(placements: [Placement]) -> Text {
  var writer = csv.Writer.for_people(',')
  writer.write_row(["Designator", "Description", "X (mm)", "Y (mm)", "Rotation", "Side"])
  for it in placements {
    cells: List<Text> = [it.name, it.description, "{it.x}", "{it.y}", "{it.rotation}", it.side]
    writer.write_row(cells)
  }

  // Without this mark, Excel garbles a description such as "10 µF". Other programs may take it for
  // part of the first heading, so it's left out where it can be.
  text = writer.take_text()
  if text.bytes.all(byte => byte < 128) { text } else { "\u{feff}{text}" }
}
