// A component: its size, its pins and what they connect to. Where it sits is a separate Pose.
import ./geometry { Area, Point }
import ./limits { part_sizes }
import ./pose { Pose }

pub const max_pins = 144

// As a field counts them, in UTF-16.
pub const longest_part_name = 12

pub type PartSize = Int where part_sizes.least <= it <= part_sizes.most

// A kind only chooses how a part is drawn, and the letter that its name usually starts with.
pub table Kind | label: Str  | prefix: Str {
  chip         | "Chip"      | "U"
  connector    | "Connector" | "J"
  resistor     | "Resistor"  | "R"
  capacitor    | "Capacitor" | "C"
  light        | "LED"       | "D"
  crystal      | "Crystal"   | "Y"
  button       | "Button"    | "SW"
}

pub table PinLayout | label: Str              | edge_count: Int {
  one_edge          | "Along one edge"        | 1
  two_edges         | "On the left and right" | 2
  four_edges        | "On all four edges"     | 4
}

// Pins that name the same group are connected, so no pin can be in two groups.
pub data Pin { name: Text, group: Text? = none }

pub data Part {
  name: Text,
  description: Text = "",
  kind: Kind,
  width: PartSize,
  height: PartSize,
  layout: PinLayout,
  pins: List<Pin>,
  is_pinned: Bool = false,
} where pins.size <= max_pins

pub fn Part.area(self, pose: Pose) -> Area {
  match pose.turn {
    :upright | :half => Area { center: pose.center(), width: @width, height: @height }
    :quarter | :three_quarters => Area { center: pose.center(), width: @height, height: @width }
  }
}

// A pin's copper, measured from the center of an upright part.
pub data Pad { center: Point, width: Int, height: Int }

const deepest_pad = 130

// How far a pad reaches in from the edge of a part that's this size across.
pub fn pad_depth(across: PartSize) -> Int { min(across / 4, deepest_pad) }

type Edge = left | bottom | right | top

fn PinLayout.edge(self, index: Int) -> Edge {
  match self {
    :one_edge => :bottom
    :two_edges => Edge.all[2 * index]
    :four_edges => Edge.all[index]
  }
}

// Pins are spread evenly just inside the outline, and numbered counterclockwise as on a real chip.
pub fn Part.pad(self, pin: Size) -> Pad {
  require pin < @pins.size
  claim 2 * result.center.x.abs() < @width and 2 * result.center.y.abs() < @height

  per_edge = @pins.size.ceil_div(@layout.edge_count)
  edge = @layout.edge(pin / per_edge)
  (span, reach) = if edge is :left | :right { (@height, @width) } else { (@width, @height) }
  depth = pad_depth(reach)

  // With pins on every edge, the corners are left free.
  room = if @layout == :four_edges { span - 2 * pad_depth(span) } else { span }
  along = room * (2 * (pin % per_edge) + 1 - per_edge) / (2 * per_edge)
  breadth = min(room * 2 / (3 * per_edge), 150)
  out = (reach - depth) / 2
  match edge {
    :left => Pad { center: Point { x: -out, y: -along }, width: depth, height: breadth }
    :bottom => Pad { center: Point { x: along, y: -out }, width: breadth, height: depth }
    :right => Pad { center: Point { x: out, y: along }, width: depth, height: breadth }
    :top => Pad { center: Point { x: -along, y: out }, width: breadth, height: depth }
  }
}
