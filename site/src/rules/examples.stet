// Boards to start from. Their parts are made up, and are scattered so that there's work to do.
import ./board { Board, BoardSize, Screw }
import ./design { Design }
import ./part { Kind, Part, PartSize, Pin, PinLayout }
import ./pose { Pose }

pub fn empty_board() -> Design {
  Design { board: with_corner_screws("New board", 5000, 3500) }
}

pub fn weather_badge() -> Design {
  placed: List<(Part, Pose)> = [
    (connector("J1", "Power socket", 1000, "VBUS GND"), Pose { x: 250, y: 2100, turn: :quarter }),
    (
      connector("J2", "Debug header", 1300, "3V3 CLK DIO RST GND"),
      Pose { x: 4200, y: 250, turn: :half },
    ),
    (controller(), Pose { x: 3100, y: 2200, turn: :half }),
    (part("U2", "Regulator", :chip, 600, 500, "VBUS GND - 3V3"), Pose { x: 4900, y: 3000 }),
    (
      part("U3", "Humidity sensor", :chip, 600, 600, "SCL SDA INT GND - 3V3"),
      Pose { x: 1400, y: 1200 },
    ),
    (part("Y1", "Crystal", :crystal, 600, 300, "XIN XOUT"), Pose { x: 4150, y: 1600 }),
    (part("SW1", "Reset button", :button, 700, 500, "RST GND"), Pose { x: 1550, y: 3400 }),
    (small("C1", "Input capacitor", :capacitor, "VBUS GND"), Pose { x: 4800, y: 3550 }),
    (small("C2", "Bypass capacitor", :capacitor, "3V3 GND"), Pose { x: 2300, y: 650 }),
    (small("R1", "Clock pull-up", :resistor, "SCL 3V3"), Pose { x: 5200, y: 1300 }),
    (small("R2", "Data pull-up", :resistor, "SDA 3V3"), Pose { x: 2600, y: 3600 }),
    (small("R3", "Rain LED resistor", :resistor, "RAIN LED1"), Pose { x: 1500, y: 2400 }),
    (small("R4", "Sun LED resistor", :resistor, "SUN LED2"), Pose { x: 3700, y: 3400 }),
    (small("D1", "Rain LED", :light, "LED1 GND"), Pose { x: 5400, y: 2100 }),
    (small("D2", "Sun LED", :light, "LED2 GND"), Pose { x: 3100, y: 1000 }),
  ]

  var design = Design { board: with_corner_screws("Weather badge", 6000, 4200) }
  for item in placed { design.add_part(item.0, item.1) }
  keep_close(edit design, "U1", "Y1", 300)
  keep_close(edit design, "U1", "C2", 200)
  keep_close(edit design, "U2", "C1", 300)
  design
}

fn keep_close(edit design: Design, one: Str, other: Str, max_gap: Int) {
  (some(first), some(second)) = (design.find(one), design.find(other)) else panic("no such part")
  design.keep_close(first, second, max_gap)
}

fn with_corner_screws(name: Str, width: BoardSize, height: BoardSize) -> Board {
  inset = 400
  var screws = List<Screw>()
  for y in [inset, height - inset] {
    for x in [inset, width - inset] { screws.push(Screw { x, y }) }
  }

  Board { name, width, height, screws }
}

// Each word of `pins` names both a pin and its group, and "-" is a pin that isn't connected.
fn part(
  name: Str,
  description: Str,
  kind: Kind,
  width: PartSize,
  height: PartSize,
  pins: Str,
) -> Part {
  named = pins.words().list().map(word => {
    if word == "-" { Pin { name: "NC" } } else { Pin { name: word, group: "{word}" } }
  })

  Part { name, description, kind, width, height, layout: :two_edges, pins: named }
}

fn small(name: Str, description: Str, kind: Kind, pins: Str) -> Part {
  part(name, description, kind, 440, 220, pins)
}

fn connector(name: Str, description: Str, width: PartSize, pins: Str) -> Part {
  Part {
    ..part(name, description, :connector, width, 500, pins),
    layout: :one_edge,
    is_pinned: true,
  }
}

fn controller() -> Part {
  pins = "3V3 GND - RAIN CLK DIO RST SUN INT SDA SCL TX RX XOUT XIN AREF"
  var chip = part("U1", "Microcontroller", :chip, 1100, 1100, pins)
  chip.layout = :four_edges
  for edit pin in chip.pins {
    if pin.name is "TX" | "RX" | "AREF" { pin.group = none }
  }

  chip
}
