// The bare board: its outline and its screws.
import ./geometry { Area, Length, Point }
import ./limits { board_sizes, clear_sizes }

pub type BoardSize = Int where board_sizes.least <= it <= board_sizes.most
pub type ClearSize = Int where clear_sizes.least <= it <= clear_sizes.most

// No part belongs in the circle round a screw, on either side of the board.
pub data Screw { x: Length, y: Length, clear_diameter: ClearSize = 600 }

pub fn Screw.center(self) -> Point { Point { x: @x, y: @y } }

pub fn Screw.is_blocked_by(self, area: Area) -> Bool {
  area.enters_circle(@center(), @clear_diameter)
}

pub data Board { name: Text, width: BoardSize, height: BoardSize, screws: List<Screw> = [] }

pub fn Board.holds(self, area: Area) -> Bool { area.is_within(@width, @height) }

// Whether the area is on the board and clear of every screw. Other parts may still be in the way.
pub fn Board.admits(self, area: Area) -> Bool {
  @holds(area) and not @screws.any(screw => screw.is_blocked_by(area))
}

// The nearest center at which the area is on the board. One that's too large for that is centered.
pub fn Board.pull_inside(self, area: Area) -> (Length, Length) {
  (fit(area.center.x, area.width, @width), fit(area.center.y, area.height, @height))
}

fn fit(center: Int, size: Length, room: Length) -> Length {
  half = (size + 1) / 2
  if 2 * half > room { room / 2 } else { center.clamp(half, room - half) }
}

// Each screw keeps its distance from the nearer edges, so one in a corner stays in that corner.
pub fn Board.resize(edit self, width: BoardSize, height: BoardSize) {
  for edit screw in @screws {
    screw.x = follow_edge(screw.x, @width, width)
    screw.y = follow_edge(screw.y, @height, height)
  }

  (@width, @height) = (width, height)
}

fn follow_edge(position: Length, before: Length, after: Length) -> Length {
  if 2 * position == before { return after / 2 }
  moved = if 2 * position > before { position + after - before } else { position }
  moved.clamp(0, after)
}

test "screws stay in their corners when the board is resized" {
  screws = [Screw { x: 300, y: 3700 }, Screw { x: 5700, y: 2000 }]
  var board = Board { name: "", width: 6000, height: 4000, screws }
  board.resize(8000, 3000)
  expect board.screws == [Screw { x: 300, y: 2700 }, Screw { x: 7700, y: 1500 }]
}

expect [fit(-5, 11, 100), fit(40, 11, 100), fit(99, 11, 100), fit(0, 300, 100)] == [6, 40, 94, 50]
