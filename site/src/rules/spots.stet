// The places that are worth trying for a move.
import ./board { Board }
import ./geometry { Area, Length, Point }

const steps_along = 30
const least_steps_across = 4

// Centers for the area, spread over the whole board. Those at the edges are pulled in, so that
// there are some however narrowly it fits.
pub fn grid_spots(board: Board, area: Area) -> List<Point> {
  (shorter, longer) = (min(board.width, board.height), max(board.width, board.height))
  spacing = min(longer / steps_along, shorter / least_steps_across).round_up(50)
  rows = lanes(board.height, area.height, spacing)
  lanes(board.width, area.width, spacing).flat_map(x => rows.map(y => Point { x, y }))
}

// The first and the last touch the board's edges.
fn lanes(room: Length, size: Length, spacing: Int) -> List<Int> {
  half = (size + 1) / 2
  if 2 * half > room { return [] }
  var found: List<Int> = [half]
  for step in 1..=room.ceil_div(spacing) {
    lane = (step * spacing).clamp(half, room - half)
    if found.last() != lane { found.push(lane) }
  }

  found
}

test lanes {
  1000, 400, 250  => [200, 250, 500, 750, 800]
  1100, 1051, 300 => [526, 574]
  1000, 1000, 250 => [500]
  1000, 1001, 250 => []
}
