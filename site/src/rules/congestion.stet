// The board is cut into squares, and each counts the groups whose threads pass through it.
import ./board { Board }
import ./geometry { Segment }
import ./wiring { Thread }

// `x` and `y` are its bottom left corner.
pub data Square { x: Int, y: Int, groups: Int }

// 2.5 mm, or a multiple of that on a board that would have too many squares to draw.
pub fn square_size(board: Board) -> Int {
  claim result % 250 == 0 and 40 * (result - 250) < max(board.width, board.height) <= 40 * result

  250 * max(board.width, board.height).ceil_div(10_000)
}

// The squares that more than one group wants, on either side. Threads have to be in group order.
pub fn contested_squares(board: Board, threads: [Thread]) -> List<Square> {
  size = square_size(board)
  (columns, rows) = (board.width.ceil_div(size), board.height.ceil_div(size))
  var squares = List.filled_by(columns * rows, i => Square {
    x: i % columns * size,
    y: i / columns * size,
    groups: 0,
  })

  var last_group: List<Size?> = List.filled(squares.size, none)
  for thread in threads {
    (from, to) = (thread.line.from, thread.line.to)
    for row in max(0, min(from.y, to.y) / size)..min(rows, max(from.y, to.y).floor_div(size) + 1) {
      for column in max(0, min(from.x, to.x) / size)..min(
        columns,
        max(from.x, to.x).floor_div(size) + 1,
      ) {
        i = row * columns + column
        if last_group[i] == thread.group or not cuts(thread.line, squares[i], size) { continue }
        last_group[i] = thread.group
        squares[i].groups += 1
      }
    }
  }

  squares.filter(square => square.groups > 1)
}

// A line cuts a square that has corners on both sides of it. The top and right edges belong to the
// next squares, so of the four corners, only touching the bottom left one counts.
fn cuts(line: Segment, square: Square, size: Int) -> Bool {
  (right, top) = (square.x + size, square.y + size)
  sides = [
    line.side_of(square.x, square.y),
    line.side_of(right, square.y),
    line.side_of(square.x, top),
    line.side_of(right, top),
  ]

  sides[0] == 0 or (sides.has(1) and sides.has(-1))
}
