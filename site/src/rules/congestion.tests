import random
import ./board { BoardSize }
import ./geometry { Point }
import ./groups { PinRef }

fn thread(group: Size, x1: Int, y1: Int, x2: Int, y2: Int) -> Thread {
  pin = PinRef { part: 0, pin: 0 }
  line = Segment { from: Point { x: x1, y: y1 }, to: Point { x: x2, y: y2 } }
  Thread { group, from: pin, to: pin, line, layer: :top }
}

test "a square counts each group once, and only if a thread really passes through it" {
  threads = [
    thread(0, 100, 100, 900, 900),
    thread(0, 600, 600, 600, 900),
    thread(1, -300, 600, 1400, 600),
    thread(2, 900, 100, 900, 200),
    thread(3, 550, 550, 700, 520),
  ]

  board = Board { name: "", width: 1000, height: 1000 }
  expect contested_squares(board, threads) == [Square { x: 500, y: 500, groups: 3 }]
}

test "squares grow by 2.5 mm for each 100 mm of the longer side" {
  for (longer, size) in [
    (10_000, 250), (10_001, 500), (20_000, 500), (20_001, 750), (50_000, 1250),
  ] {
    expect square_size(Board { name: "", width: longer, height: 1000 }) == size
    expect square_size(Board { name: "", width: 1000, height: longer }) == size
  }
}

test "on a large board, threads 4 mm apart share a square, even one that overhangs the edge" {
  threads = [
    thread(0, 20_300, 800, 20_800, 800),
    thread(1, 20_700, 1200, 21_100, 1200),
    thread(2, 21_050, 1400, 21_050, 2000),
  ]

  board = Board { name: "", width: 21_100, height: 3000 }
  expect contested_squares(board, threads)
    == [Square { x: 20_250, y: 750, groups: 2 }, Square { x: 21_000, y: 750, groups: 2 }]
}

test "a thread that runs just inside a square's edge is counted in it" {
  board = Board { name: "", width: 1000, height: 1000 }
  upward = [thread(0, 249, 0, 250, 900), thread(1, 100, 300, 100, 400)]
  expect contested_squares(board, upward) == [Square { x: 0, y: 250, groups: 2 }]
  across = [thread(0, 0, 250, 900, 249), thread(1, 300, 100, 400, 100)]
  expect contested_squares(board, across) == [Square { x: 250, y: 0, groups: 2 }]
}

// The columns and rows that a line visits. It walks the line in steps so small that it meets each
// grid line at an even one, and looks at each such meeting, and a step to either side.
fn visited(line: Segment, size: Int) -> List<(Int, Int)> {
  (across, up) = (line.to.x - line.from.x, line.to.y - line.from.y)
  steps = 2 * max(across.abs(), 1) * max(up.abs(), 1)
  var meetings: List<Int> = [0, steps]
  for grid_line in 0..=40 {
    if across != 0 {
      meetings.push((grid_line * size - line.from.x) * steps / across)
    }

    if up != 0 { meetings.push((grid_line * size - line.from.y) * steps / up) }
  }

  meetings
    .flat_map(step => [step - 1, step, step + 1])
    .filter(step => 0 <= step <= steps)
    .map(
      step => (
        (line.from.x * steps + across * step).floor_div(size * steps),
        (line.from.y * steps + up * step).floor_div(size * steps),
      )
    )
}

// Most are on a grid line or next to one, and some are off the board.
fn coordinate(edit rng: random.Rng, room: Int, size: Int) -> Int {
  (rng.below(room / size + 4) - 1) * size + [0, 0, -1, 1, rng.below(size)][rng.below(5)]
}

test "the shading agrees with walking each thread, on a board of any size" (
  width: BoardSize,
  height: BoardSize,
  seed: u32,
) {
  board = Board { name: "", width, height }
  size = square_size(board)
  var rng = random.new(seed), threads = List<Thread>(), groups_at = Map<(Int, Int), Set<Int>>()
  for i in 0..8 {
    (x1, x2) = (coordinate(edit rng, width, size), coordinate(edit rng, width, size))
    (y1, y2) = (coordinate(edit rng, height, size), coordinate(edit rng, height, size))
    threads.push(thread(i / 2, x1, y1, x2, y2))
    for cell in visited(threads[i].line, size) { groups_at.get_or_insert(cell, Set()).add(i / 2) }
  }

  expected = groups_at
    .map((cell, groups) => Square { x: cell.0 * size, y: cell.1 * size, groups: groups.size })
    .filter(square => square.groups > 1 and 0 <= square.x < width and 0 <= square.y < height)
  expect contested_squares(board, threads) == expected.sorted_by(square => (square.y, square.x))
}
