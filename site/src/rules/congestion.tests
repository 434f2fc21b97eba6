import ./geometry { Point }
import ./groups { PinRef }

fn thread(group: Size, x1: Int, y1: Int, x2: Int, y2: Int) -> Thread {
  pin = PinRef { part: 0, pin: 0 }
  line = Segment { from: Point { x: x1, y: y1 }, to: Point { x: x2, y: y2 } }
  Thread { group, from: pin, to: pin, line, layer: :top }
}

test "a square counts each group once, and only if a thread really passes through it" {
  threads = [
    thread(0, 100, 100, 900, 900),
    thread(0, 600, 600, 600, 900),
    thread(1, -300, 600, 1400, 600),
    thread(2, 900, 100, 900, 200),
    thread(3, 550, 550, 700, 520),
  ]

  board = Board { name: "", width: 1000, height: 1000 }
  expect contested_squares(board, threads) == [Square { x: 500, y: 500, groups: 3 }]
}
