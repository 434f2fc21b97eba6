fn area(x: Int, y: Int, width: Length, height: Length) -> Area {
  Area { center: Point { x, y }, width, height }
}

fn line(x1: Int, y1: Int, x2: Int, y2: Int) -> Segment {
  Segment { from: Point { x: x1, y: y1 }, to: Point { x: x2, y: y2 } }
}

expect distance(Point { x: 1, y: 1 }, Point { x: -2, y: 5 }) == 5
expect distance(Point { x: 0, y: 0 }, Point { x: 2, y: 2 }) == 3

test "areas may touch, but half a unit more is an overlap" {
  expect not area(0, 0, 10, 4).overlaps(area(10, 0, 10, 4))
  expect area(0, 0, 11, 4).overlaps(area(10, 0, 10, 4))
  expect not area(0, 0, 11, 4).overlaps(area(10, 4, 10, 4))
}

test "a circle is round, so an area can sit by its corner" {
  origin = Point { x: 0, y: 0 }
  expect not area(40, 50, 20, 20).enters_circle(origin, 100)
  expect area(40, 49, 20, 20).enters_circle(origin, 100)
  expect area(0, 0, 900, 900).enters_circle(origin, 100)
}

test "an area may reach the outline, and go no further" {
  expect area(5, 28, 10, 4).is_within(50, 30)
  expect not area(4, 28, 10, 4).is_within(50, 30)
  expect not area(5, 29, 10, 4).is_within(50, 30)
}

test "a gap is measured between edges" {
  expect area(0, 0, 10, 10).gap_to(area(40, 50, 10, 10)) == 50
  expect area(0, 0, 10, 10).gap_to(area(11, 11, 10, 10)) == 2
  expect area(0, 0, 10, 10).gap_to(area(3, 3, 10, 10)) == 0
}

test "lines meet if they cross, touch or run along each other" {
  expect line(0, 0, 4, 4).meets(line(0, 4, 4, 0))
  expect line(0, 0, 4, 0).meets(line(2, 0, 2, 5))
  expect line(0, 0, 4, 0).meets(line(3, 0, 9, 0))
  expect not line(0, 0, 4, 0).meets(line(5, 0, 9, 0))
  expect not line(0, 0, 4, 4).meets(line(3, 0, 3, 2))
}
