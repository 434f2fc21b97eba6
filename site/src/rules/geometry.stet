// Points, boxes and lines. Every length is a whole number of hundredths of a millimeter, so that
// touching and overlapping are told apart exactly. The y axis points up.
import ./limits { lengths }

pub type Length = Int where lengths.least <= it <= lengths.most

pub data Point { x: Int, y: Int }

// An upright rectangle.
pub data Area { center: Point, width: Length, height: Length }

pub data Segment { from: Point, to: Point }

// The claims' own measure, so that a slip in `squared_distance` can't change them too.
pub spec fn squared_length(from: Point, to: Point) -> Int {
  (across, up) = (to.x - from.x, to.y - from.y)
  across * across + up * up
}

pub fn squared_distance(a: Point, b: Point) -> Int {
  claim result == squared_length(a, b)

  (a.x - b.x) * (a.x - b.x) + (a.y - b.y) * (a.y - b.y)
}

// Rounded to the nearest unit.
pub fn distance(a: Point, b: Point) -> Int {
  F64(squared_distance(a, b)).sqrt().round().to_int() else panic("a distance is finite")
}

// Half of the extra goes on each side.
pub fn Area.grown_by(self, extra: Int) -> Area {
  Area { ..self, width: @width + extra, height: @height + extra }
}

// Areas that only touch don't overlap.
pub fn Area.overlaps(self, other: Area) -> Bool {
  2 * (@center.x - other.center.x).abs() < @width + other.width
    and 2 * (@center.y - other.center.y).abs() < @height + other.height
}

// Whether any of the area is inside the circle. All lengths are doubled, to keep halves whole.
pub fn Area.enters_circle(self, center: Point, diameter: Length) -> Bool {
  across = max(0, 2 * (@center.x - center.x).abs() - @width)
  up = max(0, 2 * (@center.y - center.y).abs() - @height)
  across * across + up * up < diameter * diameter
}

// Whether all of the area is in the rectangle from the origin to (width, height).
pub fn Area.is_within(self, width: Length, height: Length) -> Bool {
  @width <= 2 * @center.x <= 2 * width - @width and @height <= 2 * @center.y <= 2 * height - @height
}

// The square of twice the shortest way from one's edge to the other's, which is a whole number.
pub fn Area.squared_gap_to(self, other: Area) -> Int {
  across = max(0, 2 * (@center.x - other.center.x).abs() - @width - other.width)
  up = max(0, 2 * (@center.y - other.center.y).abs() - @height - other.height)
  across * across + up * up
}

// That way's length. It's rounded up, so that a gap that's over a limit is never reported as within
// it.
pub fn Area.gap_to(self, other: Area) -> Int {
  claim result >= 0
  claim every limit: Length {
    (result <= limit) == (@squared_gap_to(other) <= 4 * limit * limit)
  }

  squared = @squared_gap_to(other)
  if squared == 0 { 0 } else { (squared - 1).isqrt() / 2 + 1 }
}

// 1 if the point is to the left of the line, -1 if it's to the right, and 0 if it's on it.
pub fn Segment.side_of(self, x: Int, y: Int) -> Int {
  ((@to.x - @from.x) * (y - @from.y) - (@to.y - @from.y) * (x - @from.x)).sign()
}

// Whether the two have a point in common. Touching counts, since two tracks can't do that either.
pub fn Segment.meets(self, other: Segment) -> Bool {
  ranges_meet(@from.x, @to.x, other.from.x, other.to.x)
    and ranges_meet(@from.y, @to.y, other.from.y, other.to.y)
    and @side_of(other.from.x, other.from.y) * @side_of(other.to.x, other.to.y) <= 0
    and other.side_of(@from.x, @from.y) * other.side_of(@to.x, @to.y) <= 0
}

fn ranges_meet(a: Int, b: Int, c: Int, d: Int) -> Bool {
  min(a, b) <= max(c, d) and min(c, d) <= max(a, b)
}

spec fn is_inside(point: Point, area: Area) -> Bool {
  -area.width < 2 * (point.x - area.center.x) < area.width
    and -area.height < 2 * (point.y - area.center.y) < area.height
}

// What `overlaps`, `is_within` and `enters_circle` mean, point by point.
pub proof fn tests_miss_no_point(
  area: Area,
  other: Area,
  center: Point,
  size: Length,
  point: Point,
) {
  require is_inside(point, area)
  claim if is_inside(point, other) { area.overlaps(other) }
  claim if area.is_within(other.width, other.height) {
    0 < point.x < other.width and 0 < point.y < other.height
  }

  spec across = 2 * (point.x - center.x)
  spec up = 2 * (point.y - center.y)
  claim if across * across + up * up < size * size { area.enters_circle(center, size) }

  squares_grow(max(0, 2 * (area.center.x - center.x).abs() - area.width), across)
  squares_grow(max(0, 2 * (area.center.y - center.y).abs() - area.height), up)
}

proof fn squares_grow(near: Int, far: Int) {
  require 0 <= near and (near <= far or near <= -far)
  claim near * near <= far * far
}
