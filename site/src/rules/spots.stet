// The places that are worth trying for a move.
import ./board { Board }
import ./geometry { Area, Length, Point }

const steps_along = 30
const least_steps_across = 4
const steps_in_bounds = 8

// A sweep follows at most this many of the obstacles' edges. That's all of them for one part among
// a hundred, but a large cluster has an obstacle for each of its parts and each of the others.
const most_edges = 200

// The centers at which a part would be near something. It's a rectangle, and all that's within a
// certain reach of it. Its lengths are doubled, to keep halves whole.
pub type Zone { left: Int, right: Int, bottom: Int, top: Int, squared_reach: Int = 0 }

// Where the area can be moved by, and be on the board.
pub fn Zone.on_board(board: Board, area: Area) -> Zone {
  (x, y) = (2 * area.center.x, 2 * area.center.y)
  Zone {
    left: area.width - x,
    right: 2 * board.width - area.width - x,
    bottom: area.height - y,
    top: 2 * board.height - area.height - y,
  }
}

// Where it can be moved by, and have at most this `squared_gap_to` the fixed one.
pub fn Zone.near(fixed: Area, area: Area, squared_gap: Int) -> Zone {
  Zone { ..Zone.crowding(fixed, area, 1), squared_reach: squared_gap }
}

// Where it would have less than this room, which is doubled, both across and up.
pub fn Zone.crowding(fixed: Area, area: Area, room: Int) -> Zone {
  (x, y) = (2 * (fixed.center.x - area.center.x), 2 * (fixed.center.y - area.center.y))
  across = fixed.width + area.width + room - 1
  up = fixed.height + area.height + room - 1
  Zone { left: x - across, right: x + across, bottom: y - up, top: y + up }
}

// Both ends are included.
data Span { first: Int, last: Int }

fn Span.has(self, at: Int) -> Bool { @first <= at <= @last }

fn halved(from: Int, to: Int) -> Span {
  Span { first: -(-from).floor_div(2), last: to.floor_div(2) }
}

fn shared_by(spans: [Span]) -> Span {
  Span {
    first: spans.map(span => span.first).max() else panic("the board is always a bound"),
    last: spans.map(span => span.last).min() else panic("the board is always a bound"),
  }
}

// What it covers from left to right.
fn Zone.breadth(self) -> Span {
  reach = @squared_reach.isqrt()
  halved(@left - reach, @right + reach)
}

// What it covers of an upright line, which has to be within its breadth.
fn Zone.cut_at(self, x: Int) -> Span {
  across = max(0, max(@left - 2 * x, 2 * x - @right))
  reach = (@squared_reach - across * across).isqrt()
  halved(@bottom - reach, @top + reach)
}

pub fn Zone.has(self, spot: Point) -> Bool {
  @breadth().has(spot.x) and @cut_at(spot.x).has(spot.y)
}

fn Zone.transposed(self) -> Zone {
  Zone { ..self, left: @bottom, right: @top, bottom: @left, top: @right }
}

// Spots all over the board, in all of the bounds. The outermost are on the bounds' edges, so that
// there are some however narrowly a part fits. Each spot costs more to try for more parts, so a
// large cluster gets fewer.
pub fn grid_spots(board: Board, bounds: [Zone], part_count: Size) -> List<Point> {
  (shorter, longer) = (min(board.width, board.height), max(board.width, board.height))
  finest = min(longer / steps_along, shorter / least_steps_across).round_up(50)
  spacing = finest * max(1, (part_count / 2).isqrt())
  columns = lanes(shared_by(bounds.map(zone => zone.breadth())), spacing)
  rows = lanes(shared_by(bounds.map(zone => zone.transposed().breadth())), spacing)
  columns.flat_map(x => rows.map(y => Point { x, y }))
}

// The span's ends, and each multiple of `spacing` between them.
fn lanes(span: Span, spacing: Int) -> List<Int> {
  if span.first > span.last { return [] }
  var found: List<Int> = [span.first]
  for step in span.first.floor_div(spacing) + 1..=span.last.ceil_div(spacing) {
    if found.last() != span.last { found.push(min(step * spacing, span.last)) }
  }

  found
}

test lanes {
  Span { first: 200, last: 800 }, 250 => [200, 250, 500, 750, 800]
  Span { first: 526, last: 574 }, 300 => [526, 574]
  Span { first: 501, last: 501 }, 250 => [501]
  Span { first: 501, last: 499 }, 250 => []
}

// Spots round the rim of what's in all of the bounds and none of the obstacles. They include each
// corner that has a straight edge, so a pocket is found however small it is.
pub fn snug_spots(bounds: [Zone], obstacles: [Zone]) -> List<Point> {
  by_rows = sweep(bounds.map(zone => zone.transposed()), obstacles.map(zone => zone.transposed()))
  Set.of(sweep(bounds, obstacles) + by_rows.map(it => Point { x: it.y, y: it.x })).map(it => it)
}

// Goes up some lines, and takes both ends of each free stretch.
fn sweep(bounds: [Zone], obstacles: [Zone]) -> List<Point> {
  breadth = shared_by(bounds.map(zone => zone.breadth()))
  height = shared_by(bounds.map(zone => zone.transposed().breadth()))
  near = obstacles.filter(zone => {
    up = zone.transposed().breadth()
    up.first <= height.last and height.first <= up.last
  })

  breadths = near.map(zone => zone.breadth())
  spacing = max(1, (breadth.last - breadth.first) / steps_in_bounds)
  edges = Set.of(just_outside(breadths).filter(x => breadth.has(x))).map(x => x)
  var found = List<Point>()
  for x in lanes(breadth, spacing) + thinned(edges.sorted(), most_edges) {
    allowed = shared_by(bounds.map(zone => zone.cut_at(x)))
    var blocked = List<Span>()
    for i, zone in near {
      if breadths[i].has(x) { blocked.push(zone.cut_at(x)) }
    }

    for y in [allowed.first, allowed.last] + just_outside(blocked) {
      if allowed.has(y) and not blocked.any(span => span.has(y)) { found.push(Point { x, y }) }
    }
  }

  found
}

fn just_outside(spans: [Span]) -> List<Int> {
  spans.flat_map(span => [span.first - 1, span.last + 1])
}

// No more than `most` of them, taken at even steps.
pub fn thinned<T: Copy + Owned>(items: [T], most: Int) -> List<T> {
  count = min(items.size, most)
  List.filled_by(count, i => items[i * items.size / count])
}

expect thinned([1, 2, 3, 4, 5, 6, 7], 3) == [1, 3, 5] and thinned([1, 2], 3) == [1, 2]
