// A small grid makes ties and repeated points likely.
type Coordinate = Int where 0 <= it <= 12
type FewPoints = List<(Coordinate, Coordinate)> where it.size <= 6

fn length_between(a: Point, b: Point) -> F64 { F64(a.x - b.x).hypot(F64(a.y - b.y)) }

// Tries every way of giving each point but the first a parent, and measures those that are trees.
fn shortest_by_trying_all(points: [Point]) -> F64 {
  count = points.size
  if count < 2 { return 0.0 }
  var shortest = 1e9
  for choice in 0..count.pow(count - 1) {
    parents = List.filled_by(count, i => if i == 0 { 0 } else { choice / count.pow(i - 1) % count })
    var total = 0.0, is_tree = true
    for i in 0..count {
      total += length_between(points[i], points[parents[i]])
      var ancestor: Int = i
      for _ in 0..count { ancestor = parents[ancestor] }
      if ancestor != 0 { is_tree = false }
    }

    if is_tree { shortest = min(shortest, total) }
  }

  shortest
}

test "no tree is shorter" (pairs: FewPoints) {
  points = pairs.map(((x, y)) => Point { x, y })
  var total = 0.0
  for link in shortest_tree(points) { total += length_between(points[link.from], points[link.to]) }
  expect (total - shortest_by_trying_all(points)).abs() < 1e-9
}

test "a tree branches where that's shorter than a chain" {
  points = [(0, 0), (10, 0), (20, 0), (10, 9)].map(((x, y)) => Point { x, y })
  expect shortest_tree(points).map(link => (link.from, link.to)) == [(0, 1), (1, 3), (1, 2)]
}
