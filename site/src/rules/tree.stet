// The shortest tree of straight lines that joins some points, by Prim's algorithm.
import ./geometry { Point, squared_distance, squared_length }

part proofs/tree

// A line between two points, by their places in the list.
pub data Link { from: Size, to: Size }

// The tree grows from point 0, and each link brings in the point at its `to` end.
spec fn is_joined(point: Int, links: [Link]) -> Bool {
  point == 0 or any link in links { link.to == point }
}

// Whether `link` leads from the tree so far to a new point, and no shorter line would do that.
spec fn is_best_next(link: Link, earlier: [Link], points: [Point]) -> Bool {
  link.from < points.size
    and link.to < points.size
    and is_joined(link.from, earlier)
    and not is_joined(link.to, earlier)
    and every inside in 0..points.size {
      every outside in 0..points.size {
        if is_joined(inside, earlier) and not is_joined(outside, earlier) {
          squared_length(points[link.from], points[link.to])
            <= squared_length(points[inside], points[outside])
        }
      }
    }
}

// The links join all the points up. Any tree's lines can be listed in this way.
pub spec fn spans(links: [Link], points: [Point]) -> Bool {
  (every i, link in links {
    link.from < points.size and link.to < points.size and is_joined(link.from, links[..i])
  }) and every point in 0..points.size { is_joined(point, links) }
}

pub spec fn is_long(link: Link, points: [Point], limit: Int) -> Bool {
  link.from < points.size
    and link.to < points.size
    and squared_length(points[link.from], points[link.to]) > limit
}

// For any length, no other tree has fewer lines that are longer than that. `has_least_total` shows
// that none has a smaller total either.
pub spec fn is_shortest(links: [Link], points: [Point]) -> Bool {
  every other: List<Link> {
    every limit: Int {
      if spans(other, points) {
        links.count(link => is_long(link, points, limit))
          <= other.count(link => is_long(link, points, limit))
      }
    }
  }
}

pub fn shortest_tree(points: [Point]) -> List<Link> {
  claim result.size == max(points.size - 1, 0)
  claim every point in 0..points.size { is_joined(point, result) }
  claim every i in 0..result.size { is_best_next(result[i], result[..i], points) }
  claim spans(result, points)
  claim is_shortest(result, points) by { prim_is_shortest(result, points) }

  var links = List<Link>()
  if points.is_empty() { return links }

  var joined = List.filled(points.size, false)
  var offers = points.map(point => Offer { from: 0, cost: squared_distance(points[0], point) })
  joined[0] = true
  loop {
    invariant joined.size == offers.size == points.size
    invariant joined.count(is_in => is_in) == links.size + 1
    invariant every point in 0..points.size { joined[point] == is_joined(point, links) }
    invariant are_best_offers(offers, joined, points)
    invariant every i in 0..links.size { is_best_next(links[i], links[..i], points) }

    to = cheapest_outside(offers, joined) else return links
    links.push(Link { from: offers[to].from, to })
    join(to, points, edit joined, edit offers)
  }
}

// The shortest line from the tree to one point. `cost` is the square of its length.
data Offer { from: Size, cost: Int }

spec fn is_best_offer(offer: Offer, to: Point, joined: [Bool], points: [Point]) -> Bool {
  offer.from < points.size
    and joined[offer.from]
    and offer.cost == squared_length(points[offer.from], to)
    and every from in 0..points.size {
      if joined[from] { offer.cost <= squared_length(points[from], to) }
    }
}

spec fn are_best_offers(offers: [Offer], joined: [Bool], points: [Point]) -> Bool {
  every to in 0..points.size { is_best_offer(offers[to], points[to], joined, points) }
}

fn cheapest_outside(offers: [Offer], joined: [Bool]) -> Size? {
  proved require offers.size == joined.size
  claim if result is some(best) { best < joined.size and not joined[best] }
  claim every i in 0..joined.size {
    joined[i] or (result is some(best) and offers[best].cost <= offers[i].cost)
  }

  var cheapest: Size? = none
  for point in 0..joined.size {
    invariant if cheapest is some(best) { best < joined.size and not joined[best] }
    invariant every i in 0..point {
      joined[i] or (cheapest is some(best) and offers[best].cost <= offers[i].cost)
    }

    if joined[point] { continue }
    if cheapest is some(best) and offers[best].cost <= offers[point].cost { continue }
    cheapest = point
  }

  cheapest
}

fn join(point: Size, points: [Point], edit joined: List<Bool>, edit offers: List<Offer>) {
  proved require point < points.size and joined.size == offers.size == points.size
  proved require are_best_offers(offers, joined, points)
  claim offers.size == points.size and are_best_offers(offers, joined, points)

  joined[point] = true
  for to in 0..points.size {
    invariant offers.size == points.size
    invariant every i in 0..to { is_best_offer(offers[i], points[i], joined, points) }
    invariant every i in to..points.size { offers[i] == (old offers)[i] }

    cost = squared_distance(points[point], points[to])
    if cost < offers[to].cost { offers[to] = Offer { from: point, cost } }
  }
}
