// Why Prim's rule gives the shortest tree.
//
// Pick any limit, and put the points in bands, in the order that they join the tree. Each line
// that's longer than the limit starts a new band. Any line between two bands is long, or the tree
// would have taken it. So another tree needs a long line to get into each band but the first.
part of tree

spec fn follows_prim(links: [Link], points: [Point]) -> Bool {
  every i in 0..links.size { is_best_next(links[i], links[..i], points) }
}

spec fn long_count(links: [Link], points: [Point], limit: Int) -> Int {
  links.count(link => is_long(link, points, limit))
}

spec fn band(point: Int, links: [Link], points: [Point], limit: Int) -> Int {
  claim 0 <= result <= long_count(links, points, limit)

  last = links.last() else return 0
  if last.to == point { return long_count(links, points, limit) }
  band(point, links[..links.size - 1], points, limit)
}

proof fn prim_is_shortest(links: [Link], points: [Point]) {
  require follows_prim(links, points)
  require every point in 0..points.size { is_joined(point, links) }
  claim is_shortest(links, points)

  prove every other: List<Link> {
    every limit: Int {
      if spans(other, points) {
        long_count(links, points, limit) <= long_count(other, points, limit)
      }
    }
  } by {
    has_fewest_long_lines(links, other, points, limit)
  }
}

proof fn has_fewest_long_lines(links: [Link], other: [Link], points: [Point], limit: Int) {
  require follows_prim(links, points) and spans(other, points)
  require every point in 0..points.size { is_joined(point, links) }
  claim long_count(links, points, limit) <= long_count(other, points, limit)

  bands_are_far_apart(links, points, limit)
  no_band_is_empty(links, points, limit)
  spec entered = other
    .filter(link => is_long(link, points, limit))
    .map(link => band(link.to, links, points, limit))
  long_lines_enter_bands(other, other.size, points, limit, links, entered)
  prove every point in 1..points.size {
    band(point, links, points, limit) == 0 or entered.has(band(point, links, points, limit))
  }

  spec wanted = range_list(1, long_count(links, points, limit) + 1)
  prove every number in 1..=long_count(links, points, limit) { entered.has(number) }
  pigeonhole(wanted, number => number, entered)
}

// A point is far from all that joined in a later band, and from all that haven't joined, unless
// it's in the latest band.
proof fn bands_are_far_apart(links: [Link], points: [Point], limit: Int) {
  require follows_prim(links, points)
  claim band(0, links, points, limit) == 0
  claim every early in 0..points.size {
    every late in 0..points.size {
      late_band = if is_joined(late, links) {
        band(late, links, points, limit)
      } else {
        long_count(links, points, limit)
      }

      if is_joined(early, links) and band(early, links, points, limit) < late_band {
        squared_length(points[early], points[late]) > limit
      }
    }
  }

  if links.size > 0 { bands_are_far_apart(links[..links.size - 1], points, limit) }
}

proof fn no_band_is_empty(links: [Link], points: [Point], limit: Int) {
  require follows_prim(links, points)
  claim every number in 1..=long_count(links, points, limit) {
    any link in links {
      link.to < points.size and band(link.to, links, points, limit) == number
    }
  }

  if links.size > 0 { no_band_is_empty(links[..links.size - 1], points, limit) }
}

proof fn long_lines_enter_bands(
  other: [Link],
  done: Int,
  points: [Point],
  limit: Int,
  links: [Link],
  entered: [Int],
) {
  require 0 <= done <= other.size and spans(other, points) and band(0, links, points, limit) == 0
  require every link in other {
    band(link.from, links, points, limit) == band(link.to, links, points, limit)
      or entered.has(band(link.to, links, points, limit))
  }

  claim every link in other[..done] {
    band(link.to, links, points, limit) == 0 or entered.has(band(link.to, links, points, limit))
  }

  if done > 0 {
    long_lines_enter_bands(other, done - 1, points, limit, links, entered)
  }
}

spec fn square_of(link: Link, points: [Point]) -> Int {
  claim result >= 0

  (some(from), some(to)) = (points.get(link.from), points.get(link.to)) else return 0
  squared_length(from, to)
}

// The square of a line of 10 km, which is far longer than any on a board.
const longest_square = 1_000_000_000_000_000_000

// No other tree's lines add up to less. `root` turns the square of a length into the length, to any
// precision. All that matters is that it starts at 0 and never falls.
pub proof fn has_least_total(links: [Link], other: [Link], points: [Point], root: fn(Int) -> Int) {
  require is_shortest(links, points) and spans(other, points)
  require every link in links + other { square_of(link, points) <= longest_square }
  require root(0) == 0 and every square: Int { square < 0 or root(square) <= root(square + 1) }
  claim links.sum(link => root(square_of(link, points)))
    <= other.sum(link => root(square_of(link, points)))

  capped_total_is_least(links, other, points, root, longest_square)
}

// The total, if no line counts for more than one whose square is `cap`.
spec fn capped_total(links: [Link], points: [Point], root: fn(Int) -> Int, cap: Int) -> Int {
  links.sum(link => root(min(square_of(link, points), cap)))
}

// Raising the cap by one adds the same to each line that's over it, and this tree has the fewest.
proof fn capped_total_is_least(
  links: [Link],
  other: [Link],
  points: [Point],
  root: fn(Int) -> Int,
  cap: Int,
) {
  require is_shortest(links, points) and spans(other, points) and cap >= 0
  require root(0) == 0 and every square: Int { square < 0 or root(square) <= root(square + 1) }
  claim capped_total(links, points, root, cap) <= capped_total(other, points, root, cap)

  if cap > 0 {
    capped_total_is_least(links, other, points, root, cap - 1)
    raising_the_cap(links, points, root, cap - 1)
    raising_the_cap(other, points, root, cap - 1)
  }
}

proof fn raising_the_cap(links: [Link], points: [Point], root: fn(Int) -> Int, cap: Int) {
  require cap >= 0
  claim capped_total(links, points, root, cap + 1)
    == capped_total(links, points, root, cap)
      + (root(cap + 1) - root(cap)) * long_count(links, points, cap)

  if links.size > 0 { raising_the_cap(links[..links.size - 1], points, root, cap) }
}
