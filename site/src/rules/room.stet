// The space that a suggestion leaves between two parts. It's doubled, to keep halves whole.
import ./design { Design }
import ./geometry { Length }

const elbow_room = 50

// What any two parts get, unless they have to stay closer.
pub const usual_room = 2 * elbow_room

// As much of that as their limit allows. Parts of odd sizes can't be exactly at the limit, so it
// stops half a unit short.
pub fn best_room(design: Design, one: Size, other: Size) -> Int {
  limit = limit_between(design, one, other) else return usual_room
  (2 * limit - 1).clamp(0, usual_room)
}

// A limit under the usual room outranks it, so those two parts may even touch.
pub fn least_room(design: Design, one: Size, other: Size) -> Int {
  if limit_between(design, one, other) is some(limit) and limit < elbow_room { return 0 }
  best_room(design, one, other)
}

fn limit_between(design: Design, one: Size, other: Size) -> Length? {
  design.close_pairs.first_where(pair => pair.partner_of(one) == other)?.max_gap
}
