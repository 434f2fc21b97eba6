// Measures an arrangement, which is a pose for each of a design's parts. It may be the design's
// own, one that was kept, or one that a suggestion would lead to.
import ./design { ClosePair, Design }
import ./geometry { Area }
import ./pose { Pose }

pub fn area_of(design: Design, poses: [Pose], part: Size) -> Area {
  design.parts[part].area(poses[part])
}

pub fn gap_of(design: Design, poses: [Pose], pair: ClosePair) -> Int {
  area_of(design, poses, pair.first).gap_to(area_of(design, poses, pair.second))
}

// The pair's gap as `squared_gap_to` gives it, which is exact where `gap_of` is rounded.
pub fn squared_gap_in(design: Design, poses: [Pose], pair: ClosePair) -> Int {
  area_of(design, poses, pair.first).squared_gap_to(area_of(design, poses, pair.second))
}

// The pair's limit in the same measure, which is the square of twice the length.
pub fn squared_limit_of(pair: ClosePair) -> Int { (2 * pair.max_gap) * (2 * pair.max_gap) }

// The most that a suggestion may leave: the limit, or the present gap if it's past that already.
pub fn squared_allowance_of(design: Design, pair: ClosePair) -> Int {
  max(squared_limit_of(pair), squared_gap_in(design, design.poses, pair))
}

// A kept arrangement as it would be on going back to it, which moves no part that's pinned now.
pub fn with_pinned_parts_in_place(design: Design, poses: [Pose]) -> List<Pose> {
  List.filled_by(poses.size, i => if design.parts[i].is_pinned {
    design.poses[i]
  } else {
    poses[i]
  })
}
