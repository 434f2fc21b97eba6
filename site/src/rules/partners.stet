// Moves by hand that take a part's close partners along.
import ./clusters { cluster_of }
import ./design { Design }

// The parts that go along with this one. A pinned part goes nowhere, so it has none and is none.
pub fn partners_of(design: Design, part: Size) -> List<Size> {
  if design.parts[part].is_pinned { return [] }
  cluster_of(design, part).filter(member => member != part)
}
