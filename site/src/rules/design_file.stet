// Reads a design that was saved. A file may have been edited by hand, and so may repeat what the
// page has only one of. That's mended, since refusing it would lose the whole board.
import json
import ./design { Arrangement, ClosePair, Design }
import ./names { unused_name }
import ./ranking { has_distinct_names }

pub fn read_design(text: Str) -> Design? {
  claim if result is some(design) { has_distinct_names(design.kept) }

  // Nothing else is mended, and no design is refused.
  claim match json.try_decode<Design>(text) {
    some(saved) => result is some(design)
      and (design.board, design.parts, design.poses) == (saved.board, saved.parts, saved.poses)
      and design.kept.map(it => it.poses) == saved.kept.map(it => it.poses)
    none => result is none
  }

  design = try json.try_decode<Design>(text)

  // allow(slow-guard): This runs once for each design that's read.
  Design { ..design, kept: told_apart(design.kept), close_pairs: tightest_of(design.close_pairs) }
}

fn told_apart(kept: [Arrangement]) -> List<Arrangement> {
  claim has_distinct_names(result)
  claim result.map(it => it.poses) == kept.map(it => it.poses)
  claim if has_distinct_names(kept) { result == kept }

  var named = List<Arrangement>()
  for arrangement in kept {
    var name = copy arrangement.name
    if named.any(it => it.name == name) {
      name = unused_name("{name} copy ", named.map(it => it.name) + kept.map(it => it.name))
    }

    named.push(Arrangement { name, poses: arrangement.poses })
  }

  named
}

// Of several limits on the same two parts, only the tightest matters.
fn tightest_of(pairs: [ClosePair]) -> List<ClosePair> {
  var tightest = Map<(Size, Size), ClosePair>()
  for pair in pairs {
    edit known = tightest.get_or_insert((pair.first, pair.second), pair)
    known.max_gap = min(known.max_gap, pair.max_gap)
  }

  tightest.values()
}
