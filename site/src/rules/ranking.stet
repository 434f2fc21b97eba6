// Compares the arrangements that were kept, as they'd be with today's parts and connections.
import ./arrangement { with_pinned_parts_in_place }
import ./design { Arrangement, Design }
import ./names { unused_name }
import ./pose { Pose }
import ./problems { problems_of }
import ./wiring { Circuit, Effort, Thread }

pub data Standing {
  key name: Text,
  poses: List<Pose>,
  threads: List<Thread>,
  effort: Effort,
  problem_count: Int,
}

// A part that's pinned now stays where it is, and every other goes where it was.
spec fn is_way_back(design: Design, kept: [Pose], poses: [Pose]) -> Bool {
  poses.size == design.parts.size and kept.size == poses.size and every i, part in design.parts {
    poses[i] == if part.is_pinned { design.poses[i] } else { kept[i] }
  }
}

// The best comes first. One with fewer problems beats one that only has shorter threads.
pub fn rank_kept(design: Design) -> List<Standing> {
  claim is_permutation(result.map(it => it.name), design.kept.map(it => it.name))
  claim every standing in result {
    any kept in design.kept {
      standing.name == kept.name and is_way_back(design, kept.poses, standing.poses)
    }
  }

  claim every i in 1..result.size {
    (better, worse) = (result[i - 1], result[i])
    better.problem_count < worse.problem_count
      or (better.problem_count == worse.problem_count
        and better.effort.total() <= worse.effort.total())
  }

  circuit = Circuit(design.parts)
  standings = design.kept.map(kept => {
    poses = with_pinned_parts_in_place(design, kept.poses)
    threads = circuit.threads(poses)
    Standing {
      name: kept.name,
      poses,
      threads,
      effort: Effort(threads),
      problem_count: problems_of(design, poses).size,
    }
  })

  standings.sorted_by(it => (it.problem_count, it.effort.total()))
}

pub spec fn has_distinct_names(kept: [Arrangement]) -> Bool {
  every later in 0..kept.size {
    every earlier in 0..later { kept[earlier].name != kept[later].name }
  }
}

pub fn keep_arrangement(edit design: Design) {
  claim identical(design, Design { ..old design, kept: design.kept })
  claim design.kept.size > 0
    and design.kept.last()?.poses == design.poses
    and design.kept[..design.kept.size - 1] == old design.kept
  claim if has_distinct_names(old design.kept) { has_distinct_names(design.kept) }

  name = unused_name("Try ", design.kept.map(it => it.name))

  // allow(slow-guard): This runs once for each edit.
  design.kept.push(Arrangement { name, poses: design.poses })
}

pub fn restore(edit design: Design, standing: Standing) {
  require standing.poses.size == design.parts.size
  claim identical(design, Design { ..old design, poses: design.poses })
  claim is_way_back(old design, standing.poses, design.poses)

  for part, pose in standing.poses { design.place(part, pose) }
}
