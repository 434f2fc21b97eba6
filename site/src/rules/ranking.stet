// Compares the arrangements that were kept, as they'd be with today's parts and connections.
import ./design { Arrangement, Design }
import ./part_entry { unused_name }
import ./pose { Pose }
import ./problems { problems_of }
import ./wiring { Circuit, Effort, Thread }

pub data Standing {
  key name: Text,
  poses: List<Pose>,
  threads: List<Thread>,
  effort: Effort,
  problem_count: Int,
}

// The best comes first. One with fewer problems beats one that only has shorter threads.
pub fn rank_kept(design: Design) -> List<Standing> {
  circuit = Circuit(design.parts)
  standings = design.kept.map(kept => {
    poses = with_pinned_parts_in_place(design, kept.poses)
    threads = circuit.threads(poses)
    Standing {
      name: kept.name,
      poses,
      threads,
      effort: Effort(threads),
      problem_count: problems_of(design, poses).size,
    }
  })

  standings.sorted_by(it => (it.problem_count, it.effort.total()))
}

fn with_pinned_parts_in_place(design: Design, poses: [Pose]) -> List<Pose> {
  List.filled_by(poses.size, i => if design.parts[i].is_pinned {
    design.poses[i]
  } else {
    poses[i]
  })
}

pub fn keep_arrangement(edit design: Design) {
  name = unused_name("Try ", design.kept.map(it => it.name))

  // allow(slow-guard): This runs once for each edit.
  design.kept.push(Arrangement { name, poses: design.poses })
}

pub fn restore(edit design: Design, standing: Standing) {
  for part, pose in standing.poses { design.place(part, pose) }
}
