// The threads that join each group's pins, and how hard they'd be to turn into copper tracks.
import ./geometry { Point, Segment, distance }
import ./groups { Group, PinRef, groups_of }
import ./part { Part }
import ./pose { Pose, Side }
import ./tree { shortest_tree }

// A crossing or a via is counted as this much extra track.
pub const crossing_cost = 500
pub const via_cost = 300

// What the threads are made from, apart from the poses. `offsets` has each part's pad centers.
pub data Circuit { groups: List<Group>, offsets: List<List<Point>> }

pub fn Circuit.new(parts: [Part]) -> Circuit {
  offsets = parts.map(part => List.filled_by(part.pins.size, pin => part.pad(pin).center))
  Circuit { groups: groups_of(parts), offsets }
}

pub fn Circuit.locate(self, ref: PinRef, poses: [Pose]) -> Point {
  poses[ref.part].place(@offsets[ref.part][ref.pin])
}

// A thread that goes `through` the board needs a via, and may run on either side.
pub type Layer = top | bottom | through

table layer_between(one: Side, other: Side) -> Layer {
  :top    | :top    => :top
  :bottom | :bottom => :bottom
  _       | _       => :through
}

pub data Thread { group: Size, from: PinRef, to: PinRef, line: Segment, layer: Layer }

pub fn Thread.length(self) -> Int { distance(@line.from, @line.to) }

// Threads of one group may touch, and the board keeps those on its two sides apart.
pub fn Thread.crosses(self, other: Thread) -> Bool {
  @group != other.group
    and (@layer == other.layer or @layer == :through or other.layer == :through)
    and @line.meets(other.line)
}

pub fn Circuit.threads_of(self, group: Size, poses: [Pose]) -> List<Thread> {
  require group < @groups.size
  claim result.size == max(@groups[group].pins.size - 1, 0)
  claim every thread in result {
    thread.group == group
      and @groups[group].pins.has(thread.from)
      and @groups[group].pins.has(thread.to)
  }

  pins = @groups[group].pins
  points = pins.map(ref => @locate(ref, poses))
  shortest_tree(points).map(link => {
    (from, to) = (pins[link.from], pins[link.to])
    line = Segment { from: points[link.from], to: points[link.to] }
    Thread {
      group,
      from,
      to,
      line,
      layer: layer_between(poses[from.part].side, poses[to.part].side),
    }
  })
}

pub fn Circuit.threads(self, poses: [Pose]) -> List<Thread> {
  var threads = List<Thread>()
  for group in 0..@groups.size { threads.append(@threads_of(group, poses)) }
  threads
}

pub data Effort { length: Int, crossings: Int, vias: Int }

pub fn Effort.new(threads: [Thread]) -> Effort {
  var crossings = 0
  for i, thread in threads {
    crossings += threads[..i].count(other => thread.crosses(other))
  }

  vias = threads.count(thread => thread.layer == :through)
  Effort { length: threads.sum(thread => thread.length()), crossings, vias }
}

pub fn Effort.total(self) -> Int { @length + @crossings * crossing_cost + @vias * via_cost }
