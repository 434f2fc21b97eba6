// The threads that join each group's pins, and how hard they'd be to turn into copper tracks.
import ./geometry { Point, Segment, distance }
import ./groups { Group, PinRef, are_groups_of, groups_of, is_member, is_pin }
import ./part { Part }
import ./pose { Pose, Side }
import ./tree { Link, is_shortest, shortest_tree }

// A crossing or a via is counted as this much extra track.
pub const crossing_cost = 500
pub const via_cost = 300

// What the threads are made from, apart from the poses. `offsets` has each part's pad centers.
pub type Circuit {
  pub readonly groups: List<Group>,
  offsets: List<List<Point>>,
  pub readonly parts: ProofOnly<List<Part>>,
}
  claim are_groups_of(@groups, @parts)
  claim @offsets.size == @parts.size and every i, part in @parts {
    @offsets[i].size == part.pins.size
      and every pin in 0..part.pins.size { @offsets[i][pin] == part.pad(pin).center }
  }

pub fn Circuit.new(parts: [Part]) -> Circuit {
  claim result.parts == parts

  offsets = parts.map(part => List.filled_by(part.pins.size, pin => part.pad(pin).center))
  Circuit { groups: groups_of(parts), offsets, parts: proof_only(parts) }
}

// Whether `point` is the middle of that pin's pad, with the parts where they are now.
spec fn is_at_pin(point: Point, ref: PinRef, parts: [Part], poses: [Pose]) -> Bool {
  is_pin(ref, parts)
    and ref.part < poses.size
    and point == poses[ref.part].place(parts[ref.part].pad(ref.pin).center)
}

pub fn Circuit.locate(self, ref: PinRef, poses: [Pose]) -> Point {
  claim is_at_pin(result, ref, @parts, poses)

  poses[ref.part].place(@offsets[ref.part][ref.pin])
}

// A thread that goes `through` the board needs a via, and may run on either side.
pub type Layer = top | bottom | through

table layer_between(one: Side, other: Side) -> Layer {
  :top    | :top    => :top
  :bottom | :bottom => :bottom
  _       | _       => :through
}

pub data Thread { group: Size, from: PinRef, to: PinRef, line: Segment, layer: Layer }

pub fn Thread.length(self) -> Int { distance(@line.from, @line.to) }

// Threads of one group may touch, and the board keeps those on its two sides apart.
pub fn Thread.crosses(self, other: Thread) -> Bool {
  @group != other.group
    and (@layer == other.layer or @layer == :through or other.layer == :through)
    and @line.meets(other.line)
}

// Its line runs from pad to pad, and it needs a via just if they're on different sides.
spec fn is_drawn_right(thread: Thread, parts: [Part], poses: [Pose]) -> Bool {
  is_at_pin(thread.line.from, thread.from, parts, poses)
    and is_at_pin(thread.line.to, thread.to, parts, poses)
    and match thread.layer {
      :top => poses[thread.from.part].side == :top and poses[thread.to.part].side == :top
      :bottom => poses[thread.from.part].side == :bottom and poses[thread.to.part].side == :bottom
      :through => poses[thread.from.part].side != poses[thread.to.part].side
    }
}

spec fn is_reached(pin: PinRef, first: PinRef, threads: [Thread]) -> Bool {
  pin == first or any thread in threads { thread.to == pin }
}

// From the first pin on, each thread brings in a new one, until it has them all.
spec fn is_tree_of(threads: [Thread], pins: [PinRef]) -> Bool {
  pins.size == threads.size + 1
    and (every i, thread in threads {
      pins.has(thread.from)
        and pins.has(thread.to)
        and is_reached(thread.from, pins[0], threads[..i])
        and not is_reached(thread.to, pins[0], threads[..i])
    })
    and every pin in pins { is_reached(pin, pins[0], threads) }
}

// The threads are the lines of a shortest tree between the pads of these pins.
spec fn is_shortest_for(threads: [Thread], pins: [PinRef], parts: [Part], poses: [Pose]) -> Bool {
  opaque
  any points: List<Point> {
    any links: List<Link> {
      points.size == pins.size
        and (every i, pin in pins { is_at_pin(points[i], pin, parts, poses) })
        and links.size == threads.size
        and (every i, link in links {
          pins.get(link.from) == threads[i].from and pins.get(link.to) == threads[i].to
        })
        and is_shortest(links, points)
    }
  }
}

fn Circuit.threads_of(self, group: Size, poses: [Pose]) -> List<Thread> {
  require group < @groups.size
  claim is_tree_of(result, @groups[group].pins)
  claim is_shortest_for(result, @groups[group].pins, @parts, poses)
  claim every thread in result {
    thread.group == group and is_drawn_right(thread, @parts, poses)
  }

  pins = @groups[group].pins
  points = pins.map(ref => @locate(ref, poses))
  shortest_tree(points).map(link => {
    (from, to) = (pins[link.from], pins[link.to])
    line = Segment { from: points[link.from], to: points[link.to] }
    Thread {
      group,
      from,
      to,
      line,
      layer: layer_between(poses[from.part].side, poses[to.part].side),
    }
  })
}

spec fn has_a_tree_for_each(threads: [Thread], groups: [Group]) -> Bool {
  (every thread in threads { thread.group < groups.size })
    and every i, group in groups { is_tree_of(threads.filter(it => it.group == i), group.pins) }
}

pub fn Circuit.threads(self, poses: [Pose]) -> List<Thread> {
  claim has_a_tree_for_each(result, @groups)
  claim every i, group in @groups {
    is_shortest_for(result.filter(it => it.group == i), group.pins, @parts, poses)
  }

  claim every thread in result { is_drawn_right(thread, @parts, poses) }

  // The shading relies on this order.
  claim every i in 1..result.size { result[i - 1].group <= result[i].group }

  var threads = List<Thread>()
  for group in 0..@groups.size { threads.append(@threads_of(group, poses)) }
  threads
}

// No connection is left out. However the pins are split in two lots, if that parts two which
// connect, a thread of their group goes from one lot to the other.
pub proof fn threads_leave_nothing_open(
  circuit: Circuit,
  poses: [Pose],
  lot: [PinRef],
  name: Text,
  inside: PinRef,
  outside: PinRef,
) {
  require is_member(inside, name, circuit.parts) and is_member(outside, name, circuit.parts)
  require lot.has(inside) and not lot.has(outside)
  claim if circuit.threads(poses) returns threads {
    any thread in threads {
      circuit.groups[thread.group].name == name and lot.has(thread.from) != lot.has(thread.to)
    }
  }

  if circuit.threads(poses) returns threads {
    if circuit.groups.find_where(group => group.name == name) is some(i) {
      tree_crosses(threads.filter(it => it.group == i), circuit.groups[i].pins, lot)
    }
  }
}

proof fn tree_crosses(threads: [Thread], pins: [PinRef], lot: [PinRef]) {
  require is_tree_of(threads, pins)
  claim (any thread in threads { lot.has(thread.from) != lot.has(thread.to) })
    or every pin in pins { lot.has(pin) == lot.has(pins[0]) }

  if threads.all(thread => lot.has(thread.from) == lot.has(thread.to)) {
    prove every n in 0..=threads.size {
      every thread in threads[..n] { lot.has(thread.to) == lot.has(pins[0]) }
    }
  }
}

// No connection is made up or drawn twice. Each of a group's threads joins two different pins that
// the engineer put in it, and no other joins those two.
pub proof fn threads_add_nothing(circuit: Circuit, poses: [Pose], group: Size) {
  require group < circuit.groups.size
  claim if circuit.threads(poses) returns all {
    (name, threads) = (circuit.groups[group].name, all.filter(it => it.group == group))
    every i, thread in threads {
      thread.from != thread.to
        and is_member(thread.from, name, circuit.parts)
        and is_member(thread.to, name, circuit.parts)
        and every other in threads[..i] { not joins(other, thread.from, thread.to) }
    }
  }
}

spec fn joins(thread: Thread, one: PinRef, other: PinRef) -> Bool {
  (thread.from == one and thread.to == other) or (thread.from == other and thread.to == one)
}

pub data Effort { length: Int, crossings: Int, vias: Int }

pub fn Effort.new(threads: [Thread]) -> Effort {
  var crossings = 0
  for i, thread in threads {
    crossings += threads[..i].count(other => thread.crosses(other))
  }

  vias = threads.count(thread => thread.layer == :through)
  Effort { length: threads.sum(thread => thread.length()), crossings, vias }
}

pub fn Effort.total(self) -> Int { @length + @crossings * crossing_cost + @vias * via_cost }
