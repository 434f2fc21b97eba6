// What applying a list would do, to be read beforehand.
import ./groups { groups_of }
import ./names { Names }
import ./part { Part, Pin }
import ./pin_names { number_of }
import ./schematic { Schematic }

pub table Verb | label: Str {
  removes      | "Removes"
  changes      | "Changes"
  adds         | "Adds"
}

pub data Change { verb: Verb, key sentence: Text }

// What's removed comes first, since that's what a mistyped name would cost.
pub fn changes_between(before: Schematic, after: Schematic) -> List<Change> {
  (was, now) = (contents_of(before, before), contents_of(after, before))
  var found = List<Change>()
  for verb in Verb.all {
    add_named(edit found, verb, "part", affected(verb, was.parts, now.parts))
    add_named(edit found, verb, "group", affected(verb, was.groups, now.groups))
    pairs = affected(verb, was.pairs, now.pairs).size
    if pairs > 0 {
      found.push(Change { verb, sentence: "{verb.label} {pairs.with_noun("pair")}" })
    }
  }

  if is_reordered(was.parts, now.parts) {
    found.push(Change { verb: :changes, sentence: "Changes the order of the parts" })
  }

  if is_reordered(was.pairs, now.pairs) {
    found.push(Change { verb: :changes, sentence: "Changes the order of the pairs" })
  }

  found
}

fn add_named(edit found: List<Change>, verb: Verb, noun: Str, names: [Text]) {
  if names.is_empty() { return }
  found.push(Change {
    verb,
    sentence: "{verb.label} {names.size.with_noun(noun)}: {names.join(", ")}",
  })
}

data Item<T> { name: Text, value: T }

// A pin is known by its part's id, its name and its number, so reordering pins changes no group.
data Contents {
  parts: Map<Int, Item<Part>>,
  groups: Map<Int, Item<Set<(Int, Text, Int)>>>,
  pairs: Map<(Int, Int), Item<Int>>,
}

// A part or a group that was there `before` has its old place as its id, and a new one is negative.
fn contents_of(schematic: Schematic, before: Schematic) -> Contents {
  parts = schematic.parts
  ids = ids_of(schematic.part_names(), before.part_names())
  group_ids = ids_of(schematic.group_names(), before.group_names())
  var contents = Contents { parts: Map(), groups: Map(), pairs: Map() }
  for i, part in parts {
    shape = Part { ..part, is_pinned: false, pins: part.pins.map(pin => Pin { name: pin.name }) }
    contents.parts[ids[i]] = Item { name: part.name, value: shape }
  }

  for i, group in groups_of(parts) {
    members = group.pins.map(ref => {
      pins = parts[ref.part].pins
      (ids[ref.part], copy pins[ref.pin].name, number_of(pins, ref.pin))
    })

    contents.groups[group_ids[i]] = Item { name: group.name, value: Set.of(members) }
  }

  for pair in schematic.close_pairs {
    (one, other) = (ids[pair.first], ids[pair.second])
    contents.pairs[(min(one, other), max(one, other))] = Item { name: "", value: pair.max_gap }
  }

  contents
}

fn ids_of(names: Names, known: Names) -> List<Int> {
  List.filled_by(names.spellings.size, i => {
    if known.find(names.spellings[i]) is some(place) { Int(place) } else { -1 - i }
  })
}

fn affected<K: Key, T: Equal>(
  verb: Verb,
  was: Map<K, Item<T>>,
  now: Map<K, Item<T>>,
) -> List<Text> {
  var names = List<Text>()
  for id, item in if verb == :removes { was } else { now } {
    is_affected = match verb {
      :removes => not now.has(id)
      :changes => was.get(id) is some(earlier) and earlier != item
      :adds => not was.has(id)
    }

    if is_affected { names.push(item.name) }
  }

  names
}

fn is_reordered<K: Key + Copy, T>(was: Map<K, T>, now: Map<K, T>) -> Bool {
  was.keys().filter(id => now.has(id)) != now.keys().filter(id => was.has(id))
}
