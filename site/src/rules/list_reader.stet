// Reads the list that the engineer typed, and finds all of its mistakes at once.
import ./design { ClosePair }
import ./groups { PinRef }
import ./list_text { Word, fields_of, read_text, read_words }
import ./list_values {
  check_part_name, read_description, read_gap, read_kind, read_layout, read_listed_name,
  read_listed_pins, read_size,
}
import ./mentions { Mention, clashes_in, connected }
import ./mistake { Mistake }
import ./names { Identity, Names }
import ./part { Part, Pin }
import ./pin_names { find_pin, pin_label, pins_called, split_number }
import ./schematic { Schematic }

pub data LineMistake { line: Size, message: Text }

// The mistakes are in order of line.
pub type Reading = sound(Schematic) | faulty(List<LineMistake>)

pub fn read_list(text: Str, before: Schematic) -> Reading {
  var notes = Notes {}, rows = List<Row>()
  for i, line in text.lines() {
    fields = fields_of(line)
    if fields.is_empty() { continue }
    keyword = notes.attempt(i + 1, () => read_keyword(fields[0])) else continue
    rows.push(Row { line: i + 1, keyword, fields: fields[1..].map(field => "{field}") })
  }

  var roster = Roster { known: before.part_names() }
  for row in rows.filter(row => row.keyword == :part) { roster.add(row, before.parts, edit notes) }
  group_rows = rows.filter(row => row.keyword == :group)
  mentions = read_groups(group_rows, before.group_names(), roster, edit notes)
  close_pairs = read_pairs(rows.filter(row => row.keyword == :close), roster, edit notes)
  if not notes.found.is_empty() { return :faulty(notes.in_order()) }
  :sound(Schematic { parts: connected(roster.parts, mentions), close_pairs })
}

// Each kind of line has from `least` to `most` fields after its keyword.
table Keyword | least: Int | most: Int | contents: Str {
  part        | 5          | 7         | "a name, kind, width, height, layout, pins and any description"
  group       | 2          | 2         | "a name, and then one or more pins"
  close       | 2          | 2         | "two parts, and then their largest gap"
}

fn read_keyword(field: Str) -> Keyword fails Mistake {
  Keyword.from_name(read_text(field).lower_ascii())
    else fail Mistake { message: "Start with part, group or close, and then a bar or a tab." }
}

data Row { line: Size, keyword: Keyword, fields: List<Text> }

// An empty field at the end has been dropped.
fn Row.field(self, index: Size) -> Str { @fields.get(index) else "" }

fn Row.check_size(self) fails Mistake {
  if @keyword.least <= @fields.size <= @keyword.most { return }
  count = if @fields.size < @keyword.least { "few" } else { "many" }
  fail Mistake { message: "Too {count} fields. A {@keyword.name} line gives {@keyword.contents}." }
}

// A line that names several like parts reports their common mistake once.
data Notes { found: Set<LineMistake> = Set() }

fn Notes.add(edit self, line: Size, message: Str) { @found.add(LineMistake { line, message }) }

fn Notes.attempt<T: Owned>(edit self, line: Size, step: fn() -> T fails Mistake) -> T? {
  step() catch mistake {
    @add(line, mistake.message)
    return none
  }
}

fn Notes.in_order(self) -> List<LineMistake> { @found.map(it => it).sorted_by(it => it.line) }

// A part counts as listed even if its line has a mistake, so that no other line is blamed for
// naming it. `pins` is none if they couldn't be read.
data Entry { line: Size, name: Text, pins: List<Pin>? }

// While there's no mistake, `parts` has one for each entry.
data Roster {
  known: Names,
  places: Map<Identity, Size> = Map(),
  entries: List<Entry> = [],
  parts: List<Part> = [],
}

fn Roster.add(edit self, row: Row, before: [Part], edit notes: Notes) {
  is_whole = notes.attempt(row.line, () => row.check_size()) is not none
  words = notes.attempt(row.line, () => read_words(row.field(0))) else return
  if is_whole and words.is_empty() { notes.add(row.line, "Give it a name.") }
  for word in words {
    name = notes.attempt(row.line, () => read_listed_name(word.text, @known)) else continue
    identity = notes.attempt(row.line, () => @known.identify(name)) else continue
    _ = notes.attempt(row.line, () => check_part_name(name, @known))
    was: read Part? = if identity is :known(place) { before[place] } else { none }
    (part, pins) = if is_whole { read_part(name, row, was, edit notes) } else { (none, none) }
    if @places.get(identity) is some(first) {
      notes.add(row.line, "The part {name} is already on line {@entries[first].line}.")
      continue
    }

    @places[identity] = @entries.size
    @entries.push(Entry { line: row.line, name, pins })
    if part is some(sound) { @parts.push(sound) }
  }
}

fn read_part(name: Str, row: Row, was: read Part?, edit notes: Notes) -> (Part?, List<Pin>?) {
  shape = (
    notes.attempt(row.line, () => read_kind(row.field(1))),
    notes.attempt(row.line, () => read_size(row.field(2), "width")),
    notes.attempt(row.line, () => read_size(row.field(3), "height")),
    notes.attempt(row.line, () => read_layout(row.field(4))),
  )

  pins = notes.attempt(row.line, () => read_listed_pins(row.field(5), was))
  described = notes.attempt(row.line, () => read_description(row.field(6), was))
  (some(kind), some(width), some(height), some(layout)) = shape else return (none, pins)
  (some(sound_pins), some(description)) = (pins, described) else return (none, pins)
  (Part { name, description, kind, width, height, layout, pins: sound_pins }, pins)
}

fn Roster.find(self, name: Str) -> Size? fails Mistake { @places.get(@known.identify(name)) }

fn unknown_part(name: Str) -> Mistake { Mistake { message: "No part line gives {name}." } }

fn read_groups(rows: [Row], known: Names, roster: Roster, edit notes: Notes) -> List<Mention> {
  var spellings = Map<Identity, Text>(), members = List<(Size, Identity, PinRef)>()
  for row in rows {
    notes.attempt(row.line, () => row.check_size()) else continue
    named = notes.attempt(row.line, () => read_listed_name(read_text(row.field(0)), known))
    pins = read_members(row, roster, edit notes)
    name = named else continue
    identity = notes.attempt(row.line, () => known.identify(name)) else continue
    if not spellings.has(identity) or known.spellings.has(name) { spellings[identity] = name }
    for pin in pins { members.push((row.line, identity, pin)) }
  }

  mentions = members.map(((line, identity, pin)) => {
    Mention { line, pin, group: spellings.get(identity) else panic("each group has a spelling") }
  })

  for clash in clashes_in(mentions) {
    (earlier, later) = (clash.earlier, clash.later)
    both = "{earlier.group}, on line {earlier.line}, and {later.group}"
    notes.add(later.line, "{roster.label(later.pin)} can't be in both {both}.")
  }

  mentions
}

fn Roster.label(self, ref: PinRef) -> Text {
  entry = @entries[ref.part]
  "{entry.name}.{pin_label(entry.pins else panic("a pin was found in them"), ref.pin)}"
}

fn read_members(row: Row, roster: Roster, edit notes: Notes) -> List<PinRef> {
  words = notes.attempt(row.line, () => read_words(row.field(1))) else return []
  if words.is_empty() { notes.add(row.line, "Give at least one pin.") }
  words.flat_map(word => notes.attempt(row.line, () => roster.find_pins(word)) else [])
}

// The part's name ends at the first dot that follows a listed one.
fn Roster.find_pins(self, word: Word) -> List<PinRef> fails Mistake {
  text = word.text

  // Quotes round the whole of it, as in "LED 1.K", only keep it together.
  is_bare = not word.dots.is_empty()
  dots = if is_bare { word.dots } else { dots_in(text) }
  for dot in dots {
    part = @find(text[..dot]) else continue
    entry = @entries[part]
    pins = entry.pins else return []
    name = text[dot + 1..]
    found = pins_meant(pins, name, is_literal: is_bare and word.ends_in_quote)
    if found.is_empty() { fail Mistake { message: "{entry.name} has no pin {name}." } }
    return found.map(pin => PinRef { part, pin })
  }

  if dots.first() is some(dot) { fail unknown_part(text[..dot]) }
  fail Mistake { message: "{text} isn't a pin. Give its part too, as in U1.VCC." }
}

fn dots_in(text: Str) -> List<Size> {
  List.filled_by(text.size, at => Size(at)).filter(at => text[at] == '.')
}

fn pins_meant(pins: [Pin], name: Str, is_literal: Bool = false) -> List<Size> {
  if not is_literal and split_number(name) is some((base, number)) {
    if find_pin(pins, base, number) is some(pin) { return [pin] }
  }

  pins_called(pins, name)
}

fn read_pairs(rows: [Row], roster: Roster, edit notes: Notes) -> List<ClosePair> {
  var pairs = List<ClosePair>(), first_lines = Map<(Size, Size), Size>()
  for row in rows {
    notes.attempt(row.line, () => row.check_size()) else continue
    ends = read_ends(row, roster, edit notes)
    gap = notes.attempt(row.line, () => read_gap(row.field(1)))
    (first, second) = ends else continue
    first_line = copy first_lines.get_or_insert((first, second), row.line)
    if first_line != row.line {
      names = "{roster.entries[first].name} and {roster.entries[second].name}"
      notes.add(row.line, "The pair {names} is already on line {first_line}.")
    } else if gap is some(max_gap) {
      pairs.push(ClosePair { first, second, max_gap })
    }
  }

  pairs
}

fn read_ends(row: Row, roster: Roster, edit notes: Notes) -> (Size, Size)? {
  words = try notes.attempt(row.line, () => read_words(row.field(0)))
  found = words.filter_map(word => {
    notes.attempt(row.line, () => roster.find(word.text) else fail unknown_part(word.text))
  })

  if words.size != 2 or (found.size == 2 and found[0] == found[1]) {
    notes.add(row.line, "Give two different parts.")
    return none
  }

  [one, other] = found else return none
  (min(one, other), max(one, other))
}
