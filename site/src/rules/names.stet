// The names of parts, groups and arrangements: choosing one, and finding what has one.
import unicode
import ./mistake { Mistake }

// Returns the name without spaces round it, unless it's blank or one of those that are `taken`.
pub fn read_name(typed: Str, taken: [Text]) -> Text fails Mistake {
  name = unicode.trim(typed)
  if name.is_empty() { fail Mistake { message: "Give it a name." } }
  if taken.any(other => unicode.lower(other) == unicode.lower(name)) {
    fail Mistake { message: "The name {name} is taken." }
  }

  name
}

// The prefix, with the lowest number that gives a new name.
pub fn unused_name(prefix: Str, taken: [Text]) -> Text {
  claim not taken.has(result)

  var number = 1
  while taken.any(name => name.equals_no_case_ascii("{prefix}{number}")) { number += 1 }
  "{prefix}{number}"
}

expect read_name(" r1 ", ["R1"]) fails Mistake { message: "The name r1 is taken." }
expect unused_name("R", ["r1", "R3"]) == "R2"

// Finds a name in any case. A file can hold two names that differ only in case, so the exact
// spelling comes first.
pub type Names { pub readonly spellings: List<Text>, lowered: List<Text> }
  claim @lowered == @spellings.map(name => unicode.lower(name))

pub fn Names.new(spellings: [Text]) -> Names {
  claim result.spellings == spellings

  Names { spellings, lowered: spellings.map(name => unicode.lower(name)) }
}

pub fn Names.find(self, name: Str) -> Size? {
  @spellings.find(name) else @lowered.find(unicode.lower(name))
}

// Two spellings mean the same thing if they have the same identity.
pub type Identity = known(Size) | fresh(lowered: Text)

pub fn Names.identify(self, name: Str) -> Identity fails Mistake {
  lowered = unicode.lower(name)
  found = @find(name) else return :fresh(lowered)
  if @spellings[found] != name and @lowered.count(it => it == lowered) > 1 {
    alike = @spellings.filter(it => unicode.lower(it) == lowered)
    fail Mistake { message: "{name} could be {alike.join(" or ")}." }
  }

  :known(found)
}

expect Names([]).identify("É1") == Names([]).identify("é1")
expect Names(["Ab", "aB"]).identify("aB") == :known(1)
expect Names(["Ab", "aB"]).identify("ab") fails Mistake { message: "ab could be Ab or aB." }

expect ["R1", "c1", "r1", "R2"].map(name => Names(["r1", "C1", "R1"]).find(name))
  == [some(2), some(1), some(0), none]
