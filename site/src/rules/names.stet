// Finds a part or a group by its name, in any case. A file can hold two names that differ only in
// case, so the exact spelling comes first.
import unicode

pub type Names { pub readonly spellings: List<Text>, lowered: List<Text> }
  claim @lowered == @spellings.map(name => unicode.lower(name))

pub fn Names.new(spellings: [Text]) -> Names {
  claim result.spellings == spellings

  Names { spellings, lowered: spellings.map(name => unicode.lower(name)) }
}

pub fn Names.find(self, name: Str) -> Size? {
  @spellings.find(name) else @lowered.find(unicode.lower(name))
}

expect ["R1", "c1", "r1", "R2"].map(name => Names(["r1", "C1", "R1"]).find(name))
  == [some(2), some(1), some(0), none]
