// Names for generated tests, made of the few characters that the list could misread.

pub table Glyph | text: Str {
  capital       | "A"
  small         | "a"
  digit         | "2"
  numbered      | "A#2"
  hash          | "#"
  dot           | "."
  space         | " "
  quote         | "\""
  bar           | "|"
  comma         | ","
  tab           | "\t"
  line_feed     | "\n"
  line_return   | "\r"
  escape        | "\\n"
  hard_space    | "\u{a0}"
  accented      | "É"
  long          | "thirteen-long"
}

pub type Awkward = List<Glyph> where it.size <= 4

pub fn spelled(name: Awkward) -> Text { name.map(glyph => glyph.text).join("") }
