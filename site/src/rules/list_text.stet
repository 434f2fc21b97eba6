// How a line of the list is cut into fields and words, and how text is quoted so that it isn't.
import unicode
import ./mistake { Mistake }

const field_breaks = ascii_set("|\t")
const word_breaks = ascii_set(" ,\t\r\n\u{c}")
const never_bare = ascii_set("|\t\r\n\"")

// Without the spaces round them, or the empty ones at either end. They still have their quotes.
pub fn fields_of(line: Str) -> List<Str> {
  var fields = List<Str>(), start = 0, at = 0
  while at <= line.size {
    if at == line.size or field_breaks.has(line[at]) {
      field = unicode.trim(line[start..at])
      if not (field.is_empty() and fields.is_empty()) { fields.push(field) }
      start = at + 1
    } else if opens_quote(line, at) and unquote(line[at..]) is some((_, rest)) {
      at = line.size - rest.size
      continue
    }

    at += 1
  }

  while fields.last() == "" { _ = fields.pop() }
  fields
}

// A quote in the middle of a word, as in 0.1", is only a character.
fn opens_quote(text: Str, at: Size) -> Bool {
  text[at] == '"' and (at == 0 or text[at - 1] is '|' | '.' or word_breaks.has(text[at - 1]))
}

// What's in the quotes that the text starts with, and what follows them. It's none if they aren't
// closed.
fn unquote(text: Str) -> (Text, Str)? {
  var inside = "", rest = try text.strip_prefix("\"")
  loop {
    (piece, some(after)) = rest.cut('"') else return none
    inside.add(piece)
    if after.strip_prefix("\"") is some(more) {
      inside.add("\"")
      rest = more
    } else if after.strip_prefix(`\n"`) is some(more) {
      inside.add("\n")
      rest = more
    } else if after.strip_prefix(`\r"`) is some(more) {
      inside.add("\r")
      rest = more
    } else {
      return (inside, after)
    }
  }
}

// A line break goes between two pairs of quotes, so that a backslash inside them is only that.
pub fn quoted(text: Str) -> Text {
  inside = text.replace("\"", "\"\"").replace("\n", `"\n"`).replace("\r", `"\r"`)
  "\"{inside}\""
}

const unclosed = "A quote isn't closed."

// A field that's one piece of text, such as a description.
pub fn read_text(field: Str) -> Text fails Mistake {
  if not field.starts_with("\"") { return field }
  (text, rest) = unquote(field) else fail Mistake { message: unclosed }
  if not rest.is_empty() {
    fail Mistake { message: "Put all of {field} in quotes, and double those inside it." }
  }

  text
}

pub fn write_text(text: Str) -> Text {
  if is_plain(text) { text } else { quoted(text) }
}

fn is_plain(text: Str) -> Bool {
  not text.is_empty() and unicode.trim(text) == text and text.bytes.find_in(never_bare) is none
}

// A name with its quotes taken off. `dots` has the places of the dots that were outside them.
pub data Word { text: Text = "", dots: List<Size> = [], ends_in_quote: Bool = false }

// A field of names, with spaces or commas between them.
pub fn read_words(field: Str) -> List<Word> fails Mistake {
  var words = List<Word>(), rest = field.trim_start_chars(word_breaks)
  while not rest.is_empty() {
    words.push(next_word(edit rest))
    rest = rest.trim_start_chars(word_breaks)
  }

  words
}

fn next_word(edit rest: Str) -> Word fails Mistake {
  var word = Word {}, may_quote = true
  while not rest.is_empty() and not word_breaks.has(rest[0]) {
    word.ends_in_quote = may_quote and rest[0] == '"'
    if word.ends_in_quote {
      (text, after) = unquote(rest) else fail Mistake { message: unclosed }
      word.text.add(text)
      rest = after
    } else {
      may_quote = rest[0] == '.'
      if may_quote { word.dots.push(word.text.size) }
      word.text.push_char(rest.next_char() else panic("it isn't empty"))
    }
  }

  word
}

pub fn is_one_word(text: Str) -> Bool {
  not text.is_empty() and text.bytes.find_in(word_breaks) is none
}

pub fn write_word(text: Str) -> Text {
  if is_plain(text) and is_one_word(text) { text } else { quoted(text) }
}
