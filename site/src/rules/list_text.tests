import ./awkward { Awkward, spelled }

test "bars and tabs separate fields, and empty ones at the ends are dropped" {
  expect fields_of(" a b |c\t\u{a0}d | | e |\t") == ["a b", "c", "d", "", "e"]
  expect fields_of("\ta\tb\t") == ["a", "b"]
  expect fields_of(each("", " ", "\t|\t")) == []
}

test "quotes hide a bar, unless they're inside a word or aren't closed" {
  expect fields_of(`"a | b"|U1."|" x|""`) == [`"a | b"`, `U1."|" x`, `""`]
  expect fields_of(`0.1" header | 0.2" header`) == [`0.1" header`, `0.2" header`]
  expect fields_of(`"a | b`) == [`"a`, "b"]
}

test "text is read as it stands, unless it starts with a quote" {
  expect read_text(`10k "thin"`) == `10k "thin"`
  expect read_text(`"10k | 1%, ""thin"""`) == `10k | 1%, "thin"`
  expect read_text(`"a\n"\n"b"`) == "a\\n\nb"
  expect read_text(each(`"a`, `"a""`, `"a" b`)) fails Mistake { .. }
}

test "a word knows which of its dots were outside quotes" {
  expect read_words(`"U.2".P1.0, U1."A#2"  1/4"`) == [
    Word { text: "U.2.P1.0", dots: [3, 6] },
    Word { text: "U1.A#2", dots: [2], ends_in_quote: true },
    Word { text: `1/4"` },
  ]

  expect read_words(`R1 "R2`) fails Mistake { .. }
}

test "any text and any words are read back as they were written" (
  text: Awkward,
  first: Awkward,
  second: Awkward,
) {
  words = [spelled(first), spelled(second)]
  line = "{write_text(spelled(text))} | {words.map(word => write_word(word)).join(" ")}"
  expect not line.has('\n') and not line.has('\r')
  fields = fields_of(line)
  expect fields.size == 2 and read_text(fields[0]) == spelled(text)
  expect read_words(fields[1]).map(word => word.text) == words
}
