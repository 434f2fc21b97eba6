// A part's pins may share a name, and are then told apart by number, as in GND#2.
import ./part { Pin }

// 1 for the first pin of its name, 2 for the second, and so on.
pub fn number_of(pins: [Pin], pin: Size) -> Int {
  pins[..=pin].count(it => it.name == pins[pin].name)
}

// The places of all the pins of that name.
pub fn pins_called(pins: [Pin], name: Str) -> List<Size> {
  var found = List<Size>()
  for i, pin in pins {
    if pin.name == name { found.push(i) }
  }

  found
}

pub fn find_pin(pins: [Pin], name: Str, number: Int) -> Size? {
  pins_called(pins, name).get(number - 1)
}

// Takes "GND#2" apart.
pub fn split_number(text: Str) -> (Str, Int)? {
  (name, digits) = text.cut_last('#')
  (name, try (try digits).parse_digits(10))
}

// Such as "#2", or nothing for a pin whose name is its own.
pub fn number_suffix(pins: [Pin], pin: Size) -> Text {
  is_shared = pins.count(it => it.name == pins[pin].name) > 1
  if is_shared { "#{number_of(pins, pin)}" } else { "" }
}

// A pin that's called A#2 gets quotes if it could be taken for the second A.
pub fn pin_label(pins: [Pin], pin: Size) -> Text {
  name = pins[pin].name
  is_mistakable = split_number(name) is some((base, n)) and find_pin(pins, base, n) is not none
  quote = if is_mistakable { "\"" } else { "" }
  "{quote}{name}{quote}{number_suffix(pins, pin)}"
}

fn labels(names: Str) -> Text {
  pins = names.words().list().map(name => Pin { name })
  List.filled_by(pins.size, pin => pin_label(pins, pin)).join(" ")
}

expect labels("VCC GND OUT GND gnd") == "VCC GND#1 OUT GND#2 gnd"
expect labels("RESET# A A A#2 A#3 B#1") == `RESET# A#1 A#2 "A#2" A#3 B#1`
