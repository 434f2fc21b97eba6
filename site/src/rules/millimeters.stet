// Lengths as people read and type them. Their `units` are the hundredths that the rules count in.

pub type Millimeters = Decimal(2)

// Such as "2.54", "2.5" or "2".
pub fn exact(length: Int) -> Text {
  places = if length % 100 == 0 { 0 } else if length % 10 == 0 { 1 } else { 2 }
  (F64(length) / 100.0).to_fixed(places)
}

// Rounded to a tenth, such as "2.5" or "2.0".
pub fn rounded(length: Int) -> Text { ((F64(length) / 10.0).round() / 10.0).to_fixed(1) }

expect [254, 250, 200, 5, 0].map(exact) == ["2.54", "2.5", "2", "0.05", "0"]
expect [254, 255, 200, 0].map(rounded) == ["2.5", "2.6", "2.0", "0.0"]
