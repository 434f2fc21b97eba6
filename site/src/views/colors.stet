// A group's hue comes from its name, so it stays the same as other groups come and go.
pub fn hue_of(group: Str) -> Int {
  var hue = 0
  for byte in group.bytes { hue = (hue * 7 + Int(byte) * 137) % 360 }
  hue
}
