// The groups' hues are spread evenly round the circle, in order of name. With many groups that
// isn't enough, so neighbors on the circle differ in lightness too.
pub data Color { lightness: F64, hue: F64 }

const shades = [0.88, 0.78, 0.68]

pub fn color_of(group: Size, group_count: Size) -> Color {
  // The last is the first one's neighbor, so it can't have that shade.
  shade = if group + 1 == group_count and group % 3 == 0 { 1 } else { group % 3 }
  Color { lightness: shades[shade], hue: 360.0 * F64(group) / F64(group_count) }
}

test "neighbors on the circle never have the same lightness" {
  for count in 2..20 {
    for group in 0..count {
      expect color_of(group, count).lightness != color_of((group + 1) % count, count).lightness
    }
  }
}
