// The range of each kind of length. Its type, its fields and its messages all take it from here.
import ./millimeters { exact }

// Both ends are allowed. They're in hundredths of a millimeter.
pub data Limits { least: Int, most: Int }

// Any position or gap.
pub const lengths = Limits { least: 0, most: 50_000 }

pub const board_sizes = Limits { least: 1000, most: lengths.most }
pub const part_sizes = Limits { least: 50, most: 20_000 }

// The diameter of the circle that's kept clear round a screw.
pub const clear_sizes = Limits { least: 100, most: 3000 }

// A position that's typed goes no further than the board does.
pub fn up_to(most: Int) -> Limits { Limits { ..lengths, most } }

pub fn Limits.allows(self, length: Int) -> Bool { @least <= length <= @most }

pub fn Limits.in_words(self) -> Text { "from {exact(@least)} to {exact(@most)} mm" }

expect part_sizes.in_words() == "from 0.5 to 200 mm"
