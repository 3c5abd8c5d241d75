// Names the directions from the pupil, which depend on which side the nose is on.

// Facing the wearer, the nose is to the right of the right eye.
pub table Eye | rightward: Str | leftward: Str {
  right       | "nasal"        | "temporal"
  left        | "temporal"     | "nasal"
}

// Counterclockwise from the right.
pub type Degrees = Int where 0 <= it < 360

// The nearest of eight directions.
pub fn Eye.direction(self, degrees: Degrees) -> Text {
  match (degrees + 22) / 45 {
    1 => "upper {@rightward}"
    2 => "top"
    3 => "upper {@leftward}"
    4 => @leftward
    5 => "lower {@leftward}"
    6 => "bottom"
    7 => "lower {@rightward}"
    else => @rightward
  }
}

expect Eye.right.direction(each(338, 0, 22)) == "nasal"
expect Eye.right.direction(each(203, 247)) == "lower temporal"
expect Eye.left.direction(each(23, 67)) == "upper temporal"
expect Eye.left.direction(180) == "nasal"
