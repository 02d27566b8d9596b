// How bad a wall is, from best to worst. Unknown comes just after sound, so that a face which
// nobody saw stops its wall from passing as sound, but never hides damage that was seen from the
// other side.
pub table Condition | label: Str | meaning: Str {
  sound             | "Sound"    | "The plaster is whole, with no cracks."
  unknown           | "Unknown"  | "Nobody has seen it."
  worn              | "Worn"     | "The plaster is thin or crazed, but covers the bricks."
  damaged           | "Damaged"  | "Bricks are bare, or a crack is open."
  failing           | "Failing"  | "It leans, bulges, gapes or is undercut."
}

// The conditions that a surveyor can give to a face that's in front of them.
pub type Grade = Condition where it != :unknown

pub const grades: List<Grade> = [:sound, :worn, :damaged, :failing]

pub fn Condition.is_at_least(self, other: Condition) -> Bool { Int(self) >= Int(other) }

pub fn Condition.needs_repair(self) -> Bool { self is :worn | :damaged | :failing }

pub fn worse(a: Condition, b: Condition) -> Condition {
  claim result == a or result == b
  claim result.is_at_least(a) and result.is_at_least(b)

  // These two don't rely on the order of the table, so they'd catch a mistake in it.
  claim (result == :sound) == (a == :sound and b == :sound)
  claim result.needs_repair() == (a.needs_repair() or b.needs_repair())

  if a.is_at_least(b) { a } else { b }
}
