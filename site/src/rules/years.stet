// Where a survey stands among a block's yearly surveys.

pub type Year = Int where 1000 <= it <= 9999, "Give a year of four digits."

// `follows` is the year that was closed to start this one.
pub data Dating { year: Year, follows: Year? = none } where is_later(year, follows)

// A year is refused unless it's later than this one.
pub data TooEarly { follows: Year }

fn is_later(year: Year, follows: Year?) -> Bool {
  if follows is some(closed) { year > closed } else { true }
}
