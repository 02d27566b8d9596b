// How high a roof is, in meters.
import unicode

pub type Tenths = Decimal(1)
pub type Height = Tenths where 1.5 <= it <= 15, "Give a height from 1.5 to 15 meters."

pub const assumed_height: Height = 3.0

// Reads a height in the digits and the decimal mark of any keyboard. It's never rounded.
pub fn read_height(typed: Str) -> Height? {
  var plain = ""
  for char in unicode.trim(typed).chars {
    if unicode.digit_value(char) is some(digit) {
      plain.add("{digit}")
    } else {
      plain.push_char(if char is ',' | '٫' { '.' } else { char })
    }
  }

  Height.of(try Tenths.read(plain))
}
