test "each height is read with a point or a comma, and no other number is" {
  for tenths in 0..200 {
    for mark in [".", ","] {
      expect read_height("{tenths / 10}{mark}{tenths % 10}")?.units
        == if 15 <= tenths <= 150 { tenths } else { none }
      expect read_height("{tenths / 10}{mark}{tenths % 10}5") is none
    }
  }
}

expect read_height(each(" 2,5 ", "2,50", "٢٫٥", "２.５")) == 2.5
expect read_height(each("", "tall", "2,5,0", "2 5", "-2,5", "1,500.0")) is none
