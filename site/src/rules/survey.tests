import ./blocks { describe_side, graded, lone_house }
import ./face { Crack }
import ./geometry { Spot }

const corner = Outline { x: 0, y: 0, width: 5, depth: 4 }

test "plots may touch, but not overlap" {
  var block = Survey("Test")
  _ = block.add("Cissé", corner, :house(House()))
  lane = block.add("Lane", Outline { ..corner, x: 5 }, :street)
  expect block.add("Yard", Outline { ..corner, y: 3 }, :courtyard(false)) fails :overlaps("Cissé")
  expect block.place(lane, Outline { ..corner, x: 4 }) fails :overlaps("Cissé")
  block.place(lane, Outline { ..corner, x: 6 })
  expect block.plots[lane].outline.x == 6
}

test "a house can't shrink away from its spout" {
  var block = Survey("Test")
  id = block.add("Cissé", corner, :house(House()))
  block.change_house(id, built => built.spouts[Spot { side: :north, meter: 4 }] = :clear)
  expect block.place(id, Outline { ..corner, width: 4 }) fails :cuts_off_records
}

test "a survey reads back from JSON, unless its plots overlap there" {
  var block = Survey("Test")
  _ = block.add("Cissé", corner, :house(House()))
  _ = block.add("Lane", Outline { ..corner, x: 5 }, :street)
  text = json.encode(block)
  expect json.try_decode<Survey>(text) == block
  expect json.try_decode<Survey>(text.replace(`"x":5`, `"x":4`)) is none
}

test "a file is turned away if a crack is kept under another meter than its own" {
  text = json.encode(lone_house(graded(:worn, cracks: [Crack { meter: 3 }])))
  expect json.try_decode<Survey>(text) is not none
  wrong = each("4", "99", "-9223372036854775808")
  expect json.try_decode<Survey>(text.replace(`"meter":3,"width"`, "\"meter\":{wrong},\"width\""))
    is none
}

test "a meter remembers the latest closed year in which it was seen" {
  var block = lone_house(graded(:failing))
  block.start_year(2026, 2027)
  describe_side(edit block, 1, :north, graded(:worn))
  describe_side(edit block, 1, :south, :not_seen(:no_entry))
  block.start_year(2027, 2030)
  block.start_year(2030, 2031)
  north = block.memory_at(1, Spot { side: :north, meter: 0 })
  south = block.memory_at(1, Spot { side: :south, meter: 5 })
  expect north?.year == 2027 and north?.findings.grade == :worn
  expect south?.year == 2026 and south?.findings.grade == :failing
}

test "a file is turned away if its year isn't later than the one that it follows" {
  var block = Survey("Test")
  block.start_year(2026, 2027)
  text = json.encode(block)
  expect json.try_decode<Survey>(text) == block
  expect json.try_decode<Survey>(text.replace("2027", each("2026", "20270"))) is none
}

test "memories move with a house, keep their place when it's corrected, and don't come back" {
  var block = lone_house(graded(:worn, cracks: [Crack { meter: 1 }]))
  block.start_year(2026, 2027)
  block.place(1, Outline { x: 10, y: 0, width: 6, depth: 6 })
  block.place(1, Outline { x: 7, y: 0, width: 9, depth: 6 })
  expect south_memories(block) == [none, none, none, 0, 1, 0, 0, 0, 0]
  expect block.memory_at(1, Spot { side: :south, meter: 4 })?.findings.cracks
    == [Crack { meter: 4 }]
  block.place(1, Outline { x: 12, y: 0, width: 4, depth: 6 })
  block.place(1, Outline { x: 10, y: 0, width: 6, depth: 6 })
  expect south_memories(block) == [none, none, 0, 0, 0, 0]
}

// How many cracks each meter remembers, if it remembers anything.
fn south_memories(block: Survey) -> List<Int?> {
  List.filled_by(
    block.plots[1].outline.width,
    meter => block.memory_at(1, Spot { side: :south, meter })?.findings.cracks.size,
  )
}

test "a cut is asked about just if the meter was damaged or failing when it was last seen" {
  (then, now) =
    (graded(each(:worn, :damaged)), each(Face.not_seen(:covered), graded(:sound), graded(:failing)))
  var block = lone_house(then)
  block.start_year(2026, 2027)
  describe_side(edit block, 1, :south, now)
  narrower = Outline { x: 0, y: 0, width: 5, depth: 6 }
  if now == graded(:failing) or (now is :not_seen(_) and then == graded(:damaged)) {
    expect block.place(1, narrower) fails NeedsAgreement {
      meters: [Spot { side: :south, meter: 5 }],
    }
  } else {
    block.place(1, narrower)
  }
}
