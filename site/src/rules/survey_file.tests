import ./blocks { Cell, generated, graded, lone_house, set_roof }
import ./example { example_block }
import ./face { Crack }
import ./geometry { Span }

test "whatever was saved is read back" (cells: List<Cell>) {
  for block in [generated(cells), example_block(), Survey("Empty")] {
    expect read(json.encode(block)) == block
  }
}

fn saved_house() -> Text {
  var block = lone_house(graded(:worn, cracks: [Crack { meter: 3 }]))
  block.enter(1, Span { side: :south, from: 0, to: 6 }, :material(:round_brick))
  block.enter(1, Span { side: :south, from: 0, to: 6 }, :thickness(45))
  set_roof(edit block, 1, :east)
  json.encode(block)
}

test "a file is turned away if the name of any one of its fields is damaged" {
  text = saved_house()
  for at in 0..text.size {
    if text.bytes[at..].starts_with(`":`) { expect read("{text[..at]}x{text[at..]}") is none }
  }
}

test "a file that has no list of plots isn't a survey" {
  expect read(each("", "[]", "\{}", `{"name":"Sankoré 4"}`, `{"name":"A","plots":null}`)) is none
}

test "a file is read only if each crack and spout is on its wall" {
  (width, depth) = (each(1..=6), each(1..=6))
  text = saved_house().replace(`"width":6,"depth":6`, "\"width\":{width},\"depth\":{depth}")
  expect (read(text) is not none) == (width > 3 and depth > 1)
}

// This one still has the record of a meter that was cut off.
test "an older save is read" {
  text = `{"name":"Old","prices":{"chosen":[]},"plots":[[1,{"id":1,"name":"Sow",`
    + `"outline":{"x":0,"y":0,"width":1,"depth":1},`
    + `"use":{"house":{"height":3.0,"slope":"unrecorded","spouts":[],"meters":[`
    + `[{"side":"north","meter":1},{"seen":{"grade":"sound","cracks":[]}}]]}},`
    + `"remarks":""}]],"back_to_back":[],"confirmed":[],"next_id":2}`
  expect read(text)?.name == "Old"
}

test "a house has a height only if its file gives one" {
  expect read(saved_house())?.plots[1].house()?.height() == 3.0
  opened = read(saved_house().replace(`"height":3.0,`, "")) else panic("the file was turned away")
  expect opened.plots[1].house()?.height() is none
}

test "a later year is read back, unless a memory is off its wall or from a year that isn't closed" {
  var block = lone_house(graded(:worn, cracks: [Crack { meter: 3 }]))
  block.start_year(2026, 2028)
  text = json.encode(block)
  expect read(text) == block
  (good, bad) = each(
    (`"year":2026`, `"year":2027`),
    (`,"follows":2026`, ""),
    (`"width":6`, `"width":3`),
    (`"meter":3,"width"`, `"meter":4,"width"`),
  )
  expect read(text.replace(good, bad)) is none
}
