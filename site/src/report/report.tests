import test_tabs { css, open_tab }
import ../rules/blocks { add, add_sound_house, describe_side, graded, set_roof }
import ../rules/geometry { Length, Outline, Side, Span }
import ../rules/house { Spout }
import ../rules/survey { Survey }
import ../steps { figures, open_face, open_roof, open_with, repairs, title }

with test_tabs

test "the figures are those worked out by hand" {
  tab = open_tab("/")
  tab.click("Report")

  // Three worn walls can wait. They have 28.8, 21 and 32 m², at 500 F.
  expect tab.texts(css(".figures dd")) == [
    "5", "403,000 F",
    "6 of 30", "12 shared walls, counted once",
    "2", "Cissé and Diarra",
    "443,900 F", "The survey isn't complete",
  ]
}

test "urgent repairs are grouped by who must arrange them, with the water first" {
  tab = open_tab("/")
  tab.click("Report")
  expect tab.texts(css(".party h4"))
    == ["Maïga and Touré", "Nientao, Traoré and Kontao", "Cissé, Diarra and Tapo"]
  expect tab.texts(css(".party header .cost")) == ["279,000 F", "75,000 F", "49,000 F"]
  expect tab.texts(css(".party li p")) == [
    "The wall between Maïga and Touré",
    "Traoré: roof",
    "Traoré: south wall, on Market Street",
    "Goat yard",
    "Tapo: north wall, on Goat yard",
  ]
  expect tab.texts(css(".party li small")) == [
    "37.2 m², failing, cracked right through.",
    "A broken spout pours down the wall. The water is from Nientao, Traoré and Kontao.",
    "36.0 m², damaged, soaked by water from Nientao, Traoré and Kontao.",
    "The courtyard has no working drain. The water is from Cissé and Diarra.",
    "17.0 m², damaged, soaked by water from Cissé and Diarra.",
  ]
}

test "a failing wall that isn't shared after all falls to one household, at its own height" {
  tab = open_tab("/")
  open_face(tab, "Touré", "Maïga")
  tab.click("One wall, shared with Maïga")
  tab.click("Report")
  expect tab.texts(css(".party header"))[0] == "Touré 144,000 F This household can go ahead alone"
  expect tab.is_visible("7 of 31")
}

test "each loose end is listed, and leads to its page of the form" {
  tab = open_tab("/")
  open_roof(tab, "Kontao")
  tab.click("Not seen")
  tab.click("Report")
  expect tab.texts(css(".loose-ends li"))[2..] == [
    "Kontao: roof The roof's slope isn't recorded, so water from Nientao and Kontao counts as trapped.",
    "Maïga: west wall, on Potters' Lane Not visited yet.",
    "Nientao: east wall, shared with Cissé Not seen. Nobody let us in.",
    "Nientao: east wall, shared with Diarra Not seen. Nobody let us in.",
  ]
  tab.click(css(".loose-ends button", showing: "The wall between Traoré and Kontao"))
  expect title(tab) == "East wall" and tab.is_visible("8 m, shared with Kontao")
}

// B is taller than A, and stands along the first 3 m of its low edge. Their wall is damaged.
fn beside_a_taller_house(spouts: List<(Side, Int, Spout)>) -> Survey {
  var block = Survey("Test")
  add_sound_house(edit block, "A", Outline { x: 0, y: 0, width: 6, depth: 6 })
  add_sound_house(edit block, "B", Outline { x: 0, y: 6, width: 3, depth: 4 })
  _ = add(edit block, :street, 3, 6, width: 3)
  _ = add(edit block, :street, -2, 10, width: 12, depth: 2)
  block.enter(1, Span { side: :south, from: 0, to: 3 }, :grade(:damaged))
  describe_side(edit block, 2, :north, graded(:damaged))
  set_roof(edit block, 1, :south, spouts: spouts)
  set_roof(edit block, 2, :south, height: 5.0, spouts: [(:south, 1, :clear)])
  block
}

test "a spout that pours against a taller house has to be moved, and soaks their wall" {
  tab = open_with(beside_a_taller_house([(:south, 2, each(:clear, :broken)), (:south, 5, :clear)]))
  expect figures(tab) == ["2", "1 of 8", "0", "33,000 F"]
  expect tab.texts(css(".party h4")) == ["A and B"]
  expect tab.texts(css(".party li")) == [
    "Move the spout A: roof A spout pours against a taller house. The water is from A. 3,000 F",
    "Patch and replaster The wall between A and B 15.0 m², damaged, soaked by water from A. 30,000 F Mark as done",
  ]
  expect tab.texts(css(".shares tbody tr:has(td + td)")) == ["A 18,000 18,000", "B 15,000 15,000"]
}

test "a blocked spout that faces a taller house is only a spare" {
  tab = open_with(beside_a_taller_house([(:south, 2, :blocked), (:south, 5, :clear)]))
  expect repairs(tab) == [
    "The wall between A and B 15.0 m², damaged. Patch and replaster At replastering 30,000",
    "A: roof A spare spout is blocked or broken. Mend the spare spout At replastering 3,000",
  ]
}

test "a roof whose only spout faces a taller house is trapped, and needs another" {
  tab = open_with(beside_a_taller_house([(:south, 2, :clear)]))
  expect figures(tab) == ["2", "1 of 8", "1", "33,000 F"]
  expect tab.texts(css(".party li strong")) == ["Fit a spout", "Patch and replaster"]
}

// A pours south onto undrained courtyards of these depths, which reach B's damaged north wall.
fn across_courtyards(depths: [Length]) -> Survey {
  var block = Survey("Test")
  add_sound_house(edit block, "A", Outline { x: 0, y: 0, width: 6, depth: 6 })
  add_sound_house(edit block, "B", Outline { x: 0, y: 12, width: 6, depth: 6 })
  _ = add(edit block, :street, 0, 18, width: 6)
  for id in [1, 2] {
    set_roof(edit block, id, :south, spouts: [(:south, 1, :clear)])
  }

  describe_side(edit block, 2, :north, graded(:damaged))
  for index, depth in depths {
    _ = add(edit block, :courtyard(false), 0, 6 + depths[..index].sum(), width: 6, depth: depth)
  }

  block
}

test "a courtyard's water soaks the far wall, unless the ground is drawn as two courtyards" {
  whole = open_with(across_courtyards([6]))
  expect figures(whole).last() == "51,000 F"
  expect whole.texts(css(".figures dd"))[..2] == ["2", "51,000 F"]
  expect whole.texts(css(".party h4")) == ["A and B"]

  halved = open_with(across_courtyards([4, 2]))
  expect figures(halved).last() == "51,000 F"
  expect halved.texts(css(".figures dd"))[..2] == ["1", "15,000 F"]
  expect halved.texts(css(".party h4, .party li p")) == ["A", "Plot 4"]
}

test "two walls on one side of a house can have the same name" {
  var block = Survey("Test")
  add_sound_house(edit block, "A", Outline { x: 0, y: 0, width: 12, depth: 6 })
  describe_side(edit block, 1, :south, graded(:worn))
  _ = add(edit block, :street, 4, 6)
  expect repairs(open_with(block))
      .count(row => row.starts_with("A: south wall, facing undrawn ground"))
    == 2
}
