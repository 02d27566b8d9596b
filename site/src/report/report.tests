import test_tabs { css, open_tab }
import ../steps { open_roof, open_wall, title }

with test_tabs

test "the figures are those worked out by hand" {
  tab = open_tab("/")
  tab.click("Report")

  // Three worn walls can wait. They have 28.8, 21 and 32 m², at 500 F.
  expect tab.texts(css(".figures dd")) == [
    "5", "403,000 F",
    "6 of 30", "12 shared walls, counted once",
    "2", "Cissé and Diarra",
    "443,900 F", "The survey isn't complete",
  ]
}

test "urgent repairs are grouped by who must arrange them, with the water first" {
  tab = open_tab("/")
  tab.click("Report")
  expect tab.texts(css(".party h4"))
    == ["Maïga and Touré", "Nientao, Traoré and Kontao", "Cissé, Diarra and Tapo"]
  expect tab.texts(css(".party header .cost")) == ["279,000 F", "75,000 F", "49,000 F"]
  expect tab.texts(css(".party li p")) == [
    "The wall between Maïga and Touré",
    "Traoré: roof",
    "Traoré: south wall, on Market Street",
    "Goat yard",
    "Tapo: north wall, on Goat yard",
  ]
  expect tab.texts(css(".party li small")) == [
    "37.2 m², failing, cracked right through.",
    "A broken spout pours down the wall. The water is from Nientao, Traoré and Kontao.",
    "36.0 m², damaged, soaked by water from Nientao, Traoré and Kontao.",
    "The courtyard has no working drain. The water is from Cissé and Diarra.",
    "17.0 m², damaged, soaked by water from Cissé and Diarra.",
  ]
}

test "a failing wall that isn't shared after all falls to one household, at its own height" {
  tab = open_tab("/")
  tab.click("Open Touré")
  open_wall(tab, "Maïga")
  tab.click("One wall, shared with Maïga")
  tab.click("Report")
  expect tab.texts(css(".party header"))[0] == "Touré 144,000 F This household can go ahead alone"
  expect tab.is_visible("7 of 31")
}

test "each loose end is listed, and leads to its page of the form" {
  tab = open_tab("/")
  open_roof(tab, "Kontao")
  tab.click("Not seen")
  tab.click("Report")
  expect tab.texts(css(".loose-ends li"))[2..] == [
    "Kontao: roof The roof's slope isn't recorded, so water from Nientao and Kontao counts as trapped.",
    "Maïga: west wall, on Potters' Lane Not visited yet.",
    "Nientao: east wall, shared with Cissé Not seen. Nobody let us in.",
    "Nientao: east wall, shared with Diarra Not seen. Nobody let us in.",
  ]
  tab.click(css(".loose-ends button", showing: "The wall between Traoré and Kontao"))
  expect title(tab) == "East wall" and tab.is_visible("8 m, shared with Kontao")
}
