import test_tabs { css, open_tab }
import ../steps { title, trapped }

with test_tabs

test "the overview says what each house needs" {
  tab = open_tab("/")
  expect tab.texts(css(".houses li")) == [
    "Maïga 1 unseen Queried Urgent",
    "Touré Queried Urgent",
    "Cissé Water trapped Urgent",
    "Nientao 2 unseen",
    "Diarra Water trapped Urgent",
    "Traoré Queried Urgent",
    "Kontao Queried",
    "Tapo Urgent",
  ]

  // Those houses have 5, 4, 6, 7, 5, 5, 5 and 5 faces.
  expect tab.is_visible("41 of 42 wall faces visited")
}

test "a click on the plan lists that house's walls, each in the condition of its worse face" {
  tab = open_tab("/")
  tab.click(css("[data-plot=Maïga]"))
  expect tab.texts(css(".walls li")) == [
    "North wall 10 m, on Mosque Street Sound",
    "East wall 6 m, shared with Touré Queried Failing",
    "East wall 3 m, shared with Nientao Sound",
    "South wall 10 m, on Well court Sound",
    "West wall 9 m, on Potters' Lane To visit Unknown",
  ]
  tab.click("Back to Block")
  expect title(tab) == "Example block"
}

test "a courtyard's drain frees the roofs that pour into it" {
  tab = open_tab("/")
  tab.click("Open Goat yard")
  expect trapped(tab) == ["Cissé", "Diarra"] and tab.count(css(".fault li")) == 3
  tab.click("It has a working drain to the street")
  expect trapped(tab) == [] and tab.count(css(".fault li")) == 0
}
