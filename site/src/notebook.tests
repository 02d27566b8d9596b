import test_tabs { open_tab }
import ./steps { trapped }

with test_tabs

test "two tabs keep each other's work, which Undo can't erase" {
  (first, second) = (open_tab("/"), open_tab("/"))
  first.click("Open Goat yard")
  second.click("Open Well court")
  first.click("It has a working drain to the street")
  second.click("It has a working drain to the street")
  expect trapped(first) == ["Maïga"] and trapped(second) == ["Maïga"]
  expect first.is_disabled("Undo") and second.is_enabled("Undo")
}
