import test_tabs { open_tab }
import ../steps { title }

with test_tabs

test "a household can be renamed, but not to nothing" {
  tab = open_tab("/")
  tab.click("Open Tapo")
  tab.click("Details")
  for name in [" Sanogo ", "  "] {
    tab.type("Household", name)
    tab.press("enter")
    expect title(tab) == "Sanogo" and tab.value("Household") == "Sanogo"
  }
}

test "remarks that are still being typed outlast a reload" {
  tab = open_tab("/")
  for button in ["Open Tapo", "Details"] { tab.click(button) }
  tab.type("Remarks", "The north beam has termites.")
  tab.reload()
  for button in ["Open Tapo", "Details"] { tab.click(button) }
  expect tab.value("Remarks") == "The north beam has termites."
}
