import test_tabs { BrowserTab, css, open_tab }

with test_tabs

// This doesn't go by its name, which the test changes.
const last_house = css(".houses li:last-child button")

// Each field that's saved without a button, with the clicks that lead to it.
const typed_fields: List<(List<Text>, Text)> = [
  ([last_house, "Details"], "Household"),
  ([last_house, "Details"], "Remarks"),
  ([last_house, "Roof"], "Height of the roof in meters"),
  ([last_house, "East wall 7 m, on River Lane Sound"], "Thickness in cm"),
  (["Report"], "Rebuild, per m²"),
]

type Interruption = reload | close | switch_app | finger_on_plan

fn interrupt(tab: BrowserTab, how: Interruption) {
  match how {
    :reload => tab.reload()
    :close => tab.close()
    :switch_app => tab.hide()
    :finger_on_plan => {
      tab.finger_down(css(".plan"), 4.5, 4.5)
      tab.finger_up()
    }
  }
}

test "whatever interrupts the typing, each field keeps what was typed" {
  set_time_limit(5m)
  (clicks, field) = typed_fields[each(0..typed_fields.size)]
  tab = open_tab("/")
  for button in ["Move"] + clicks { tab.click(button) }
  tab.type(field, "12")
  interrupt(tab, Interruption.all[each(0..Interruption.all.size)])

  later = open_tab("/")
  for button in clicks { later.click(button) }
  expect later.value(field).to_float() == 12.0
}

test "typing goes on where it was, after a visit to another app" {
  tab = open_tab("/")
  for button in ["Open Tapo", "Details"] { tab.click(button) }
  tab.type("Remarks", "Termite")
  tab.hide()
  tab.show()
  tab.press("s")
  expect tab.value("Remarks") == "Termites"
}
