import test_tabs { open_tab }
import ../helpers { choose }

with test_tabs

const phrase = "Phrase, played three times"

test "undo doesn't put one sheet's phrase into another" {
  tab = open_tab("/")
  tab.click("Closing")
  tab.type(phrase, "")
  choose(tab, "A closing to mend")
  tab.press_in(phrase, "ctrl+z")
  expect tab.value(phrase) == "ni da pa ma ga"
}
