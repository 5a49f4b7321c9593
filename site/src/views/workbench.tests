import test_tabs { open_tab }
import ../helpers { choose }

with test_tabs

const phrase = "Phrase, played three times"

test "undo doesn't put one sheet's phrase into another" {
  tab = open_tab("/")
  tab.click("Closing")
  tab.type(phrase, "")
  choose(tab, "A closing to mend")
  tab.press_in(phrase, "ctrl+z")
  expect tab.value(phrase) == "ni da pa ma ga"
}

const fields: List<(Text, Text)> = [
  ("Write", "Title"),
  ("Write", "Notation"),
  ("Closing", phrase),
  ("Closing", "Its lyrics"),
  ("Closing", "Gap between"),
  ("Closing", "Played on landing"),
]

type Replacement = other_sheet | new_sheet | other_tab

test "undo never changes text that wasn't typed in the field" {
  set_time_limit(120s)
  (panel, field) = each(fields)
  tab = open_tab("/")
  tab.click(panel)
  tab.type(field, "")
  match each(Replacement.all) {
    :other_sheet => choose(tab, "A closing to mend")
    :new_sheet => choose(tab, "New sheet")
    :other_tab => {
      other = open_tab("/")
      other.click(panel)
      other.type(field, "pa")
    }
  }

  tab.click(panel)
  before = (tab.value(field), tab.stored(:local, "sheets"))
  tab.press_in(field, "ctrl+z")
  expect (tab.value(field), tab.stored(:local, "sheets")) == before
}

test "undo takes back what was typed, whatever has been saved in other sheets" {
  (panel, field) = each(fields)
  (tab, other) = (open_tab("/"), open_tab("/"))
  tab.click(panel)
  before = tab.value(field)
  tab.type(field, "")
  choose(other, "New sheet")
  tab.press_in(field, "ctrl+z")
  expect tab.value(field) == before
}
