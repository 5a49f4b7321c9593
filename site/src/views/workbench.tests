import test_tabs { BrowserTab, css, open_tab }
import ../helpers { choose, open_sheet, phrase_field, saved_sheet }
import ../rules/raga { Raga }
import ../rules/sheet { Sheet }
import ../rules/tala { Tala }

with test_tabs

test "undo doesn't put one sheet's phrase into another" {
  tab = open_tab("/")
  tab.click("Closing")
  tab.type(phrase_field, "")
  choose(tab, "A closing to mend")
  tab.press_in(phrase_field, "ctrl+z")
  expect tab.value(phrase_field) == "ni da pa ma ga"
}

const fields: List<(Text, Text)> = [
  ("Write", "Title"),
  ("Write", "Notation"),
  ("Closing", phrase_field),
  ("Closing", "Its lyrics"),
  ("Closing", "Gap between"),
  ("Closing", "Played on landing"),
]

type Replacement = other_sheet | new_sheet | other_tab

test "undo never changes text that wasn't typed in the field" {
  set_time_limit(120s)
  (panel, field) = each(fields)
  tab = open_tab("/")
  tab.click(panel)
  tab.type(field, "")
  match each(Replacement.all) {
    :other_sheet => choose(tab, "A closing to mend")
    :new_sheet => choose(tab, "New sheet")
    :other_tab => {
      other = open_tab("/")
      other.click(panel)
      other.type(field, "pa")
    }
  }

  tab.click(panel)
  before = (tab.value(field), tab.stored(:local, "sheets"))
  tab.press_in(field, "ctrl+z")
  expect (tab.value(field), tab.stored(:local, "sheets")) == before
}

test "undo takes back what was typed, whatever has been saved in other sheets" {
  (panel, field) = each(fields)
  (tab, other) = (open_tab("/"), open_tab("/"))
  tab.click(panel)
  before = tab.value(field)
  tab.type(field, "")
  choose(other, "New sheet")
  tab.press_in(field, "ctrl+z")
  expect tab.value(field) == before
}

const other_tools: List<Text> = ["Tala", "Raga and pitch", "Closing"]

test "deleted music can be brought back, after an undo in another tool" {
  set_time_limit(120s)
  tab = open_tab("/")
  choose(tab, "Vara Veena")
  (music, paper) = (tab.value("Notation"), tab.texts(css(".paper")))
  tab.press_in("Notation", "ctrl+a")
  tab.press("backspace")
  expect saved_sheet(tab).notation == ""

  tab.click(each(other_tools))
  tab.press("ctrl+z")
  tab.click("Write")
  tab.click("Notation")
  tab.press("ctrl+z")
  expect tab.value("Notation") == music and tab.texts(css(".paper")) == paper
  tab.reload()
  expect tab.value("Notation") == music
}

test "an undo in another tool doesn't scramble the music" {
  tab = open_sheet(Sheet { notation: "srgm pdns" })
  tab.focus("Notation")
  for key in ["end", "backspace", "backspace", "home", "g", "g", "g"] { tab.press(key) }
  tab.click("Tala")
  tab.press("ctrl+z")
  tab.click("Write")
  for _ in 0..6 { tab.press_in("Notation", "ctrl+z") }
  expect tab.value("Notation") == "srgm pdns"
  for _ in 0..6 { tab.press("ctrl+shift+z") }
  expect tab.value("Notation") == "gggsrgm pd"
}

// Write's title and notation, which have to be what's saved.
fn written(tab: BrowserTab) -> (Text, Text) {
  saved = saved_sheet(tab)
  expect (tab.value("Title"), tab.value("Notation")) == (saved.title, saved.notation)
  (saved.title, saved.notation)
}

// Presses a key until nothing changes, and returns each text on the way.
fn steps_by(tab: BrowserTab, key: Str) -> List<(Text, Text)> {
  var steps: List<(Text, Text)> = [written(tab)]
  loop {
    tab.press(key)
    now = written(tab)
    if steps.last() == now { return steps }
    steps.push(now)
  }
}

test "undo and redo step through just what I typed, whatever was pressed in another tool" {
  set_time_limit(120s)
  (other, key) = (each(other_tools), each("ctrl+z", "ctrl+shift+z"))
  tab = open_sheet(Sheet { title: "One", notation: "srgm" })
  var typed: List<(Text, Text)> = [written(tab)]
  for (field, place, change) in [
    ("Notation", "end", "backspace"),
    ("Title", "home", "x"),
    ("Notation", "home", "g"),
  ] {
    tab.press_in(field, place)
    tab.press(change)
    typed.push(written(tab))
  }

  // The other tool is visited from each point in the history.
  for undone in 0..typed.size {
    for _ in 0..undone { tab.press("ctrl+z") }
    tab.click(other)
    if other == "Closing" and undone % 2 == 1 { tab.focus(phrase_field) }
    tab.press(key)
    tab.click("Write")
    tab.focus("Notation")
    back = steps_by(tab, "ctrl+z")
    expect back.reversed() == typed[..back.size]
    expect steps_by(tab, "ctrl+shift+z") == typed
  }
}

test "undo in the Closing tab takes back what was typed there, and going on costs Write nothing" {
  tab = open_sheet(Sheet { notation: "srgm" })
  tab.type("Notation", "")
  tab.click("Closing")
  tab.type(phrase_field, "pa")
  for _ in 0..3 { tab.press("ctrl+z") }
  expect tab.value(phrase_field) == ""
  tab.click("Write")
  tab.press_in("Notation", "ctrl+z")
  expect tab.value("Notation") == "srgm"
}

const handmade = Sheet {
  title: "Handmade",
  tala: Tala { angas: [3, 9] },
  raga: Raga { melakarta: 15, omitted: [:ga] },
}

// Each tool's list, and a control that makes another of one's own.
const lists: List<(Text, Text, Text)> = [
  ("Tala", "Start from", "Add an anga"),
  ("Raga and pitch", "Raga", "Use pa"),
]

test "the arrow keys lead back to my latest own choice, whatever else I do on the sheet" {
  set_time_limit(120s)
  (panel, list, control) = each(lists)
  tab = open_sheet(handmade)
  tab.click(panel)
  if each(false, true) { tab.click(control) }
  mine = saved_sheet(tab)
  for _ in 0..2 { tab.press_in(list, "down") }
  expect saved_sheet(tab) != mine

  tab.click("Write")
  tab.type("Title", "H")
  tab.click(panel)
  for _ in 0..2 { tab.press_in(list, "up") }
  expect saved_sheet(tab) == Sheet { ..mine, title: "H" }
}

fn own_options(tab: BrowserTab) -> Int {
  tab.count(css("label > select:has(optgroup) > option, option[value='']"))
}

type Leaving = other_sheet | duplicate | deleted_elsewhere | there_and_back

test "my own choices are forgotten once their sheet isn't open, however that comes about" {
  set_time_limit(120s)
  (panel, list, _) = each(lists)
  tab = open_sheet(handmade)
  tab.click(panel)
  tab.press_in(list, "down")
  expect own_options(tab) == 1
  match each(Leaving.all) {
    :other_sheet => choose(tab, "Vara Veena")
    :duplicate => choose(tab, "Duplicate this sheet")
    :deleted_elsewhere => choose(open_tab("/"), "Delete this sheet")
    :there_and_back => {
      choose(tab, "Vara Veena")
      choose(tab, "Handmade")
    }
  }

  expect own_options(tab) == 0
}
