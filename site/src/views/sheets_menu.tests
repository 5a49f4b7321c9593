import test_tabs { css, open_tab }
import ../helpers { choose, listed, open_sheet, saved_sheet }
import ../rules/sheet { Sheet }

with test_tabs

test "each sheet keeps its own work, through a reload" {
  tab = open_tab("/")
  choose(tab, "New sheet")
  expect tab.value("Notation") == "" and tab.count(css(".cycle")) == 0
  tab.type("Notation", "sa pa")
  tab.press("enter")
  tab.reload()
  expect tab.value("Notation") == "sa pa\n" and tab.texts(css("h1")) == ["Untitled"]

  choose(tab, "Vara Veena")
  expect tab.value("Notation").starts_with("# Geetham")
  expect tab.texts(css(".paper dd")) == ["Mohanam", "Rupakam (2 + 4)", "G3, 5 kattai", "120"]
}

test "a duplicate can be changed without its original" {
  tab = open_tab("/")
  choose(tab, "Duplicate this sheet")
  expect tab.value("Title") == "Morning on the Marina (copy)"
  tab.type("Notation", "sa")
  choose(tab, "Morning on the Marina")
  expect tab.value("Notation").starts_with("# Pallavi")
}

test "a deleted sheet can be brought back, even the last one" {
  tab = open_tab("/")
  for _ in 0..4 { choose(tab, "Delete this sheet") }
  expect listed(tab) == ["Untitled"]
  tab.click(css(".toast:first-of-type button", text: "Undo"))
  expect listed(tab) == ["Untitled", "Three sections, three closings"]
  expect tab.texts(css(".paper .verdict strong"))
    == ["Begin at cycle 2, beat 4 + ¼", "Begin at cycle 4, beat 4", "Begin at cycle 6, beat 4 + ¼"]
}

test "a new sheet keeps the home pitch and the script, and can be deleted again" {
  tab = open_sheet(Sheet { title: "Given", notation: "sa", home: 50, script: :tamil, tempo: 99 })
  before = listed(tab)
  choose(tab, "New sheet")
  expect saved_sheet(tab) == Sheet { home: 50, script: :tamil }
  choose(tab, "Delete this sheet")
  expect listed(tab) == before
}
