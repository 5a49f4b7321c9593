import test_tabs { css, open_tab }
import ../helpers { choose, listed, open_sheet, saved_sheet }
import ../rules/sheet { Sheet }

with test_tabs

const last_sample = "Three sections, three closings"

test "each sheet keeps its own work, through a reload" {
  tab = open_tab("/")
  choose(tab, "New sheet")
  expect tab.value("Notation") == "" and tab.count(css(".cycle")) == 0
  tab.type("Notation", "sa pa")
  tab.press("enter")
  tab.reload()
  expect tab.value("Notation") == "sa pa\n" and tab.texts(css("h1")) == ["Untitled"]

  choose(tab, "Vara Veena")
  expect tab.value("Notation").starts_with("# Geetham")
  expect tab.texts(css(".paper dd")) == ["Mohanam", "Rupakam (2 + 4)", "G3, 5 kattai", "120"]
}

test "a duplicate can be changed without its original" {
  tab = open_tab("/")
  choose(tab, "Duplicate this sheet")
  expect tab.value("Title") == "Morning on the Marina (copy)"
  tab.type("Notation", "sa")
  choose(tab, "Morning on the Marina")
  expect tab.value("Notation").starts_with("# Pallavi")
}

test "a deleted sheet can be brought back, even the last one" {
  tab = open_tab("/")
  for _ in 0..4 { choose(tab, "Delete this sheet") }
  expect listed(tab) == ["Untitled"]
  tab.click(css(".toast:first-of-type button", text: "Undo"))
  expect listed(tab) == ["Untitled", last_sample]
  expect tab.texts(css(".paper .verdict strong"))
    == ["Begin at cycle 2, beat 4 + ¼", "Begin at cycle 4, beat 4", "Begin at cycle 6, beat 4 + ¼"]
}

test "opening another sheet stops the music" {
  tab = open_tab("/")
  tab.click("Play")
  choose(tab, "Vara Veena")
  expect tab.is_visible("Play")
}

test "two tabs working in turn lose nothing of each other's" {
  (first, second) = (open_tab("/"), open_tab("/"))
  first.type("Notation", "sa ri")
  expect second.value("Notation") == "sa ri"
  choose(second, "Vara Veena")
  second.type("Title", "Geetham")
  first.type("Title", "Dawn")
  expect listed(second) == ["Dawn", "Geetham", "A closing to mend", last_sample]

  // The field has to follow when the sheet is deleted under it, or it would overwrite the next one.
  choose(first, "Geetham")
  choose(first, "Delete this sheet")
  expect second.value("Title") == "Dawn" and second.value("Notation") == "sa ri"
}

test "work goes on when the browser's storage is full" {
  tab = open_tab("/")
  tab.set_storage_full(true)
  tab.type("Notation", "sa pa")
  expect tab.texts(css(".music .sign")) == ["sa", "pa"]
  tab.type("Title", "Dawn")
  expect tab.texts(css("h1, .music .sign")) == ["Dawn", "sa", "pa"]
}

test "a damaged save gives way to the samples" {
  tab = open_tab("/")
  tab.store(:local, "sheets", `{"sheets":[],"last_opened":""}`)
  tab.reload()
  expect tab.texts(css("h1")) == ["Morning on the Marina"]
}

test "a new sheet keeps the home pitch and the script, and can be deleted again" {
  tab = open_sheet(Sheet { title: "Given", notation: "sa", home: 50, script: :tamil, tempo: 99 })
  before = listed(tab)
  choose(tab, "New sheet")
  expect saved_sheet(tab) == Sheet { home: 50, script: :tamil }
  choose(tab, "Delete this sheet")
  expect listed(tab) == before
}

test "typing keeps what another tab saved at the same moment, in another sheet" {
  (first, second) = (open_tab("/"), open_tab("/", browser: "other"))
  choose(second, "Vara Veena")
  second.type("Title", "Geetham")
  first.store(:local, "sheets", second.stored(:local, "sheets"), is_heard: false)
  first.type("Title", "Dawn")
  expect listed(first) == ["Dawn", "Geetham", "A closing to mend", last_sample]
}

test "typing keeps what another tab saved at the same moment, in the same sheet" {
  (first, second) = (open_tab("/"), open_tab("/", browser: "other"))
  second.type("Notation", "sa ri")
  first.store(:local, "sheets", second.stored(:local, "sheets"), is_heard: false)
  first.type("Title", "Dawn")
  first.reload()
  expect first.value("Title") == "Dawn" and first.value("Notation") == "sa ri"
}

test "typing in a sheet that another tab has just deleted brings it back, and harms no other" {
  (first, second) = (open_tab("/"), open_tab("/", browser: "other"))
  choose(second, "Delete this sheet")
  first.store(:local, "sheets", second.stored(:local, "sheets"), is_heard: false)
  first.type("Title", "Dawn")
  expect listed(first) == ["Vara Veena", "A closing to mend", last_sample, "Dawn"]
  expect first.texts(css("h1")) == ["Dawn"]
}

test "the browser asks before leaving, just when there's work that couldn't be saved" {
  (tab, is_full) = (open_tab("/"), each(true, false))
  tab.set_storage_full(is_full)
  tab.type("Notation", "sa pa")
  tab.reload()
  expect tab.browser_messages().has("Leave site?") == is_full
}

test "undoing a deletion brings back the newest save, even one that this tab missed" {
  (first, second) = (open_tab("/"), open_tab("/", browser: "other"))
  second.type("Notation", "sa ri")
  first.store(:local, "sheets", second.stored(:local, "sheets"), is_heard: false)
  choose(first, "Delete this sheet")
  first.click("Undo")
  expect first.value("Notation") == "sa ri"
}
