import test_tabs { BrowserTab, css, open_tab }
import ./helpers { choose, open_sheet, open_text }
import ./rules/sheet { Sheet }

with test_tabs

test "opening another sheet stops the music" {
  tab = open_tab("/")
  tab.click("Play")
  choose(tab, "Vara Veena")
  expect tab.is_visible("Play")
}

fn play_from_first_note() -> BrowserTab {
  tab = open_sheet(Sheet { title: "Long", notation: "srgm ".repeat(32) })
  tab.click("sa at cycle 1, beat 1")
  tab.click("Play from here")
  expect tab.is_visible("Stop") and picked_name(tab) == "C4"
  tab
}

fn picked_name(tab: BrowserTab) -> Text? { tab.texts(css(".note-bar .western")).first() }

fn is_put_down(tab: BrowserTab) -> Bool { tab.is_visible("Play") and picked_name(tab) is none }

test "each item of the Sheets menu stops the music, and leaves no note picked" {
  set_time_limit(120s)
  tab = play_from_first_note()
  choose(tab, each("New sheet", "Duplicate this sheet", "Delete this sheet", "Long"))
  expect is_put_down(tab)
}

test "a file that's opened stops the music, and one that's refused lets it play on" {
  set_time_limit(120s)
  tab = play_from_first_note()
  open_text(tab, "bad.json", "\{}")
  expect tab.is_visible("“bad.json” isn't a sheet file from this page.")
  expect tab.is_visible("Stop") and picked_name(tab) == "C4"

  open_text(tab, "good.json", `{"swara_sheet":{"notation":"srgm"}}`)
  expect tab.value("Notation") == "srgm" and is_put_down(tab)
}
