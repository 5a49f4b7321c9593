import test_tabs { BrowserTab, css, open_tab }
import ../helpers { choose, listed, misspellings, open_text, saved_sheet }
import ../rules/sheet { Sheet }

with test_tabs

fn export_sheet(tab: BrowserTab) {
  tab.click("Export")
  tab.click("Sheet file, to open here later")
}

test "an exported sheet opens the same in another browser" {
  tab = open_tab("/")
  choose(tab, "A closing to mend")
  export_sheet(tab)
  file = tab.downloads()[0]
  expect file.name == "A closing to mend.json"

  other = open_tab("/", browser: "other")
  open_text(other, file.name, file.text())
  expect other.texts(css(".paper")) == tab.texts(css(".paper"))
}

test "some other file is refused, and the open sheet stays" {
  set_time_limit(120s)
  text = each(
    "\{}",
    "sa",
    `{"swara_sheet":{"home":3}}`,
    `{"swara_sheet":{"notation":null}}`,
    `{"swara_sheet":{},"version":1}`,
    `{"swara_sheet":{"closing":{"setting":"plain"}}}`,
  )

  tab = open_tab("/")
  open_text(tab, "bad.json", text)
  expect tab.is_visible("“bad.json” isn't a sheet file from this page.")
  expect tab.texts(css("h1")) == ["Morning on the Marina"]
}

test "a damaged file is refused, and adds no sheet" {
  set_time_limit(120s)
  (good, bad) =
    each((`"notation"`, `"notatiom"`), (`["ma","da"]`, `["sa"]`), (`["ma","da"]`, `["ri","ri"]`))

  tab = open_tab("/")
  before = listed(tab)
  export_sheet(tab)
  text = tab.downloads()[0].text()
  open_text(tab, "bad.json", text.replace(good, bad))
  expect tab.is_visible("“bad.json” isn't a sheet file from this page.") and listed(tab) == before
  open_text(tab, "good.json", text)
  expect listed(tab) == before + ["Morning on the Marina"]
}

test "whichever of a file's names is damaged, it's refused" {
  set_time_limit(120s)
  tab = open_tab("/")
  for damaged in misspellings(sheet_file_text(Sheet {})) {
    open_text(tab, "bad.json", damaged)
    expect (damaged, tab.texts(css("h1"))) == (damaged, ["Morning on the Marina"])
  }

  expect tab.stored(:local, "sheets") is none
}

test "a field that a file leaves out has its default" {
  tab = open_tab("/")
  open_text(tab, "short.json", `{"swara_sheet":{"title":"Short","notation":"srgm"}}`)
  expect tab.texts(css(".paper dd")) == ["Sankarabharanam", "Adi (4 + 2 + 2)", "C4, 1 kattai", "72"]
  expect saved_sheet(tab) == Sheet { title: "Short", notation: "srgm" }
}

test "an empty sheet is exported with every field, and no other" {
  tab = open_tab("/")
  open_text(tab, "empty.json", `{"swara_sheet":{}}`)
  expect tab.texts(css("h1")) == ["Untitled"]
  export_sheet(tab)
  expect tab.downloads()[0].text()
    == `{"swara_sheet":{"title":"","notation":"","tala":{"angas":[4,2,2],"is_chapu":false},"closing":{"phrase":"","lyrics":"","gap":"","finish":"","nadai":4,"target":{"beat":1,"offset":0},"entry":"calculated","chosen_start":{"beat":1,"offset":0}},"script":"syllables","raga":{"melakarta":29,"omitted":[]},"home":60,"tempo":72}}`
}

test "the MIDI file has the open sheet's name and notes" {
  tab = open_tab("/")
  tab.click("Export")
  tab.click("MIDI file")
  file = tab.downloads()[0]
  expect file.name == "Morning on the Marina.mid" and file.body[37..41] == [0, 0x90, 64, 90]
}

test "a printout has the sheet and none of the controls" {
  tab = open_tab("/")
  tab.set_printing(true)
  expect tab.is_visible(css(".paper"))
  expect [".top-bar", ".workbench", ".note-bar"].all(it => not tab.is_visible(css(it)))
}
