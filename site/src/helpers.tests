import json
import test_tabs { BrowserTab, css, open_blank_tab, role }
import ./rules/closing { Closing }
import ./rules/engraving { Cell, Engraving }
import ./rules/notation { read_music }
import ./rules/problem { Problem }
import ./rules/sheet { Sheet }
import ./rules/shelf { Saved, Shelf }
import ./rules/tala { Gesture }
import ./speaker { Speaker }

// It takes 3 × 5 + 2 × 2 = 19 pulses, so it has to begin 13 pulses into Adi's 32.
pub const first_closing = "closing: dpgrs gap: g ,"

// The closing on line 2 waits for a pulse, and the Pallavi enters on its landing.
pub const one_closing = Sheet {
  notation: """
    srgm srgm srgm
    {first_closing}
    > ta di gi na tom
    # Pallavi
    srgm srgm srgm srgm srgm srgm srgm srgm ||
    """,
}

// This goes on to a second closing on line 7, and has a third in the Closing tab.
pub const three_closings = Sheet {
  notation: "{one_closing.notation}\nsrgm srgm\nclosing: nadai 3 s' d p g r land: 1 + 1/2\ng , r s",
  closing: Closing { phrase: "dpgrs", gap: "g ," },
}

// One of those two sheets, with this line in the place of its first closing.
pub fn with_first_closing(sheet: Sheet, line: Str) -> Sheet {
  Sheet { ..sheet, notation: sheet.notation.replace(first_closing, line) }
}

// What's under each step of this notation.
pub fn lyrics_in(text: Str) -> List<Text> { read_music(text).steps.map(step => step.lyric) }

// What's stepped over in this notation, in its music and then in its closings.
pub fn mistakes_in(text: Str) -> List<Problem> {
  passage = read_music(text)
  passage.problems + passage.closings.flat_map(it => it.read().mistakes.all())
}

pub fn problems_in(text: Str) -> List<Text> {
  mistakes_in(text).map(it => "{it.span.line}:{it.span.start}-{it.span.end} {it.message}")
}

pub const phrase_field = "Phrase, played three times"

// A test reads what was played from the port's calls.
pub data QuietSpeaker {}

pub QuietSpeaker is Speaker {
  fn reset(self) {}
  fn pluck(self, _frequency: F64, _at: F64, _seconds: F64) {}
  fn drone(self, _frequency: F64, _at: F64) {}
  fn tap(self, _gesture: Gesture, _at: F64) {}
}

pub fn in_cycle(cycle: Int, selector: Str) -> Text {
  css("[aria-label='Cycle {cycle}'] {selector}")
}

// Reads a cycle off the page, with "/" between its beats and "|" between its angas.
pub fn beats_of(tab: BrowserTab, cycle: Int) -> Text {
  angas = List.filled_by(tab.count(in_cycle(cycle, ".anga")), at => ".anga:nth-of-type({at + 1})")
  angas.map(anga => anga_text(tab, cycle, anga)).join(" | ")
}

fn anga_text(tab: BrowserTab, cycle: Int, anga: Str) -> Text {
  count = tab.count(in_cycle(cycle, "{anga} .beat"))
  List
    .filled_by(count, at => tab.texts(in_cycle(cycle, "{anga} .beat:nth-child({at + 1}) .sign")))
    .map(signs => signs.filter(sign => sign != "").join(" "))
    .join(" / ")
}

// The headline and the detail of each report on the sheet.
pub fn reports(tab: BrowserTab) -> List<Text> { tab.texts(css(".paper .verdict :is(strong, p)")) }

// The Closing tab shows its report a second time, which `within: whole_page` takes in.
pub fn count_green(tab: BrowserTab, within: Str = ".paper") -> Int {
  tab.count(css("{within} .verdict:not(.missed)"))
}

pub const whole_page = ".app"

// Every cell of every row, in order.
pub fn cells_of(engraving: Engraving) -> List<Cell> {
  engraving.cycles.flat_map(it => it.angas.flat_map(anga => anga.flat_map(beat => beat.cells)))
}

// Saves a shelf on which this is the sheet that was opened last.
pub fn store_sheet(tab: BrowserTab, sheet: Sheet) {
  var shelf = Shelf()
  shelf.put(Saved { id: "given", sheet })
  shelf.open("given")
  tab.store(:local, "sheets", json.encode(shelf))
}

// Opens the page on this sheet, as if it had been saved on an earlier visit.
pub fn open_sheet(sheet: Sheet) -> BrowserTab {
  tab = open_blank_tab()
  store_sheet(tab, sheet)
  tab.visit("/")
  tab
}

pub fn saved_sheet(tab: BrowserTab) -> Sheet {
  shelf = json.decode<Shelf>(tab.stored(:local, "sheets") else "")
  shelf.find(shelf.last_opened).sheet
}

// The JSON with each of its names in turn misspelled.
pub fn misspellings(text: Str) -> List<Text> {
  var found = List<Text>()
  for end in 0..text.size {
    if not text.bytes[end..].starts_with(`":`) { continue }
    found.push("{text[..end - 1]}X{text[end..]}")
  }

  found
}

// Picks an item of the Sheets menu.
pub fn choose(tab: BrowserTab, item: Str) {
  tab.click("Sheets")
  tab.click(css("[role^=menuitem]", text: item))
}

// The names in the Sheets menu.
pub fn listed(tab: BrowserTab) -> List<Text> {
  tab.click("Sheets")
  names = tab.texts(role(:menuitemradio))
  tab.press("escape")
  names
}

// Gives Open a file with this text.
pub fn open_text(tab: BrowserTab, name: Str, text: Str) {
  tab.add_file(name, "application/json", text.bytes)
  tab.type(css("input[type=file]"), name)
}
