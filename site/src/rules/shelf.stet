// The two forms in which sheets are kept: a file with one, and the browser's save with them all.
import json { Json }
import ./damage { Checked, read_intact }
import ./salvage { salvage }
import ./samples
import ./sheet { Sheet }

// A sheet's fields all have defaults, so without this wrapper any JSON would open as a blank sheet.
data SheetFile { swara_sheet: Sheet }
SheetFile is Json

SheetFile is Checked {
  fn is_intact(self) -> Bool { @swara_sheet.is_intact() }
}

pub fn sheet_file_text(sheet: Sheet) -> Text { json.encode(SheetFile { swara_sheet: sheet }) }

// This is none if the file is damaged, or isn't a sheet's.
pub fn read_sheet_file(text: Str) -> Sheet? { read_intact<SheetFile>(text)?.swara_sheet }

pub data Saved { key id: Text, sheet: Sheet }
Saved is Json

pub Saved is Checked {
  fn is_intact(self) -> Bool { @sheet.is_intact() }
}

// All of someone's sheets. There's always one to show.
pub type Shelf {
  pub readonly sheets: List<Saved>,
  pub readonly last_opened: Text,

  // What couldn't be read of a damaged save. It's saved with the sheets, so that no save can
  // replace the damaged one without keeping it.
  pub readonly unread: Text? = none,
}
  claim @sheets.size >= 1

pub Shelf is Json

Shelf is Checked {
  fn is_intact(self) -> Bool { @sheets.all(it => it.is_intact()) }
}

// A new shelf holds the samples.
pub fn Shelf.new() -> Shelf {
  var shelf = Shelf { sheets: [Saved { id: "sample-0", sheet: samples.morning }], last_opened: "" }
  for number in 1..samples.all.size {
    shelf.sheets.push(Saved { id: "sample-{number}", sheet: samples.all[number] })
  }

  shelf
}

// Reads a save, however damaged it is. The samples stand in only if no sheet can be read.
pub fn Shelf.read(text: Str) -> Shelf {
  var shelf = read_intact<Shelf>(text) else Shelf.salvaged(text)
  shelf.separate_ids()
  shelf
}

fn Shelf.salvaged(text: Str) -> Shelf {
  found = salvage(text)
  Shelf {
    sheets: if found.sheets.is_empty() { Shelf().sheets } else { found.sheets },
    last_opened: json.parse_object(text)?.at("last_opened").as_text() else "",
    unread: found.rest,
  }
}

// Adds the sheets of a damaged save that aren't here already, and keeps the rest of its text.
pub fn Shelf.recover(edit self, text: Str) {
  found = salvage(text)
  @sheets += found.sheets.filter(it => not @sheets.any(saved => saved.sheet == it.sheet))
  @unread = (@unread else "") + found.rest
  @separate_ids()
}

// Of two sheets with one id, the later gets another, or deleting either would delete both.
fn Shelf.separate_ids(edit self) {
  var taken = Set<Text>()
  for edit saved in @sheets {
    while taken.has(saved.id) { saved.id.add("+") }
    taken.add(saved.id)
  }
}

// If there's been more damage since `seen` was shown, all of the text is kept.
pub fn Shelf.dismiss(edit self, seen: Text?) {
  claim identical(self, Shelf {
    ..old self,
    unread: if old @unread == seen { none } else { old @unread },
  })

  if @unread == seen { @unread = none }
}

// Another tab may have deleted the sheet, and then the first stands in for it.
pub fn Shelf.find(self, id: Str) -> read Saved {
  claim @sheets.has(result)
  claim (result.id == id) == @sheets.any(saved => saved.id == id)

  @sheets[@sheets.find_where(saved => saved.id == id) else 0]
}

// The shelf's own copy of a sheet, unless it has been deleted. No other sheet stands in for it.
pub fn Shelf.newest(self, shown: Saved) -> Saved {
  claim result.id == shown.id
  claim if @sheets.any(saved => saved.id == shown.id) {
    @sheets.has(result)
  } else {
    result == shown
  }

  @sheets.first_where(saved => saved.id == shown.id) else shown
}

// A tab comes back to the sheet that it had, if that's still here.
pub fn Shelf.id_to_open(self, had: Text?) -> Text {
  if had is some(id) and @sheets.any(saved => saved.id == id) { id } else { @last_opened }
}

pub fn Shelf.open(edit self, id: Str) {
  claim identical(self, Shelf { ..old self, last_opened: id })

  @last_opened = id
}

// Replaces the sheet that has this id, or adds it if there's none.
pub fn Shelf.put(edit self, saved: Saved) {
  claim @sheets.has(saved) and @find(saved.id) == saved
  claim @unread == old @unread
  claim every other in old @sheets { other.id == saved.id or @sheets.has(other) }

  if @sheets.find_where(it => it.id == saved.id) is some(at) {
    @sheets[at] = saved
  } else {
    @sheets.push(saved)
  }
}

// A blank sheet, with the id `spare_id`, takes the place of the last one to go.
pub fn Shelf.remove(edit self, id: Str, spare_id: Str) {
  claim every other in old @sheets { other.id == id or @sheets.has(other) }
  claim every saved in @sheets { saved.id != id or saved.id == spare_id }
  claim @unread == old @unread

  @sheets.retain(saved => saved.id != id)
  if @sheets.is_empty() { @sheets.push(Saved { id: spare_id, sheet: Sheet {} }) }
}
