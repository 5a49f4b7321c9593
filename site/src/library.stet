// The saved sheets, and the one that this tab has open.
import page
import router
import storage
import ./rules/own_choices { OwnChoices }
import ./rules/report { report_on, report_on_line }
import ./rules/sheet { Sheet }
import ./rules/shelf { Saved, Shelf }

live shelf = storage.slot("sheets", Shelf(), from_text: text => Shelf.read(text))

// The session's storage is this tab's alone, and outlasts a reload.
const open_key = "open-sheet"
var open_id = @shelf.value.id_to_open(Storage.get(:session, open_key))

pub live sheets = @shelf.value.sheets
pub live unread = @shelf.value.unread
pub live current = @shelf.value.find(@open_id)
pub live sheet = @current.sheet
pub live arrangement = @sheet.arrange()
pub live report = report_on(@sheet.closing, @arrangement.ending, @sheet.tala)
pub live line_reports = @arrangement.closings.map(it => report_on_line(it, @sheet.tala))

task remember_open_sheet {
  restart on @current.id

  _ = Storage.set(:session, open_key, @current.id)
}

var remembered = OwnChoices {}
pub live own = @remembered.seeing(@current)

task remember_own_choices {
  restart on @own

  @remembered = @own
}

// Earlier versions of the page put a damaged save under this key, with all of its sheets.
const set_aside_key = "sheets.unread"

task recover_set_aside_sheets {
  text = Storage.get(:local, set_aside_key) else return
  @shelf.change(it => it.recover(text))
  if not @shelf.has_failed { _ = Storage.set(:local, set_aside_key, none) }
}

task guard_unsaved_work {
  run while @shelf.has_failed

  await router.ask_before_leaving("Your changes couldn't be saved. Leave anyway?")
}

// The change is made to the newest save, which may be one that this tab hasn't yet heard of.
pub fn change(make_change: pure fn(edit Sheet)) {
  shown = copy @current

  // The sheet may only be standing in as the shelf's first, and has to stay open if that changes.
  @open_id = shown.id
  @shelf.change(it => {
    var saved = it.newest(shown)
    make_change(edit saved.sheet)
    it.put(saved)
  })
}

pub fn open(id: Str) {
  @open_id = id
  @shelf.change(it => it.open(id))
}

// Adds a sheet, and opens it.
pub fn add(added: Sheet) {
  saved = Saved { id: page.uuid(), sheet: added }
  @shelf.change(it => it.put(saved))
  open(saved.id)
}

// Deletes the open sheet, and returns its newest save.
pub fn remove_current() -> Sheet {
  shown = copy @current
  spare_id = page.uuid()
  @shelf.change(it => {
    removed = it.newest(shown)
    it.remove(removed.id, spare_id)
    removed.sheet
  })
}

pub fn dismiss_unread() {
  seen = copy @unread
  @shelf.change(it => it.dismiss(seen))
}
