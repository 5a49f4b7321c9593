// Changes which sheet is open. The views do that only through here, so that the music is always
// stopped and the picked note let go.
import ./library
import ./player
import ./rules/sheet { Sheet }

pub fn open(id: Str) {
  player.put_down()
  library.open(id)
}

// Adds a sheet, and opens it.
pub fn add(sheet: Sheet) {
  player.put_down()
  library.add(sheet)
}

// Deletes the open sheet, and returns its newest save.
pub fn remove_current() -> Sheet {
  player.put_down()
  library.remove_current()
}
