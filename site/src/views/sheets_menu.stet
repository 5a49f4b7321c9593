import icons { Icon }
import widgets/menus
import widgets/toasts
import ../library
import ../player
import ../rules/sheet { Sheet }
import ./workbench

pub view SheetsMenu() {
  <menus.Menu class="ghost">
    view label() { <Icon name={icons.library}/> "Sheets" }
    for saved in library.sheets {
      <menus.RadioItem checked={saved.id == library.current.id} on.click={open(saved.id)}>
        {saved.sheet.name()}
      </menus.RadioItem>
    }
    <hr/>
    <menus.MenuItem on.click={start_afresh()}>"New sheet"</menus.MenuItem>
    <menus.MenuItem on.click={duplicate()}>"Duplicate this sheet"</menus.MenuItem>
    <menus.MenuItem on.click={delete()}>"Delete this sheet"</menus.MenuItem>
  </menus.Menu>
}

fn open(id: Str) {
  player.put_down()
  library.open(id)
}

fn add(sheet: Sheet) {
  player.put_down()
  library.add(sheet)
}

// An arranger's home pitch and script seldom change from one piece to the next.
fn start_afresh() {
  add(Sheet { home: library.sheet.home, script: library.sheet.script })
  workbench.show_notation()
}

fn duplicate() {
  add(Sheet { ..library.sheet, title: "{library.sheet.name()} (copy)" })
}

action delete() {
  overlap if running

  player.put_down()
  deleted = library.remove_current()
  if await toasts.show_with_button("Deleted “{deleted.name()}”", "Undo") { add(deleted) }
}
