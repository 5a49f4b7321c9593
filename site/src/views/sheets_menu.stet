import icons { Icon }
import widgets/menus
import widgets/toasts
import ../library
import ../rules/sheet { Sheet }
import ../switching
import ./workbench

pub view SheetsMenu() {
  <menus.Menu class="ghost">
    view label() { <Icon name={icons.library}/> "Sheets" }
    for saved in library.sheets {
      <menus.RadioItem checked={saved.id == library.current.id} on.click={switching.open(saved.id)}>
        {saved.sheet.name()}
      </menus.RadioItem>
    }
    <hr/>
    <menus.MenuItem on.click={start_afresh()}>"New sheet"</menus.MenuItem>
    <menus.MenuItem on.click={duplicate()}>"Duplicate this sheet"</menus.MenuItem>
    <menus.MenuItem on.click={delete()}>"Delete this sheet"</menus.MenuItem>
  </menus.Menu>
}

// An arranger's home pitch and script seldom change from one piece to the next.
fn start_afresh() {
  switching.add(Sheet { home: library.sheet.home, script: library.sheet.script })
  workbench.show_notation()
}

fn duplicate() {
  switching.add(Sheet { ..library.sheet, title: "{library.sheet.name()} (copy)" })
}

action delete() {
  overlap if running

  deleted = switching.remove_current()
  if await toasts.show_with_button("Deleted “{deleted.name()}”", "Undo") { switching.add(deleted) }
}
