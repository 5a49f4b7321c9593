import icons { Icon }
import uploads
import widgets/menus
import widgets/toasts
import ../library
import ../rules/midi
import ../rules/shelf { read_sheet_file, sheet_file_text }
import ../switching

pub view FileButtons() {
  <uploads.FileButton class="ghost" accept=".json" on.files={for file in value { open_file(file) }}>
    <Icon name={icons.folder_open}/>
    "Open"
  </uploads.FileButton>
  <menus.Menu class="ghost">
    view label() { <Icon name={icons.download}/> "Export" }
    <menus.MenuItem on.click={Window.print()}>"Print, or save as PDF"</menus.MenuItem>
    <menus.MenuItem on.click={download("mid", "audio/midi", midi.encode(library.sheet))}>
      "MIDI file"
    </menus.MenuItem>
    <menus.MenuItem on.click={download_sheet()}>"Sheet file, to open here later"</menus.MenuItem>
  </menus.Menu>
}

fn download_sheet() {
  download("json", "application/json", sheet_file_text(library.sheet))
}

fn download(extension: Str, content_type: Str, bytes: [u8]) {
  Files.download(Files.from_bytes("{library.sheet.name()}.{extension}", content_type, bytes))
}

action open_file(file: File) {
  queue if running

  text = await Files.read_text(file) else ""
  opened = read_sheet_file(text) else {
    toasts.show("“{Files.name(file)}” isn't a sheet file from this page.", kind: :error)
    return
  }

  switching.add(opened)
}
