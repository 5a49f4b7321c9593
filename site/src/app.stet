import extra/panes/divider { Divider }
import widgets/shortcuts
import widgets/toasts
import widgets/tooltips
import ./player
import ./speaker { Speaker, WebAudio }
import ./views/file_buttons { FileButtons }
import ./views/note_bar { NoteBar }
import ./views/paper { Paper }
import ./views/sheets_menu { SheetsMenu }
import ./views/transport { Transport }
import ./views/unread_notice { UnreadNotice }
import ./views/workbench { Workbench }

with Speaker = WebAudio {}

const play_command = shortcuts.Command { id: "play", label: "Play or stop", keys: "mod+enter" }
const narrowest_panel = 320
const widest_panel = 760

view Page() {
  var panel_width = 440
  var width_at_grab = 0
  var listener = shortcuts.Listener()

  <div
    class="app"
    style.--panel-width="{@panel_width}px"
    on.keydown={if @listener.press(event, [play_command]) is not none { player.toggle() }}
  >
    <header class="top-bar">
      <span class="wordmark">"Swara " <i>"&"</i> " Tala Sheet"</span>
      <SheetsMenu/>
      <FileButtons/>
      <Transport/>
    </header>
    <Workbench/>
    <Divider
      class="divider"
      label="Editor"
      size={@panel_width}
      least={narrowest_panel}
      most={widest_panel}
      on.grab={@width_at_grab = @panel_width}
      on.move={@panel_width = (@width_at_grab + value).clamp(narrowest_panel, widest_panel)}
    />
    <main>
      <UnreadNotice/>
      <div class="desk"><Paper/></div>
      <NoteBar/>
    </main>
    <toasts.ToastList/>
    <tooltips.Tooltips/>
  </div>
}
