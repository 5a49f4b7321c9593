import extra/panes/divider { Divider }
import ./speaker { Speaker, WebAudio }
import ./views/note_bar { NoteBar }
import ./views/paper { Paper }
import ./views/workbench { Workbench }

with Speaker = WebAudio {}

const narrowest_panel = 320
const widest_panel = 760

view Page() {
  var panel_width = 440
  var width_at_grab = 0

  <div class="app" style.--panel-width="{@panel_width}px">
    <header class="top-bar">
      <span class="wordmark">"Swara " <i>"&"</i> " Tala Sheet"</span>
    </header>
    <Workbench/>
    <Divider
      class="divider"
      label="Editor"
      size={@panel_width}
      least={narrowest_panel}
      most={widest_panel}
      on.grab={@width_at_grab = @panel_width}
      on.move={@panel_width = (@width_at_grab + value).clamp(narrowest_panel, widest_panel)}
    />
    <main>
      <div class="desk"><Paper/></div>
      <NoteBar/>
    </main>
  </div>
}
