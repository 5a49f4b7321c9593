import widgets/tabs
import ../library
import ./closing_panel { ClosingPanel }
import ./notation_panel { NotationPanel }
import ./raga_panel { RagaPanel }
import ./tala_panel { TalaPanel }

table Tool | label: Str {
  notation | "Write"
  tala     | "Tala"
  raga     | "Raga and pitch"
  closing  | "Closing"
}

var tool = Tool.notation

pub fn show_notation() { @tool = :notation }

pub view Workbench() {
  // A change of tala can put the bars out, so the count shows whichever tool is open.
  live problems = library.arrangement.problems.size

  <aside class="workbench" aria-label="Editor">
    <tabs.Tabs
      id="tools"
      aria-label="Tools"
      items={Tool.all}
      selected={@tool}
      on.select={@tool = value}
    >
      view label(item) {
        {item.label}
        if item is :notation and @problems > 0 {
          <span class="badge danger">{@problems.with_noun("problem", "problems")}</span>
        }
      }
    </tabs.Tabs>
    <tabs.Panel id="tools">
      // This one is only hidden, so that its field keeps its caret and its undo history. The
      // browser sends it an undo or a redo wherever the focus is, and would use up that step
      // without being able to change a hidden field.
      <div
        class="panel"
        hidden={@tool != :notation}
        on.beforeinput={if @tool != :notation { event.prevent_default() }}
      >
        <NotationPanel key={library.current.id}/>
      </div>
      match @tool {
        :notation => {}
        :tala => <div class="panel"><TalaPanel/></div>
        :raga => <div class="panel"><RagaPanel/></div>
        :closing => <div class="panel"><ClosingPanel key={library.current.id}/></div>
      }
    </tabs.Panel>
  </aside>
}
