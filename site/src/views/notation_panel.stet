import icons { Icon }
import extra/code_view { CodeField, Mark }
import ../library
import ../rules/problem { Problem, Span }
import ./text_field { TextField, UndoGuard }

const most_listed = 5

const signs: List<(Text, Text)> = [
  ("sa ri ga", "one pulse each, as is s r g"),
  ("sa' ni.", "an octave up, an octave down"),
  (", ; _", "hold one pulse, hold two, rest"),
  ("(sa ri)", "twice as fast, and again inside"),
  ("nadai 3", "pulses to a beat, from here on"),
  ("| ||", "check that an anga or a cycle ends"),
  ("> va-ra _", "lyrics, where _ skips a note"),
  ("# Pallavi", "a heading"),
  ("closing: dpgrs", "a line with a phrase to play three times"),
  ("  gap: g ,", "on that line, what goes between them"),
  ("  land: 1+1/2", "where it lands, if not on beat 1"),
  ("  begin: now", "straight after the music, or at a place"),
]

pub view NotationPanel() {
  var draft = library.sheet.notation
  live problems = library.arrangement.problems
  live marks =
    @problems.map(it => Mark { line: it.span.line, start: it.span.start, end: it.span.end })

  fn save() {
    notation = @draft
    library.change(it => it.notation = copy notation)
  }

  <label>
    "Title"
    <TextField
      text={library.sheet.title}
      placeholder="Untitled"
      on.edit={library.change(it => it.title = copy value)}
    />
  </label>
  <div id="editor" class="editor">
    <UndoGuard saved={library.sheet.notation} typed={edit @draft}>
      <CodeField
        id="notation"
        aria-label="Notation"
        placeholder="sa ri ga ma  pa da ni sa'"
        value={edit @draft}
        marks={@marks}
        on.input={save()}
      />
    </UndoGuard>
  </div>
  <Problems problems={@problems} on.pick={go_to(value.span)}/>
  <dl class="signs">
    for (sign, meaning) in signs key sign {
      <dt><code>{sign}</code></dt>
      <dd>{meaning}</dd>
    }
  </dl>
}

// Puts the caret just after this part of the text, and scrolls to it.
pub fn go_to(span: Span) {
  lines = library.sheet.notation.lines()
  above = lines[..span.line - 1].map(line => "{line}\n").join("")
  Window.focus("notation")
  Window.place_caret("notation", above + lines[span.line - 1][..span.end])
  Window.reveal_row("editor", "{span.line}")
}

view Problems(problems: [Problem], on.pick: Problem) {
  <ul class="problems" aria-label="Problems" aria-live="polite">
    for index, problem in problems[..min(problems.size, most_listed)] key index {
      <li>
        <button class="plain" on.click={on.pick(problem)}>
          <Icon name={icons.triangle_alert}/>
          <span><b>"Line {problem.span.line}:"</b> " {problem.message}"</span>
        </button>
      </li>
    }
    if problems.size > most_listed {
      <li class="muted">"And {problems.size - most_listed} more."</li>
    }
  </ul>
}
