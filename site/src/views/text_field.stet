// A browser keeps a field's undo history when the page replaces its text, and undo then splices the
// old text into the new. So when the saved text isn't what was typed here, as after a change in
// another tab, this takes it up and draws the field afresh.
pub view UndoGuard(saved: Str, edit typed: Text, children: view()) {
  var replacements = 0

  task follow_saved {
    restart on saved

    if saved == @typed { return }
    @typed = saved
    @replacements += 1
  }

  <Fresh key={@replacements}>children()</Fresh>
}

// This only gives the key a tag to stand on.
view Fresh(children: view()) { children() }

pub view TextField(text: Str, on.edit: Text, ...input) {
  var typed: Text = text

  <UndoGuard saved={text} typed={edit @typed}>
    <input
      value={text}
      on.input={
        @typed = value
        on.edit(value)
      }
      ...
    />
  </UndoGuard>
}
