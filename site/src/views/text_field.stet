// A browser keeps a field's undo history when the page replaces its text, and undo then splices the
// old text into the new. So text that wasn't typed here gets a new field.
pub view TextField(text: Str, on.edit: Text, ...input) {
  var typed: Text = text
  var replacements = 0

  task follow_text {
    restart on text

    if text == @typed { return }
    @typed = text
    @replacements += 1
  }

  <input
    key={@replacements}
    value={text}
    on.input={
      @typed = value
      on.edit(value)
    }
    ...
  />
}
