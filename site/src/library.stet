// The sheet that's being worked on.
import ./rules/samples
import ./rules/sheet { Sheet }

pub var sheet = samples.morning
pub live arrangement = @sheet.arrange()

pub fn change(make_change: pure fn(edit Sheet)) { make_change(edit @sheet) }
