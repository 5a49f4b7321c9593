// Finds the sheets in a damaged save. That may no longer be JSON, so each is looked for by itself.
import ./damage { read_intact }
import ./shelf { Saved }

// `rest` is the save with those sheets cut out.
pub data Salvage { sheets: List<Saved>, rest: Text }

pub fn salvage(text: Str) -> Salvage {
  var sheets = List<Saved>(), rest = "", left = text
  while left.find('{') is some(start) {
    object = leading_object(left[start..])
    if read_intact<Saved>(object) is some(saved) {
      sheets.push(saved)
      rest.add(left[..start])
      left = left[start + object.size..]
    } else {
      rest.add(left[..start + 1])
      left = left[start + 1..]
    }
  }

  Salvage { sheets, rest: rest + left }
}

// The text up to the brace that closes its first one. It's empty if there's none, or no name
// follows.
fn leading_object(text: Str) -> Str {
  if not text[1..].trim().starts_with("\"") { return "" }
  var depth = 0, is_in_string = false, is_escaped = false
  for at, byte in text.bytes {
    match byte {
      _ if is_escaped => is_escaped = false
      '\\' => is_escaped = true
      '"' => is_in_string = not is_in_string
      _ if is_in_string => {}
      '{' => depth += 1
      '}' => depth -= 1
      else => {}
    }

    if depth == 0 { return text[..at + 1] }
  }

  ""
}
