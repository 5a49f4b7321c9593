// Each clause of a closing's line begins with its label. The phrase's is the line's first word.
pub table Label | word: Str {
  phrase        | "closing:"
  gap           | "gap:"
  land          | "land:"
  begin         | "begin:"
}
