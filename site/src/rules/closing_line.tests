fn found(line: Str) -> ClosingLine { read_closing(line, 1, 4) }

fn faults(line: Str) -> List<(Text, Unplaced)> {
  found(line).faults.map(fault => {
    span = fault.span else panic("a clause's fault has its span")
    ("{line[span.start..span.end]}", fault.why)
  })
}

fn mistyped(line: Str) -> List<Text> {
  found(line).read().mistakes.all().map(it => "{line[it.span.start..it.span.end]}")
}

expect ["closing: s", "\u{a0} CLOSING:", "Closing:s"].all(it => is_closing(it))
expect ["closing s", "s closing: s", "# closing: s", "> closing:", ""].all(it => not is_closing(it))

// All that a line says, without where it says it.
fn said(line: ClosingLine) -> (Text, Text, Text, Nadai, Place, Begin) {
  (line.phrase.text, line.gap.text, line.lyrics.text, line.nadai, line.target, line.begin)
}

expect said(found("closing:dpgrs")) == ("dpgrs", "", "", 4, Place {}, Begin.calculated)
expect found("  Closing: s").span == Span { line: 1, start: 2, end: 10 }

test "the parts may come in any order, in any case, and with any spaces" {
  parts: List<Text> = ["GAP:g ,", "Land: 2\u{a0}+ 1/2 ", "begin:3+2/3 "]
  order = each([0, 1, 2], [0, 2, 1], [1, 0, 2], [1, 2, 0], [2, 0, 1], [2, 1, 0])
  line = found("closing: ஸ r'{order.map(at => parts[at]).join("")}")
  expect line.faults.is_empty() and line.read().mistakes.all().is_empty()
  target = Place { beat: 2, offset: ticks_per_beat / 2 }
  start = Place { beat: 3, offset: ticks_per_beat * 2 / 3 }
  expect said(line) == (" ஸ r'", "g ,", "", 4, target, Begin.chosen(start))
}

expect found("closing: s begin: Now ").begin == Begin.after_music

test "a fraction is read exactly, if it's below one and its denominator is from 2 to 9" {
  for denominator in 0..=12 {
    for numerator in 0..=12 {
      line = found("closing: s land: 7+{numerator}/{denominator}")
      expect line.faults.is_empty() == (2 <= denominator <= 9 and numerator < denominator)
      if line.faults.is_empty() {
        expect line.target.beat == 7
        expect line.target.offset * denominator == numerator * ticks_per_beat
      }
    }
  }
}

test "a place may be copied from a report" {
  place = Place { beat: 4, offset: ticks_per_beat * each(0..12) / 12 }
  line = found("closing: s begin: {place.text().replace("beat", "")}")
  is_twelfths = place.text().ends_with("/12")
  expect line.faults.is_empty() != is_twelfths
  expect is_twelfths or line.begin == :chosen(place)
}

test "a place that can't be read is a fault" {
  label = each(Label.land, Label.begin)
  text = each(
    "",
    "soon",
    "-1",
    "+1",
    "+1/2",
    "1+",
    "1/2",
    "1 1/2",
    "1.5",
    "1+1",
    "1+1/2+1/4",
    "1 2",
    "5 |",
    "9".repeat(30),
  )
  part = "{label.word} {text}".trim()
  expect faults("closing: s {part}  gap: p") == [("{part}", Unplaced.unreadable(label, text))]
}

expect faults("closing: s land: now") == [("land: now", Unplaced.unreadable(:land, "now"))]

expect faults("closing: s land: 0 begin: 500")
  == [("land: 0", Unplaced.no_such_beat(0)), ("begin: 500", Unplaced.no_such_beat(500))]

test "a part that's given twice is a fault, even if it says the same" {
  label = each(Label.all)
  expect faults("closing: s gap: p land: 1 begin: 1 {label.word} 1")
    == [("{label.word}", Unplaced.given_twice(label))]
}

expect mistyped("closing: ஸ ha (r land: 2 gap: x )") == ["ha", "(", "x", ")"]

test "a label that doesn't begin a word is a mistake, and adds no note" {
  line = "closing: s ggap: p"
  expect mistyped(line) == ["ggap:"] and found(line).read().phrase.size == 2
}
