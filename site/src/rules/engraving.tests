import ../helpers { cells_of }
import ./closing { Closing }

const two_beats = Tala { angas: [2] }

fn cells(sheet: Sheet) -> List<Cell> { cells_of(engrave(sheet)) }

fn labels(sheet: Sheet) -> List<Text> { cells(sheet).map(it => it.label).filter(it => it != "") }

test "a note that runs into the next beat is written once, and then tied" {
  drawn = cells(Sheet { notation: "s nadai 1 r\n> a b" })
  expect drawn.map(it => (it.sign, it.lyric)) == [("sa", "a"), ("ri", "b"), ("‿", "")]
  expect drawn.map(it => it.note is not none) == [true, true, false]
}

expect cells(Sheet { notation: "g , _", script: :letters }).map(it => it.sign) == ["G", ",", "–"]
expect cells(Sheet { notation: "g n", script: :tamil }).map(it => it.sign) == ["க", "நி"]

expect cells(Sheet { notation: "g m", raga: Raga { omitted: [:ma] } }).map(it => it.is_outside_raga)
  == [false, true]

expect labels(Sheet { notation: "s nadai 5 r g nadai 4 m" }) == ["khandam", "chatusram"]

expect labels(Sheet { notation: "nadai 3 s", closing: Closing { phrase: "s r", nadai: 3 } })
  == ["tisram", "wait 17 pulses", "1", "2", "3"]

test "a heading inside a cycle says where it begins" {
  sheet = Sheet { notation: "# A\nsrgm p\n# B\ndns\n# C\ns", tala: two_beats }
  expect engrave(sheet).cycles.map(it => it.heading) == ["A · B (from beat 2 + ¼)", "C"]
}

// All of the sheet's headings, from top to bottom.
fn headings(engraving: Engraving) -> List<Text> {
  (engraving.cycles.map(it => it.heading) + [engraving.last_heading]).filter(it => it != "")
}

// Most of these are whole beats, so that the music often ends with its cycle.
const kinds_of_line: List<Text> = [
  "srgm",
  "srgm srgm ||",
  "s",
  "> la",
  "closing:",
  "closing: srgm",
  "closing: srgm land: 2",
  "closing: srgm begin: now",
]

test "every heading is on the sheet once, in order, and adds no row and no time" (
  picks: List<u8?>,
  has_closing: Bool,
) {
  var lines = List<Text>(), typed = List<Text>()
  for at, pick in picks {
    if pick is none { typed.push("H{at}") }
    lines.push(pick.map(it => kinds_of_line[it % kinds_of_line.size]) else "# H{at}")
  }

  closing = Closing { phrase: if has_closing { "s" } else { "" } }
  sheet = Sheet { notation: lines.join("\n"), tala: two_beats, closing }
  shown = headings(engrave(sheet)).join(" ").words().list().filter(it => it.starts_with("H"))
  expect shown.join(" ") == typed.join(" ")

  bare = Sheet { ..sheet, notation: lines.filter(it => not it.starts_with("#")).join("\n") }
  expect engrave(sheet).cycles.map(it => it.angas) == engrave(bare).cycles.map(it => it.angas)
}

test "a beat is as wide as its fullest cycle needs" {
  sheet = Sheet { notation: "(srgr srgr) nadai 1 s s s", tala: two_beats, script: :letters }

  // The second beat has to hold the label "1 to a beat".
  expect engrave(sheet).beat_widths == [880, 505]
  expect engrave(Sheet { ..sheet, notation: "s" }).beat_widths
    == [least_beat_width, least_beat_width]
}

test "there's a row for the beat that a closing is aimed at, even if nothing is played there" {
  expect engrave(Sheet { closing: Closing { phrase: "s" } }).cycles.size == 2
}

test "there's a row for an early closing's aim, even if a later one lands before it" {
  expect engrave(Sheet { notation: "closing: s begin: now\nclosing: r land: 3" }).cycles.size == 2
}

expect labels(Sheet { notation: "closing: s begin: now\nclosing: nadai 3 r begin: now\ng" })
  == ["1", "2", "3", "1 · tisram", "2", "3", "chatusram"]
