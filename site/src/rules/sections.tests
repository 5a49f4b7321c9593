import ../helpers { one_closing, three_closings, with_first_closing }
import ./beats { length_text, ticks_per_beat }
import ./closing { Closing }
import ./label { Label }
import ./report { Field, report_on_line }
import ./sheet { Sheet }
import ./tala { adi }

// Each placed closing's wait, its start and its end.
fn timings(sheet: Sheet) -> List<Text> {
  sheet.arrange().placements().map(it => {
    wait = length_text(it.start - it.music_end)
    "{wait}; {sheet.tala.time_text(it.start)}; {sheet.tala.time_text(it.end)}"
  })
}

fn verdicts(sheet: Sheet) -> List<Verdict> {
  sheet.arrange().closings.map(it => judge(it.ending, sheet.tala))
}

fn problems(sheet: Sheet) -> List<Text> {
  sheet.arrange().problems.map(it => "{it.span.line}: {it.message}")
}

fn pallavi(sheet: Sheet) -> Text { adi.time_text(sheet.arrange().headings[0].time) }

test "the next section enters on the landing" {
  expect timings(one_closing) == ["¼ beat; cycle 1, beat 4 + ¼; cycle 2, beat 1"]
  expect pallavi(one_closing) == "cycle 2, beat 1" and problems(one_closing).is_empty()
}

test "each closing counts from the one before, and the tab's comes last" {
  expect timings(three_closings) == [
    "¼ beat; cycle 1, beat 4 + ¼; cycle 2, beat 1",
    "1½ beats; cycle 3, beat 4 + ½; cycle 4, beat 1 + ½",
    "1¾ beats; cycle 4, beat 4 + ¼; cycle 5, beat 1",
  ]
  expect problems(three_closings).is_empty()
}

test "the music goes on from a closing that falls short, and the later closings still land" {
  sheet = with_first_closing(three_closings, "closing: dpgrs gap: g , begin: now")
  expect pallavi(sheet) == "cycle 1, beat 8 + ¾"
  expect problems(sheet) == [
    "2: Falls short by 1 pulse in nadai 4. The closing arrives at cycle 1, beat 8 + ¾, and was meant for cycle 2, beat 1. To land, begin at cycle 1, beat 4 + ¼.",
    "5: This || comes ¼ beat before the cycle ends.",
  ]
  expect timings(sheet)[1..]
    == ["1¾ beats; cycle 3, beat 4 + ½; cycle 4, beat 1 + ½", timings(three_closings)[2]]
}

test "the music goes on from a closing that overshoots, and the later closings still land" {
  sheet = with_first_closing(three_closings, "closing: dpgrs gap: g , begin: 5")
  expect verdicts(sheet)[0].headline == "Overshoots by 3 pulses in nadai 4"
  expect pallavi(sheet) == "cycle 2, beat 1 + ¾"
  expect timings(sheet)[1..]
    == ["¾ beat; cycle 3, beat 4 + ½; cycle 4, beat 1 + ½", timings(three_closings)[2]]
}

test "a line is offered the same cut as the tab" {
  music = "srgm ".repeat(4)
  in_tab = Sheet { notation: music, closing: Closing { phrase: "dpgrs", gap: "g ," } }
  verdict = judge(in_tab.arrange().ending else panic("the tab has a closing"), adi)
  expect verdicts(Sheet { notation: "{music}\nclosing: dpgrs gap: g ," }) == [verdict]
  expect verdict.detail
    == "Begun there, after a wait of 29 pulses in nadai 4, the closing lands on cycle 3, beat 1. Or cut 3 pulses from the music before it, and begin at cycle 1, beat 4 + ¼."
}

test "a closing and its wait have the nadai that a comma would, just after the music above" {
  (music, nadai) = each(
    ("", 4),
    ("nadai 5 srgmp", 5),
    ("nadai 7 s (r g)", 7),
    ("s (r nadai 5 g", 5),
    ("srgm nadai 3", 3),
    ("srgm\nnadai 3\n# nadai 5\n> nadai 7", 3),
    ("nadai 3 s\nclosing: nadai 5 r gap: nadai 7 g", 3),
    ("nadai 3 s\nclosing: nadai 5 r land: 9", 3),
  )

  sheet = each(
    Sheet { notation: "{music}\nclosing: nadai 9 s\nnadai 2 s" },
    Sheet { notation: music, closing: Closing { phrase: "s", nadai: 9 } },
  )

  arrangement = sheet.arrange()
  expect arrangement.placements().last()?.music_nadai == nadai
  expect arrangement.score.events.last_where(it => it.part is :wait)?.step.pace.nadai == nadai
}

test "a cut never reaches back into the last closing that was placed" {
  between = each("s", "s\nclosing:")
  sheet = Sheet { notation: "closing: srgm land: 5\n{between}\nclosing: dpgrs gap: g ," }
  expect timings(sheet)
    == ["1 beat; cycle 1, beat 2; cycle 1, beat 5", "7 beats; cycle 2, beat 4 + ¼; cycle 3, beat 1"]
  expect not verdicts(sheet).any(it => it.detail.contains("cut"))
}

test "a cut may reach back past a closing that's left off" {
  sheet = Sheet { notation: "{"srgm ".repeat(4)}\nclosing:\nclosing: dpgrs gap: g ," }
  expect verdicts(sheet)[1].detail.contains("Or cut 3 pulses")
}

test "a closing that's left off says why, and takes no time" {
  (line, why) = each(
    ("closing: dpgrs gap: g , land: 9", "This tala has no beat 9"),
    ("closing: dpgrs gap: g , begin: 9", "This tala has no beat 9"),
    ("closing: dpgrs gap: g , land: 1+1/11", "“land: 1+1/11” can't be read"),
    ("closing: dpgrs gap: g , begin: soon", "“begin: soon” can't be read"),
    ("closing: dpgrs gap: g , gap: p", "“gap:” is given twice"),
    ("closing:", "This closing has no phrase"),
  )

  sheet = with_first_closing(one_closing, line)
  expect verdicts(sheet).map(it => it.headline) == [why]
  expect problems(sheet)[0].starts_with("2: {why}. The closing is left off the sheet until you ")
  expect pallavi(sheet) == "cycle 1, beat 4"
  expect sheet.arrange().score.events.all(it => it.part is :music and it.step.lyric == "")
}

test "every reason to leave a closing off is a problem" {
  expect problems(Sheet { notation: "closing: ha land: 9 begin: 10 gap: gap:" })
      .map(it => "{it.cut('.').0}")
    == [
      "1: “ha” isn't a swara, so it's left out",
      "1: “gap:” is given twice",
      "1: This closing has no phrase",
      "1: This tala has no beat 9",
      "1: This tala has no beat 10",
    ]
}

test "a longer tala brings back a closing whose beat was lacking" {
  sheet = with_first_closing(
    Sheet { ..one_closing, tala: Tala { angas: [5, 5, 2, 2] } },
    "closing: dpgrs gap: g , land: 9",
  )
  expect timings(sheet) == ["¼ beat; cycle 1, beat 4 + ¼; cycle 1, beat 9"]
}

test "a comma below a closing holds its last note" {
  sheet = Sheet { notation: "nadai 3\nCLOSING: srg Land: 5 gap: ,\n, , , gap" }
  expect timings(sheet) == ["⅓ beat; cycle 1, beat 1 + ⅓; cycle 1, beat 5"]
    and problems(sheet).is_empty()

  score = sheet.arrange().score
  expect score.note_positions()[8..].map(at => {
    "{adi.place_at(score.events[at].start).text()} for {length_text(score.held_ticks(at))}"
  }) == ["beat 4 + ⅔ for 1⅓ beats", "beat 6 for ⅓ beat", "beat 6 + ⅓ for ⅓ beat"]
}

test "a heading or a bar keeps to its own side of a closing" {
  arrangement = Sheet { notation: "srgm |\n# Above\nclosing: s | land: 5\n# Below\n| s" }.arrange()
  expect arrangement.headings.map(it => it.time) == [ticks_per_beat, 4 * ticks_per_beat]
  expect arrangement.problems.map(it => it.span.line) == [1]
}

test "the same slip is reported again after a closing has been placed, and only then" {
  (closing, lines) = each(("closing: s", 2), ("closing: s land: x", 1))
  slip = "{"s".repeat(31)} ||"
  below = if lines == 2 { slip } else { "s{slip}" }
  expect problems(Sheet { notation: "{slip}\n{closing}\n{below}" })
      .count(it => it.contains("This ||"))
    == lines
}

test "whichever part's colon is forgotten, wherever it stands, the closing isn't green" {
  label = each(Label.all.filter(it => it is not :phrase))
  word = each(label.word, label.word.upper_ascii()).replace(":", "")
  (before, after) = (each("s ", "s,", "s|", "s gap: r ", "s land: 2 "), each("", " g", ",", " 1"))
  arrangement = Sheet { notation: "closing: {before}{word}{after}" }.arrange()
  expect not report_on_line(arrangement.closings[0], adi).report.is_right()
  expect not arrangement.problems.is_empty()
}

test "the word gap is one mistake in the part where it stands, and changes nothing that's played" {
  (part, field) = each(("", Field.phrase), ("p gap:", Field.gap))
  (before, after) =
    each(("", " s"), ("s ", ""), ("s,", ",r"), ("(", ")s"), ("s-", "|"), ("s\u{a0}", "_"))
  word = each("gap", "Gap", "gAP")
  line = "closing:{part}{before}{word}{after}"
  arrangement = Sheet { notation: line }.arrange()
  expect arrangement.score == Sheet { notation: "closing:{part}{before}{after}" }.arrange().score
  expect arrangement.problems.map(it => "{line[it.span.start..it.span.end]}") == [word]
  expect report_on_line(arrangement.closings[0], adi).report.mistakes.map(it => it.field) == [field]
}

test "a longer word, a dotted one and a lyric aren't the word gap" {
  text = each("gapa", "sgap", "gap'", "gap.", "ga p", "s\n> gap")
  expect problems(Sheet { notation: "closing: {text}" }).is_empty()
}

type Syllables = Int where 0 <= it <= 2

const scraps: List<Text> = [
  " s",
  "ஸ ",
  " ",
  "\u{a0}",
  ",",
  "(",
  ")",
  "||",
  " ha",
  ":",
  " nadai 3 ",
  " gap:",
  " gap",
  " LAND:",
  " begin:",
  " closing:",
  "now",
  "1",
  "9",
  "+1/2",
  "+½",
]

test "whatever a closing line says, its report is green just if Write lists no problem" (
  picks: List<u8>,
  syllables: Syllables,
) {
  line = "closing:" + picks.map(it => scraps[it % scraps.size]).join("")
  lines: List<Text> = ["srgm", line, ">{" la".repeat(syllables)}", "pdn"]
  arrangement = Sheet { notation: lines.join("\n") }.arrange()
  expect report_on_line(arrangement.closings[0], adi).report.is_right()
    == arrangement.problems.is_empty()
  for problem in arrangement.problems {
    Span { line: number, start, end } = problem.span
    expect number is 2 | 3 and start < end and lines[number - 1].slice(start, end) is not none
  }
}
