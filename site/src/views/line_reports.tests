import test_tabs { BrowserTab, css, wait }
import ../helpers {
  QuietSpeaker, count_green, first_closing, in_cycle, one_closing, open_sheet, phrase_field,
  reports, saved_sheet, three_closings, with_first_closing,
}
import ../rules/closing { Closing }
import ../rules/sheet { Sheet }
import ../speaker { Speaker }

with test_tabs

fn words_under(tab: BrowserTab, row: Int) -> List<Text> {
  tab.texts(in_cycle(row, ".verdict :is(li, strong, p)"))
}

fn problem_lines(tab: BrowserTab) -> List<Text> { tab.texts(css(".problems b")) }

test "a report is beneath the row where its last pulse ends, and not the one that it lands on" {
  tab = open_sheet(one_closing)
  expect words_under(tab, 1) == [
    "Begin at cycle 1, beat 4 + ¼",
    "Begun there, after a wait of 1 pulse in nadai 4, the closing lands on cycle 2, beat 1.",
  ]
  expect tab.count(css(".cycle")) == 2 and tab.count(css(".verdict")) == 1
  expect count_green(tab) == 1 and problem_lines(tab).is_empty()
}

test "each closing has its own report, on the screen and in print, and the tab's is at the foot" {
  tab = open_sheet(three_closings)
  for is_printing in [false, true] {
    tab.set_printing(is_printing)
    expect count_green(tab) == 3
    expect [1, 2, 3, 4, 5].map(row => words_under(tab, row).size) == [2, 0, 0, 2, 0]
    expect words_under(tab, 4) == [
      "Begin at cycle 3, beat 4 + ½",
      "Begun there, after a wait of 6 pulses in nadai 4, the closing lands on cycle 4, beat 1 + ½.",
    ]
    expect tab.texts(css(".paper footer :is(strong, p)")) == [
      "Begin at cycle 4, beat 4 + ¼",
      "Begun there, after a wait of 7 pulses in nadai 4, the closing lands on cycle 5, beat 1.",
    ]
    expect tab.is_visible(in_cycle(4, ".verdict"))
      and tab.is_visible(in_cycle(4, ".verdict button")) != is_printing
  }
}

test "a new home pitch changes neither the text nor the rows" {
  tab = open_sheet(three_closings)
  before = tab.texts(css(".cycles"))
  tab.click("Raga and pitch")
  tab.type("Home pitch", "D4, 2 kattai")
  expect tab.texts(css(".cycles")) == before
    and saved_sheet(tab) == Sheet { ..three_closings, home: 62 }
}

test "a miss is red, and is listed in Write" {
  set_time_limit(120s)
  tab = open_sheet(three_closings)
  tab.type("Notation", with_first_closing(three_closings, "{first_closing} begin: now").notation)
  expect words_under(tab, 1) == [
    "Falls short by 1 pulse in nadai 4",
    "The closing arrives at cycle 1, beat 8 + ¾, and was meant for cycle 2, beat 1. To land, begin at cycle 1, beat 4 + ¼.",
  ]
  expect tab.texts(css(".paper h2")) == ["Pallavi (from beat 8 + ¾)"]
  expect problem_lines(tab) == ["Line 2:", "Line 5:"] and count_green(tab) == 2
  expect tab.count(in_cycle(2, ".flag.missed")) == 1

  tab.type("Notation", with_first_closing(three_closings, "{first_closing} begin: 5").notation)
  expect words_under(tab, 1).is_empty()
    and words_under(tab, 2)[0] == "Overshoots by 3 pulses in nadai 4"
  expect tab.texts(in_cycle(2, "h2")) == ["Pallavi (from beat 1 + ¾)"] and count_green(tab) == 2
}

fn waits(tab: BrowserTab) -> List<Text> { tab.texts(css(".wait .label")) }

test "Write gives a miss in the report's pulses, and a bar that's out in beats" {
  notation = "srgm srgm srgm\n{first_closing} begin: now\n{"srgm ".repeat(8)}||"
  tab = open_sheet(Sheet { notation })
  detail = "The closing arrives at cycle 1, beat 8 + ¾, and was meant for cycle 2, beat 1. To land, begin at cycle 1, beat 4 + ¼."
  expect reports(tab) == ["Falls short by 1 pulse in nadai 4", detail] and waits(tab).is_empty()
  expect tab.texts(css(".problems li")) == [
    "Line 2: Falls short by 1 pulse in nadai 4. {detail}",
    "Line 3: This || comes ¼ beat before the cycle ends.",
  ]

  tab.type("Notation", notation.replace("now", "5"))
  expect reports(tab)[0] == "Overshoots by 3 pulses in nadai 4" and waits(tab) == ["wait 4 pulses"]
}

test "a long wait and its cut are in pulses, on a line and in the tab alike" {
  music = "srgm ".repeat(4)
  tab = open_sheet(
    each(
      Sheet { notation: "{music}\n{first_closing}" },
      Sheet { notation: music, closing: Closing { phrase: "dpgrs", gap: "g ," } },
    )
  )

  for is_printing in [false, true] {
    tab.set_printing(is_printing)
    expect reports(tab) == [
      "Begin at cycle 2, beat 4 + ¼",
      "Begun there, after a wait of 29 pulses in nadai 4, the closing lands on cycle 3, beat 1. Or cut 3 pulses from the music before it, and begin at cycle 1, beat 4 + ¼.",
    ]
    expect waits(tab) == ["wait 29 pulses"] and count_green(tab) == 1
  }
}

test "typing as many commas as the wait has pulses takes it away" {
  tab = open_sheet(Sheet { notation: "nadai 3\nsrg srg\nclosing: dpgrs" })
  expect reports(tab) == [
    "Begin at cycle 1, beat 4",
    "Begun there, after a wait of 3 pulses in nadai 3, the closing lands on cycle 2, beat 1.",
  ]

  tab.type("Notation", "nadai 3\nsrg srg , , ,\nclosing: dpgrs")
  expect reports(tab) == [
    "Begin at cycle 1, beat 4",
    "Begun there, with no wait, the closing lands on cycle 2, beat 1.",
  ]
}

test "a wait is in the music's nadai, and not its phrase's" {
  tab = open_sheet(Sheet { notation: "srgm srgm\nclosing: nadai 3 s' d p g r land: 1+1/2" })
  expect reports(tab) == [
    "Begin at cycle 1, beat 4 + ½",
    "Begun there, after a wait of 6 pulses in nadai 4, the closing lands on cycle 2, beat 1 + ½.",
  ]
  expect waits(tab) == ["wait 6 pulses"]
}

test "each closing counts in the nadai above it, outside any brackets" {
  tab = open_sheet(Sheet {
    notation: "srgm srgm srgm\n{first_closing}\nnadai 7 srgmpdn (srgmpdn srgmpdn)\nclosing: srgmpdn",
  })

  expect reports(tab) == [
    "Begin at cycle 1, beat 4 + ¼",
    "Begun there, after a wait of 1 pulse in nadai 4, the closing lands on cycle 2, beat 1.",
    "Begin at cycle 2, beat 6",
    "Begun there, after a wait of 21 pulses in nadai 7, the closing lands on cycle 3, beat 1.",
  ]
  expect waits(tab) == ["wait 1 pulse", "wait 21 pulses"] and count_green(tab) == 2
}

test "a wait and a cut that aren't whole pulses keep their fractions" {
  tab = open_sheet(Sheet { notation: "srgm srgm srgm s (r)\n{first_closing}" })
  expect reports(tab)[1]
    == "Begun there, after a wait of 31½ pulses in nadai 4, the closing lands on cycle 3, beat 1. Or cut ½ pulse from the music before it, and begin at cycle 1, beat 4 + ¼."
  expect waits(tab) == ["wait 31½ pulses"]
}

test "a mistyped phrase is stepped over, and its report is red" {
  tab = open_sheet(Sheet {
    notation: one_closing.notation.replace("dpgrs", "da pa ha ri sa").replace(" tom", ""),
  })

  expect words_under(tab, 1)[..2] == [
    "Phrase, played three times: “ha” isn't a swara, so it's left out.",
    "Begin at cycle 1, beat 5",
  ]
  expect problem_lines(tab) == ["Line 2:"] and count_green(tab) == 0
  expect tab.texts(css(".editor .is-marked")) == ["ha"]
    and tab.texts(in_cycle(2, "h2")) == ["Pallavi"]
}

const no_colon =
  "“gap” has no colon, so it's left out. Write “gap:” for the gap, or “ga pa” for the notes."

test "a gap without its colon adds no notes, and its report is red" {
  tab = open_sheet(Sheet { notation: "srgm srgm srgm\nclosing: dpgrs {each("gap", "GAP")} g ," })
  expect tab.texts(css(".problems li")) == ["Line 2: {no_colon}"] and count_green(tab) == 0
  expect words_under(tab, 2)[..2]
    == ["Phrase, played three times: {no_colon}", "Begin at cycle 2, beat 3 + ¾"]
  expect waits(tab) == ["wait 31 pulses"] and tab.count(css(".cell.gap")) == 0
  expect tab.texts(css(".round-1 .sign")) == ["da", "pa", "ga", "ri", "sa", "ga", ","]
  expect tab.texts(css(".editor .is-marked")).map(it => it.lower_ascii()) == ["gap"]
}

test "ga and pa are still notes on a closing's line, and gap is still two notes elsewhere" {
  set_time_limit(120s)
  tab = open_sheet(Sheet {})
  for (word, start) in [
    ("gapa", "cycle 2, beat 2 + ¼"),
    ("ga pa", "cycle 2, beat 2 + ¼"),
    ("gap:", "cycle 1, beat 4 + ¼"),
  ] {
    tab.type("Notation", "srgm srgm srgm\nclosing: dpgrs {word} g ,\ngap")
    expect reports(tab)[0] == "Begin at {start}" and count_green(tab) == 1
    expect problem_lines(tab).is_empty() and tab.texts(css(".music .sign"))[12..] == ["ga", "pa"]
  }

  tab.type("Notation", "")
  tab.click("Closing")
  for field in [phrase_field, "Gap between", "Played on landing"] { tab.type(field, "gap") }

  expect tab.texts(css(".cell:not(.wait) .sign")).join("") == "gapa".repeat(6)
  expect count_green(tab) == 1
}

test "a report names each part that has a mistake, with its first" {
  tab = open_sheet(Sheet { notation: "closing: s x y gap: p ) z\n> a b" })
  expect words_under(tab, 1)[..3] == [
    "Phrase, played three times: “x” isn't a swara, so it's left out.",
    "Its lyrics: 1 syllable has no note to go under.",
    "Gap between: This ) has no ( before it.",
  ]
}

test "a closing that's left off has a red report, and nothing to hear" {
  set_time_limit(120s)
  tab = open_sheet(one_closing)
  for (line, why, cure) in [
    ("{first_closing} land: 9", "This tala has no beat 9", "choose another beat for it"),
    (
      "{first_closing} land: 1+1/11",
      "“land: 1+1/11” can't be read",
      "write a place such as 5 or 1+1/2, with a denominator from 2 to 9",
    ),
    (
      "{first_closing} begin: soon",
      "“begin: soon” can't be read",
      "write “now”, or a place such as 5 or 1+1/2, with a denominator from 2 to 9",
    ),
    ("{first_closing} gap: p", "“gap:” is given twice", "take one out"),
    ("closing: ", "This closing has no phrase", "give it one"),
  ] {
    tab.type("Notation", with_first_closing(one_closing, line).notation)
    expect tab.texts(in_cycle(1, ".missed :is(strong, p)"))
      == [why, "The closing is left off the sheet until you {cure}."]
    expect tab.texts(css(".verdict button")) == ["Go to line 2"]
      and problem_lines(tab)[0] == "Line 2:"
    expect tab.texts(in_cycle(1, "h2")) == ["Pallavi (from beat 4)"]
    expect tab.count(css(".lyric:not(:empty), .flag")) == 0
  }
}

test "a closing that's left off is reported even if there's no music above it" {
  tab = open_sheet(Sheet { notation: "closing:\n{each("", "srgm")}" })
  expect tab.texts(css(".cycles > .verdict strong")) == ["This closing has no phrase"]
}

test "a closing can be heard from the top of its cycle, and its notes clicked"
    with Speaker = QuietSpeaker {} {
  tab = open_sheet(Sheet { ..three_closings, tempo: 60 })
  tab.click(css("[aria-label='Closing on line 7'] button", text: "Hear it"))
  wait(3.6s)
  expect tab.texts(in_cycle(3, ".round-1.sounding .sign")) == ["sa"]

  tab.click("da at cycle 1, beat 4 + ¼")
  expect tab.texts(css(".western")) == ["A4"]
}

test "a report leads to its line, whichever tool is open" {
  tab = open_sheet(three_closings)
  tab.click(each("Write", "Closing"))
  tab.click("Go to line 7")
  expect tab.is_focused("Notation")
  tab.press("backspace")
  expect tab.value("Notation") == three_closings.notation.replace("closing: nadai", "closing nadai")
}

test "a line that's far down the text is scrolled into view" {
  padding = "\n".repeat(80)
  tab = open_sheet(Sheet { notation: "{padding}closing: s begin: now{padding}" })
  tab.resize(each(1440, 390), 700)
  tab.click("Closing")
  tab.click("Go to line 81")
  line = tab.bounding_box(css(".editor .is-marked"))
  expect line.overlaps(tab.bounding_box(css(".editor"))) and 0.0 <= line.y < 700.0 - line.height
}

test "a report gives the first reason to leave its closing off, and Write lists them all in order" {
  set_time_limit(120s)
  no_phrase = "This closing has no phrase"
  lines: List<(Text, List<Text>)> = [
    ("closing: land: 9", [no_phrase, "This tala has no beat 9"]),
    ("closing: land: 0", ["This tala has no beat 0", no_phrase]),
    ("closing: s begin: 9 land: 10", ["This tala has no beat 10", "This tala has no beat 9"]),
    ("closing: s land: 9 begin: 9", ["This tala has no beat 9"]),
    ("closing: s land: 1 ||", ["“land: 1 ||” can't be read"]),
  ]

  tab = open_sheet(Sheet {})
  for (line, reasons) in lines {
    tab.type("Notation", line)
    expect tab.texts(css(".verdict.missed strong")) == reasons[..1]
    expect tab.texts(css(".problems li")).map(it => "{it.cut('.').0}")
      == reasons.map(it => "Line 1: {it}")
  }
}

test "the word gap costs a line's lyrics their notes, but not the Closing tab's" {
  set_time_limit(120s)
  spare = "1 syllable has no note to go under."
  tab = open_sheet(Sheet { notation: "closing: s gap r\n> a b c" })
  expect words_under(tab, 1)[..3]
    == ["{phrase_field}: {no_colon}", "Its lyrics: {spare}", "Begin at cycle 1, beat 7 + ½"]
  expect tab.texts(css(".problems li")) == ["Line 1: {no_colon}", "Line 2: {spare}"]
  expect count_green(tab) == 0

  tab.type("Notation", "")
  tab.click("Closing")
  tab.type(phrase_field, "s gap r")
  tab.type("Its lyrics", "a b c")
  for is_reloaded in [false, true] {
    if is_reloaded { tab.reload() }
    expect reports(tab)[0] == "Begin at cycle 1, beat 6" and count_green(tab) == 1
    expect tab.texts(css(".round-1 .sign")) == ["sa", "ga", "pa", "ri"]
    expect tab.texts(css(".round-1 .lyric")) == ["a", "b", "c", ""]
  }
}

test "a mistake in the music leaves the closing below it green" {
  tab = open_sheet(Sheet { notation: "srgm srgm srgm ha\n{first_closing}" })
  expect tab.texts(css(".problems li")) == ["Line 1: “ha” isn't a swara, so it's left out."]
  expect reports(tab) == [
    "Begin at cycle 1, beat 4 + ¼",
    "Begun there, after a wait of 1 pulse in nadai 4, the closing lands on cycle 2, beat 1.",
  ]
  expect count_green(tab) == 1
}
