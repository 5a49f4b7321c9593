import math
import test_tabs { BrowserTab, css, open_tab, wait }
import ../helpers {
  QuietSpeaker, beats_of, count_green, in_cycle, open_sheet, phrase_field, reports, saved_sheet,
  store_sheet, whole_page,
}
import ../rules/closing { Closing }
import ../rules/sheet { Sheet }
import ../speaker { Speaker }

with test_tabs

// The closing is 3 × 5 + 2 × 2 = 19 pulses, so it has to begin 13 pulses into Adi's 32.
fn closing_after(pulses: Int) -> BrowserTab {
  tab = open_tab("/")
  tab.type("Notation", "n".repeat(pulses))
  tab.click("Closing")
  tab.type(phrase_field, "d p g r s")
  tab.type("Gap between", "p ,")
  tab.type("Played on landing", "s'")
  tab
}

test "the closing is placed so that it lands" {
  tab = closing_after(2)
  expect reports(tab) == [
    "Begin at cycle 1, beat 4 + ¼",
    "Begun there, after a wait of 11 pulses in nadai 4, the closing lands on cycle 2, beat 1.",
  ]
  expect tab.is_visible("3 × 1¼ + 2 × ½ = 4¾ beats")
  expect beats_of(tab, 1)
    == "ni ni /  /  / da pa ga | ri sa pa , / da pa ga ri | sa pa , da / pa ga ri sa"
  expect tab.texts(in_cycle(1, ".label")) == ["wait 11 pulses", "1", "2", "3"]
  expect tab.texts(css(".round-2 .lyric")) == ["ta", "di", "gi", "na", "tom"]
  expect tab.texts(in_cycle(2, ".beat:first-child .cell:has(.flag) .sign")) == ["sa"]
}

test "music that runs a little long is offered a cut, which leaves no wait" {
  tab = closing_after(16)
  expect reports(tab) == [
    "Begin at cycle 2, beat 4 + ¼",
    "Begun there, after a wait of 29 pulses in nadai 4, the closing lands on cycle 3, beat 1. Or cut 3 pulses from the music before it, and begin at cycle 1, beat 4 + ¼.",
  ]
  expect tab.is_visible("3 × 1¼ + 2 × ½ = 4¾ beats")

  tab.click("Write")
  tab.type("Notation", "n".repeat(13))
  expect reports(tab) == [
    "Begin at cycle 1, beat 4 + ¼",
    "Begun there, with no wait, the closing lands on cycle 2, beat 1.",
  ]
}

test "a shortfall is exact, and one click mends it" {
  tab = closing_after(10)
  tab.type("Begin", "Straight after the music")
  expect reports(tab) == [
    "Falls short by 3 pulses in nadai 4",
    "The closing arrives at cycle 1, beat 8 + ¼, and was meant for cycle 2, beat 1. To land, begin at cycle 1, beat 4 + ¼.",
  ]
  expect tab.count(in_cycle(2, ".flag.missed")) == 1

  tab.click("Begin there")
  expect reports(tab)[0] == "Begin at cycle 1, beat 4 + ¼"
  expect tab.count(css(".flag.missed")) == 0
}

test "an excess is exact across nadais" {
  tab = closing_after(0)
  tab.type("Nadai", "3, tisram")
  tab.type("Land on fraction", "+ ¼")
  tab.type("Begin", "On a beat that I choose")
  tab.type("Begin on beat", "beat 3")
  tab.type("Begin on fraction", "+ ⅓")

  // It runs from 2⅓ for 6⅓ to 8⅔, and is aimed at 8¼. That's 5/12 beat, in the music's nadai.
  expect reports(tab)[0] == "Overshoots by 1⅔ pulses in nadai 4"
}

test "the wait is in the music's pulses, and the longer gaps are in the tab's" {
  tab = open_sheet(Sheet { notation: "nadai 5 srgmp srgmp", closing: Closing { phrase: "srgm" } })
  tab.click("Closing")
  words: List<Text> = [
    "Begin at cycle 1, beat 6",
    "Begun there, after a wait of 15 pulses in nadai 5, the closing lands on cycle 2, beat 1.",
  ]

  expect tab.texts(css(".verdict :is(strong, p)")) == words + words
  expect tab.texts(css(".wait .label")) == ["wait 15 pulses"]
  expect tab.is_visible("Add 6 pulses to each gap, with no wait")
}

test "with no music, the wait is in nadai 4" {
  tab = open_sheet(Sheet { closing: Closing { phrase: "srgm srgm" } })
  expect reports(tab) == [
    "Begin at cycle 1, beat 3",
    "Begun there, after a wait of 8 pulses in nadai 4, the closing lands on cycle 2, beat 1.",
  ]
}

test "longer gaps can take the place of the wait" {
  tab = closing_after(9)
  tab.click("Add 2 pulses to each gap, with no wait")
  expect tab.value("Gap between") == "p , , ,"
  expect reports(tab)[1] == "Begun there, with no wait, the closing lands on cycle 2, beat 1."
}

test "longer gaps change nothing else, and the landing is still drawn and played"
    with Speaker = QuietSpeaker {} {
  typed = Closing { phrase: "d p g r s", lyrics: "ta di gi na tom", gap: "p ,", finish: "s'" }
  sheet = Sheet {
    notation: "n".repeat(9),
    tempo: 60,
    closing: Closing { ..typed, entry: each(Entry.calculated, Entry.after_music) },
  }

  tab = open_sheet(sheet)
  tab.click("Closing")
  tab.click("Add 2 pulses to each gap, with no wait")
  expect saved_sheet(tab) == Sheet { ..sheet, closing: Closing { ..typed, gap: "p , , ," } }
  expect reports(tab)[0] == "Begin at cycle 1, beat 3 + ¼"
  expect tab.texts(in_cycle(2, ".beat:first-child .finish:has(.above i) .sign")) == ["sa"]

  // A beat lasts for a second, and upper sa is at 523 Hz.
  tab.click("Play")
  wait(9s)
  last = Speaker.pluck.calls.last() else panic("nothing was played")
  expect (last.args.frequency.to_fixed(0), last.args.at.to_fixed(2)) == ("523", "8.00")
}

test "a tala that loses the landing beat says so, and doesn't pick another" {
  tab = closing_after(0)
  tab.type("Land on beat", "beat 8")
  tab.click("Tala")
  tab.click("Shorten anga 1")
  expect reports(tab)[0] == "This tala has no beat 8" and tab.count(css(".cell")) == 0
  tab.click("Lengthen anga 1")
  expect reports(tab)[0] == "Begin at cycle 1, beat 3 + ¼"
}

test "a mistake in the phrase is named, and a blank phrase takes the closing away" {
  tab = closing_after(4)
  tab.type("Gap between", "p x")
  expect tab.is_visible("“x” isn't a swara, so it's left out.")
  tab.type(phrase_field, "")
  expect reports(tab).is_empty() and tab.count(css(".cell")) == 4
}

// The beat of Adi that a point of the wheel is at, where the top is 0.
fn beat_at(point: Str) -> Text {
  (x, y) = point.cut(',')
  angle = (x.to_float() else 0.0).atan2(-(y?.to_float() else 0.0))
  "{((angle / math.tau * 32.0).round() + 32.0) % 32.0 / 4.0}"
}

fn arc(tab: BrowserTab, selector: Str) -> Text {
  points = (tab.attribute(css(".wheel {selector}"), "points") else "").words()
    .list()
    .map(it => beat_at(it))
  "{points[0]} to {points[points.size - 1]}"
}

test "the wheel draws each phrase and the shortfall where they fall in the cycle" {
  tab = closing_after(1)
  tab.type("Begin", "Straight after the music")
  tab.type("Land on beat", "beat 6")
  tab.type("Land on fraction", "+ ½")
  expect [".round-1", ".round-2", ".round-3", ".miss"].map(it => arc(tab, it))
    == ["0.25 to 1.5", "2 to 3.25", "3.75 to 5", "5 to 5.5"]
  expect tab.attribute(css(".wheel .aim"), "transform") == "rotate(247.5)"
}

test "the flag stands at the very point of the beat that was aimed at" {
  tab = closing_after(1)
  tab.type("Begin", "Straight after the music")
  tab.type("Land on beat", "beat 6")
  tab.type("Land on fraction", "+ ½")

  // The music ends ¼ into beat 6, so the flag is a third of the way across the empty ¾.
  style = tab.attribute(in_cycle(1, ".anga:nth-of-type(2) .beat:last-child .spare .flag"), "style")
  expect (style else "").starts_with("left: 33.3")
}

test "the panel and the sheet give the same report, and look like a miss only when it's one" {
  tab = closing_after(7)
  tab.click("Tala")
  tab.type("Start from", "Rupakam")
  tab.click("Closing")
  expect tab.texts(css(".verdict strong"))
    == ["Begin at cycle 2, beat 2 + ¼", "Begin at cycle 2, beat 2 + ¼"]
  expect tab.count(css(".verdict.missed")) == 0
  tick = tab.attribute(css(".paper .verdict > svg path"), "d")

  // It runs from 1¾ for 4¾, which is half a beat past the end of Rupakam's 6.
  tab.type("Begin", "Straight after the music")
  expect tab.texts(css(".verdict strong"))
    == ["Overshoots by 2 pulses in nadai 4", "Overshoots by 2 pulses in nadai 4"]
  expect tab.count(css(".verdict.missed")) == 2
  expect tab.attribute(css(".paper .verdict > svg path"), "d") != tick
}

test "the wheel draws an excess too" {
  tab = closing_after(18)
  tab.type("Begin", "Straight after the music")
  expect arc(tab, ".miss") == "0 to 1.25" and tab.texts(css(".wheel .total")) == ["8"]
}

test "choosing a beat keeps the fraction that was chosen" {
  tab = closing_after(0)
  tab.type("Land on fraction", "+ ½")
  tab.type("Land on beat", "beat 7")
  expect reports(tab)[0] == "Begin at cycle 1, beat 2 + ¾"
}

test "each field changes its own part of the closing, and names its own mistakes" {
  tab = closing_after(13)
  tab.type("Its lyrics", "a b c d e")
  tab.type("Played on landing", "g y")
  expect tab.texts(css(".round-3 .lyric")) == ["a", "b", "c", "d", "e"]
  expect tab.texts(css(".finish .sign")) == ["ga"]
  expect tab.texts(css("label:has([aria-label='Played on landing']) .danger"))
    == ["“y” isn't a swara, so it's left out."]
}

fn warnings(tab: BrowserTab) -> List<Text> { tab.texts(css(".paper .verdict li")) }

fn after_one_cycle(phrase_text: Str) -> BrowserTab {
  open_sheet(Sheet {
    notation: "srgm ".repeat(8),
    closing: Closing { phrase: phrase_text, gap: "s ," },
  })
}

test "a mistyped closing is flagged on the sheet, until it's mended" {
  tab = after_one_cycle("da pa ha ri sa")
  expect warnings(tab) == ["{phrase_field}: “ha” isn't a swara, so it's left out."]
  expect reports(tab)[0] == "Begin at cycle 2, beat 5" and count_green(tab, within: whole_page) == 0

  tab.click("Closing")
  tab.type(phrase_field, "da pa ga ri sa")
  expect warnings(tab).is_empty()
  expect reports(tab)[0] == "Begin at cycle 2, beat 4 + ¼"
    and count_green(tab, within: whole_page) == 2

  tab.type("Played on landing", "x")
  expect warnings(tab) == ["Played on landing: “x” isn't a swara, so it's left out."]
  expect reports(tab)[0] == "Begin at cycle 2, beat 4 + ¼"
    and count_green(tab, within: whole_page) == 0
}

test "a phrase that's all mistakes gets the warning alone, and a blank one gets none" {
  tab = after_one_cycle("ha ha")
  expect warnings(tab) == ["{phrase_field}: “ha” isn't a swara, so it's left out."]
  expect reports(tab).is_empty() and tab.count(css(".cycle")) == 1

  tab.click("Closing")
  tab.type("Gap between", "x")
  tab.type(phrase_field, each("", " \u{a0}"))
  expect tab.count(css(".verdict")) == 0
}

// What's typed in a field, and the first mistake in it.
const right_and_wrong: List<(Text, Text?)> = [
  ("s r", none),
  ("s ha r x", some("“ha” isn't a swara, so it's left out.")),
  ("s r (", some("This ( needs a ) on the same line.")),
]

// These land, miss, and name a beat that Adi doesn't have.
const aims: List<Closing> = [
  Closing {},
  Closing { entry: :after_music },
  Closing { target: Place { beat: 9 } },
]

test "a report names just the fields that have mistakes, wherever it's shown" {
  set_time_limit(120s)
  (aim, (typed, mistake)) = (each(aims), each(right_and_wrong))
  tab = open_sheet(Sheet {})
  tab.click("Closing")
  for (lyrics, spare) in [("a b", none), ("a b c", some("1 syllable has no note to go under."))] {
    for (gap_at, finish_at) in [(0, 0), (1, 0), (0, 2), (2, 1)] {
      (gap, in_gap) = right_and_wrong[gap_at]
      (finish, in_finish) = right_and_wrong[finish_at]
      store_sheet(tab, Sheet { closing: Closing { ..aim, phrase: typed, lyrics, gap, finish } })
      expected = [
        mistake.map(it => "{phrase_field}: {it}"),
        spare.map(it => "Its lyrics: {it}"),
        in_gap.map(it => "Gap between: {it}"),
        in_finish.map(it => "Played on landing: {it}"),
      ].filter_map(it => it)

      expect tab.texts(css(".verdict li")) == expected + expected
      expect count_green(tab, within: whole_page)
        == if expected.is_empty() and aim == Closing {} { 2 } else { 0 }
      tab.set_printing(true)
      expect warnings(tab) == expected
      tab.set_printing(false)
    }
  }
}

test "each field starts from the tab's nadai, and its bars are passed over" {
  typed = Closing { phrase: "d p | g r s", gap: "nadai 2 g ||", finish: "s" }
  tab = open_sheet(Sheet { notation: "nadai 3 srg", closing: typed })
  expect tab.count(css(".problems li")) == 0 and count_green(tab) == 1
  expect reports(tab) == [
    "Begin at cycle 1, beat 4 + ¼",
    "Begun there, after a wait of 6¾ pulses in nadai 3, the closing lands on cycle 2, beat 1.",
  ]

  tab.click("sa at cycle 2, beat 1")
  expect tab.texts(css(".note-bar p.muted"))[0].starts_with("¼ beat from cycle 2, beat 1")
}

test "longer gaps are offered up to 12 pulses, and no further" {
  (notation, wait_label, offers) = each(
    ("srgmp", "wait 24 pulses", "Add 12 pulses to each gap, with no wait"),
    ("srg", "wait 26 pulses", ""),
  )

  tab = open_sheet(Sheet { notation, closing: Closing { phrase: "s" } })
  tab.click("Closing")
  expect tab.texts(css(".wait .label")) == [wait_label]
  expect tab.texts(css(".actions button")).filter(it => it != "Hear it").join("") == offers
}

test "spare syllables are named beneath the phrase, unless it has a mistake of its own" {
  (phrase, shown) = each(
    ("s", "1 syllable has no note to go under."),
    ("", "2 syllables have no note to go under."),
    ("s x", "“x” isn't a swara, so it's left out."),
  )

  tab = open_sheet(Sheet { closing: Closing { phrase, lyrics: "a b" } })
  tab.click("Closing")
  expect tab.texts(css("label .danger")) == [shown]
  expect tab.texts(css("label:has([aria-invalid=true][aria-label^=Phrase]) .danger")) == [shown]
}
