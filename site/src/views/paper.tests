import test_tabs { BoundingBox, BrowserTab, css, open_tab }
import ../helpers { beats_of, cells_of, in_cycle, open_sheet, three_closings }
import ../rules/beats { ticks_per_beat }
import ../rules/closing { Closing }
import ../rules/engraving { Cell }
import ../rules/samples
import ../rules/score { Part }
import ../rules/tala { Place }

with test_tabs

test "the first screen lines the sample up by beat" {
  tab = open_tab("/")
  expect tab.texts(css(".paper dd")) == ["Hamsadhwani", "Adi (4 + 2 + 2)", "C4, 1 kattai", "72"]
  expect beats_of(tab, 1)
    == "ga , , ri / sa , ni , / pa , ni sa / ri , , , | ga , pa , / ni , pa , | ga pa ga ri , / sa , , ,"
  expect beats_of(tab, 3)
    == "ga pa ni / sa , ni / ri sa ni / pa , , | ri ga pa / ni , pa | ga pa ni / sa , ri"
  expect tab.texts(css(".paper h2")) == ["Pallavi", "Chittaswaram"]
}

test "dots, speed lines and lyrics are on the notes that they were typed for" {
  tab = open_tab("/")
  expect tab.texts(in_cycle(1, ".cell:has(.below i) .sign")) == ["ni", "pa", "ni"]
  expect tab.texts(in_cycle(3, ".cell:has(.above i) .sign")) == ["sa", "ri", "sa", "sa", "ri"]
  expect tab.texts(in_cycle(2, ".cell:has(.lines i) .sign")) == ["sa", "ni", "pa", "ga"]
  expect tab.texts(in_cycle(1, ".cell:has(.below i) .lyric")) == ["li", "va-", "ru-"]
}

test "a note has a dot for each octave from home" {
  tab = open_tab("/")
  tab.type("Notation", "s'' s' s s. s..")
  ids = [0, 1, 2, 3, 4]
  expect ids.map(id => tab.count(css(".cell:has(#note-{id}) .above i"))) == [2, 1, 0, 0, 0]
  expect ids.map(id => tab.count(css(".cell:has(#note-{id}) .below i"))) == [0, 0, 0, 1, 2]
}

const part_classes: List<(Text, Part)> = [
  ("music", Part.music),
  ("wait", Part.wait),
  ("round-1", Part.phrase(1)),
  ("round-2", Part.phrase(2)),
  ("round-3", Part.phrase(3)),
  ("gap", Part.gap),
  ("finish", Part.finish),
]

fn expect_on(tab: BrowserTab, selector: Str, cells: [Cell], is_wanted: fn(Cell) -> Bool) {
  expect (selector, tab.texts(css(".cell{selector} .sign")))
    == (selector, cells.filter(is_wanted).map(it => it.sign))
}

fn cycle_text(cycle: Cycle) -> Text {
  cycle.angas
    .map(
      anga => anga
        .map(beat => beat.cells.map(it => it.sign).filter(it => it != "").join(" "))
        .join(" / ")
    )
    .join(" | ")
}

// This has more cycles than fit the window, beats of 24 notes, and notes that run over their beats.
const crowded = Sheet {
  tala: Tala { angas: [1, 2] },
  script: :letters,
  notation: """
    nadai 3 (((s.. r. g m' p'' d n s r g m p d n _ , s r g m p d n s))) (r) ((g))
    > a b c
    nadai 1 s r g m p d n s' , _ s' n d p m g r s n. d. p. m.
    nadai 7 s r g
    """,
  closing: Closing { phrase: "(g r) s", lyrics: "ta ki ta", gap: "p _", finish: "s'", nadai: 5 },
}

// The proofs stop at the engraving, so this carries them over to the page.
test "the page draws all that's engraved, and nothing else" {
  sheet = each(samples.all + [crowded, three_closings])
  tab = open_sheet(sheet)
  tab.set_printing(true)
  engraved = engrave(sheet)
  cycles = engraved.cycles
  expect tab.texts(css(".cycle-number")) == cycles.map(cycle => "{cycle.number}")
  expect tab.texts(css(".ruler b")) == List.filled_by(sheet.tala.angas.sum(), at => "{at + 1}")
  for cycle in cycles { expect beats_of(tab, cycle.number) == cycle_text(cycle) }

  cells = cells_of(engraved)
  expect tab.texts(css(".cell .lyric")) == cells.map(it => it.lyric)

  // A test reads a no-break space as a plain one.
  labels = cells.map(it => it.label.replace("\u{a0}", " ")).filter(it => it != "")
  expect tab.texts(css(".cell .label")) == labels
  for (class, part) in part_classes { expect_on(tab, ".{class}", cells, it => it.part == part) }
  for nth in 1..=4 {
    expect_on(tab, ":has(.lines i:nth-child({nth}))", cells, it => it.speed >= nth)
    expect_on(tab, ":has(.above i:nth-child({nth}))", cells, it => (it.note?.octave else 0) >= nth)
    expect_on(tab, ":has(.below i:nth-child({nth}))", cells, it => (it.note?.octave else 0) <= -nth)
  }

  expect tab.count(css(".flag"))
    == sheet.notation.count("closing:") + if sheet.closing.phrase == "" { 0 } else { 1 }
}

test "each closing line is drawn with its wait, its lyrics and its flag" {
  tab = open_sheet(three_closings)
  expect tab.texts(css(".cycle-number")) == ["1", "2", "3", "4", "5"]
  expect tab.texts(in_cycle(1, ".lyric:not(:empty)")).join(" ")
    == "ta di gi na tom ".repeat(3).trim()
  expect tab.texts(in_cycle(2, "h2")) == ["Pallavi"]
  expect beats_of(tab, 4).starts_with("‿ ri ga , / ri sa /")
  expect [1, 2, 3, 4].map(it => tab.texts(in_cycle(it, ".label")).join(", ")) == [
    "wait 1 pulse, 1, 2, 3",
    "",
    "wait 6 pulses, 1 · tisram, 2, 3",
    "chatusram, wait 7 pulses, 1, 2, 3",
  ]

  expect tab.count(css(".flag")) == 3 and tab.count(in_cycle(5, ".flag")) == 1
  expect tab.attribute(in_cycle(2, ".flag ~ button"), "aria-label") == "sa at cycle 2, beat 1"
  expect tab.attribute(in_cycle(4, ".flag ~ button"), "aria-label") == "ga at cycle 4, beat 1 + ½"
}

test "flags stand at their own times, in whatever order the closings aim at them" {
  tab = open_sheet(Sheet {
    notation: "closing: s begin: now land: 5+1/2\nclosing: r land: 3\nclosing: g land: 5+1/2",
  })

  flags = [".beat:nth-child(3) .flag", ".anga:nth-of-type(2) .flag", ".flag.missed"]
  expect flags.map(it => tab.count(in_cycle(1, it))) == [1, 2, 1]
}

test "the last note takes only its share of a beat that it doesn't fill" {
  tab = open_sheet(Sheet { notation: "nadai 3 s", tala: Tala { angas: [2] } })
  (note, beat) = (tab.bounding_box(css(".cell")), tab.bounding_box(css(".beat:has(.cell)")))
  expect (beat.width - 3.0 * note.width).abs() < 1.0
}

test "a crowded beat isn't cut off a printout" {
  tab = open_sheet(Sheet { notation: "nadai 7 ((({"srgmpdn".repeat(8)})))" })
  tab.resize(718, 1000)
  tab.set_printing(true)
  expect not tab.overflows_horizontally(css(".cycles"))
}

test "every note is on the paper, at any pace and width" {
  set_time_limit(120s)
  beats = List.filled_by(9, at => "nadai {at + 1} ((({"m".repeat(8 * (at + 1))})))")
  tab = open_sheet(Sheet { notation: beats.join("\n"), tala: Tala { angas: [1] } })
  tab.resize(each(360, 718, 1280), 800)
  tab.set_printing(each(false, true))
  area = tab.bounding_box(css(".cycles"))
  boxes = tab.bounding_boxes(css(".cell, .count"))
  expect boxes.count(it => it.x + it.width > area.x + area.width + 1.0) == 0
}

// Each window's width, and whether it's printing. 718 pixels is A4, less its margins.
const windows: List<(Int, Bool)> = [(1440, false), (390, false), (718, true)]

fn show_in(tab: BrowserTab, window: (Int, Bool)) {
  tab.resize(window.0, 900)
  tab.set_printing(window.1)
}

const full_cycle = "{"srgm ".repeat(8)}||"

fn headings(tab: BrowserTab) -> List<Text> { tab.texts(css(".paper h2")) }

fn is_beneath(tab: BrowserTab, lower: Str, upper: Str) -> Bool {
  above = tab.bounding_box(css(upper))
  tab.bounding_box(css(lower)).y >= above.y + above.height
}

test "a last heading is beneath the last row, on the screen and in print" {
  set_time_limit(120s)
  tab = open_sheet(Sheet { notation: "{full_cycle}\n# Repeat Pallavi" })
  for window in windows {
    show_in(tab, window)
    expect headings(tab) == ["Repeat Pallavi"] and tab.is_visible(css(".paper h2"))
    expect tab.count(css(".cycle")) == 1 and is_beneath(tab, ".paper h2", ".cycle .angas")
    expect tab.count(css(".problems li")) == 0
  }
}

test "last headings are joined, and stand over a row once there is one" {
  set_time_limit(120s)
  notation = "{full_cycle}\n# Repeat Pallavi\n# Twice"
  tab = open_sheet(Sheet { notation })
  expect headings(tab) == ["Repeat Pallavi · Twice"]
  tab.type("Notation", "{notation}\nsrgm")
  expect headings(tab) == ["Repeat Pallavi · Twice"] and tab.count(in_cycle(2, "h2")) == 1
  tab.type("Notation", "{"srgm ".repeat(7)}\n# Repeat Pallavi")
  expect headings(tab) == ["Repeat Pallavi (from beat 8)"] and tab.count(in_cycle(1, "h2")) == 1
  tab.type("Notation", "# Pallavi")
  expect headings(tab) == ["Pallavi"] and tab.count(css(".cycle")) == 0
}

test "a last heading is beneath the last row's reports" {
  tab = open_sheet(Sheet { notation: "{each("", full_cycle)}\nclosing:\n# End" })
  expect headings(tab) == ["End"] and is_beneath(tab, ".paper h2", ".cycles .verdict")
}

fn are_clear(a: BoundingBox, b: BoundingBox) -> Bool {
  not a.overlaps(BoundingBox { ..b, x: b.x - 2.0, width: b.width + 4.0 })
}

fn spans(outer: BoundingBox, inner: BoundingBox) -> Bool {
  outer.x <= inner.x and inner.x + inner.width <= outer.x + outer.width + 0.5
}

// Every word is whole, stands over or under its own note alone, and has some room around it. So has
// every report.
fn expect_clear_words(tab: BrowserTab) {
  var boxes = List<BoundingBox>(), words = List<Text>()
  for word in [".label", ".lyric:not(:empty)"] {
    if tab.count(css(word)) == 0 { continue }
    expect not tab.overflows_horizontally(css(word))
    (found, texts) = (tab.bounding_boxes(css(word)), tab.texts(css(word)))
    for at, cell in tab.bounding_boxes(css(".cell:has({word})")) {
      expect (texts[at], spans(cell, found[at])) == (texts[at], true)
    }

    boxes += found
    words += texts
  }

  if tab.count(css(".cycles .verdict")) > 0 {
    expect not tab.overflows_horizontally(css(".cycles .verdict"))
    boxes += tab.bounding_boxes(css(".cycles .verdict"))
    words += tab.texts(css(".cycles .verdict strong"))
  }

  paper = tab.bounding_box(css(".cycles"))
  expect boxes.all(it => spans(paper, it))
  for at, box in boxes {
    expect (words[at], boxes[..at].count(other => not are_clear(box, other))) == (words[at], 0)
  }
}

fn has_folded_beat(tab: BrowserTab) -> Bool {
  Set.of(tab.bounding_boxes(css(".beat")).map(it => it.height.to_fixed(0))).size > 1
}

test "a short wait, close nadais and wide lyrics can all be read" {
  set_time_limit(120s)
  (sheet, labels) = each(
    (
      Sheet { notation: "srgm ".repeat(11), closing: Closing { phrase: "dpgrs", gap: "s ," } },
      "wait 1 pulse, 1, 2, 3",
    ),
    (Sheet { notation: "srgm srgm srgm\nclosing: dpgrs gap: g ," }, "wait 1 pulse, 1, 2, 3"),
    (
      Sheet { notation: "nadai 5 s nadai 7 r nadai 3 g nadai 4 m" },
      "khandam, misram, tisram, chatusram",
    ),
    (
      Sheet { notation: "{"srgm ".repeat(8)}\n> Mōhana bhava ṇaṁ ḍhōḷ nandana WOW ānandam ōhō" },
      "",
    ),
  )

  tab = open_sheet(sheet)
  expect tab.texts(css(".label")).join(", ") == labels
  for window in windows {
    show_in(tab, window)
    expect_clear_words(tab)
    expect not has_folded_beat(tab)
  }
}

// Some of these are wider than any guess at their letters, and the last is wider than the paper.
const awkward_words = "WWWWW @@@@@@ ṁṃṁṃ வண்ணம் ЖШЩЮ 日本語 😀😀 ‱‱‱‱ i {"Wm".repeat(40)}"

const every_nadai = List.filled_by(9, at => "nadai {at + 1} (((s))) ").join("")

// They have folded beats, a folded anga, labels on waits and commas, and flags among the labels.
const wordy_sheets: List<Sheet> = [
  Sheet {
    tala: Tala { angas: [10] },
    notation: "nadai 1 {"s".repeat(10)}\n> {awkward_words}\nnadai 9 {"r".repeat(10)}\n> {awkward_words}",
  },
  Sheet {
    tala: Tala { angas: [16] },
    notation: "{"nadai 3 srg nadai 2 mp ".repeat(8)}\n> {"gyp ".repeat(40)}\n{every_nadai.repeat(2)}\n> {"jay ".repeat(18)}",
  },
  Sheet {
    notation: "nadai 7 s",
    closing: Closing {
      phrase: "(s)",
      gap: "nadai 9 ,",
      finish: "nadai 5 , nadai 3 s",
      nadai: 9,
      target: Place { beat: 2 },
    },
  },
  Sheet {
    closing: Closing {
      phrase: "s",
      nadai: 3,
      entry: :after_music,
      target: Place { offset: ticks_per_beat * 3 / 4 },
    },
  },
  three_closings,
  Sheet { notation: "nadai 5 s nadai 7 s nadai 8 (((s))) nadai 9 s nadai 1\nclosing: s" },
  Sheet {
    notation: "closing: s land: 2\nclosing: nadai 9 r land: 4\n((,)) nadai 7 g\nclosing: m begin: now land: 4+1/9",
  },
]

test "no word is cut off or touches another, whatever is written, and the beats still line up" {
  set_time_limit(120s)
  tab = open_sheet(each(wordy_sheets))
  for window in windows {
    show_in(tab, window)
    expect_clear_words(tab)
    expect not tab.overflows_horizontally(css(".count"))

    ruler = tab.bounding_boxes(css(".count")).map(it => it.x.round())
    expect tab.bounding_boxes(css(".beat"))
      .map(it => it.x.round())
      .chunks(ruler.size)
      .all(it => it == ruler)

    if tab.count(css(".flag")) == 0 { continue }

    // The pennant is a fifth as wide as its pole is high.
    for pole in tab.bounding_boxes(css(".flag")) {
      flag = BoundingBox { ..pole, width: pole.height / 5.0 }
      expect not tab.bounding_boxes(css(".label, .verdict")).any(it => it.overlaps(flag))
    }
  }
}

// The widest beat's width, over the narrowest's.
fn unevenness(tab: BrowserTab) -> F64 {
  widths = tab.bounding_boxes(css(".beat, .count")).map(it => it.width)
  (widths.max() else 0.0) / (widths.min() else 0.0)
}

// The beats that begin a new line of the cycle.
fn folds(tab: BrowserTab, cycle: Int) -> List<Int> {
  boxes = tab.bounding_boxes(in_cycle(cycle, ".beat"))
  var numbers = List<Int>()
  for at in 1..boxes.size {
    if boxes[at].y > boxes[at - 1].y { numbers.push(at + 1) }
  }

  numbers
}

test "Khanda Ata folds at the same beats in each cycle, and stretches none of them" {
  tab = open_sheet(Sheet { tala: Tala { angas: [5, 5, 2, 2] }, notation: "srgm ".repeat(28) })
  for window in windows {
    show_in(tab, window)
    expect tab.texts(css(".cycle-number")) == ["1", "2"]
    expect not folds(tab, 1).is_empty() and folds(tab, 1) == folds(tab, 2)
    expect unevenness(tab) <= 1.5
  }
}

test "beats with the same music are as wide as each other, however the cycle folds" {
  set_time_limit(120s)
  tala = each(
    Tala { angas: [4, 2, 2] },
    Tala { angas: [16, 1] },
    Tala { angas: [1, 7, 1, 2] },
    Tala { angas: List.filled(12, 1) },
  )

  tab = open_sheet(Sheet { tala, notation: "srgm ".repeat(2 * tala.beats()) })
  for window in windows + [(600, false), (1100, false), (2400, false)] {
    show_in(tab, window)

    // The bar lines take a few pixels.
    expect (window, unevenness(tab) < 1.1) == (window, true)
    expect folds(tab, 1) == folds(tab, 2) and not has_folded_beat(tab)

    // A cycle that isn't folded still fills the paper.
    (paper, last) =
      (tab.bounding_box(css(".cycles")), tab.bounding_box(in_cycle(1, ".anga:last-child")))
    expect not folds(tab, 1).is_empty() or paper.x + paper.width - last.x - last.width < 8.0
  }
}
