import ../helpers { cells_of }
import ./beats { Nadai }
import ./closing { Closing, Entry }
import ./engraving { engrave }
import ./sheet { Sheet }
import ./swara { Swara }
import ./tala { Place }

type Pulses = Int where 0 <= it <= 40
type Twelfths = Int where 0 <= it < 12

// The model counts in 2,520ths of a beat, and finds each time by trying the cycles in turn.
const beat = 2520

data Spot { beat: u8, twelfths: Twelfths }

fn Spot.time(self, tala: Tala) -> Int {
  Int(@beat) % tala.angas.sum() * beat + @twelfths * beat / 12
}

fn Spot.place(self, tala: Tala) -> Place {
  Place { beat: @time(tala) / beat + 1, offset: @time(tala) % beat * 8 }
}

fn number(time: Int) -> Text {
  (whole, rest) = (time / beat, time % beat)
  if rest == 0 { return "{whole}" }
  var common = rest
  while rest % common != 0 or beat % common != 0 { common -= 1 }
  fraction = match "{rest / common}/{beat / common}" {
    "1/2" => "½"
    "1/3" => "⅓"
    "2/3" => "⅔"
    "1/4" => "¼"
    "3/4" => "¾"
    other => if whole == 0 { other } else { "\u{a0}{other}" }
  }

  if whole == 0 { fraction } else { "{whole}{fraction}" }
}

fn length(time: Int) -> Text {
  number(time) + if time > beat { " beats" } else { " beat" }
}

// `comma` is how long one comma lasts.
fn pulses(time: Int, comma: Int) -> Text {
  number(time * beat / comma) + if time > comma { " pulses" } else { " pulse" }
}

fn moment(time: Int, cycle: Int) -> Text {
  within = "cycle {time / cycle + 1}, beat {time % cycle / beat + 1}"
  if time % beat == 0 { within } else { "{within} + {number(time % beat)}" }
}

fn first_from(earliest: Int, within: Int, cycle: Int) -> Int {
  var time = within
  while time < earliest { time += cycle }
  time
}

data Case {
  tala: Tala,
  music: List<(Nadai, Pulses)>,
  nadai: Nadai,
  phrase: Pulses,
  gap: Pulses,
  finish: Pulses,
  target: Spot,
  chosen: Spot,
}

fn Case.sheet(self, entry: Entry) -> Sheet {
  Sheet {
    tala: @tala,
    notation: @music.map(it => "nadai {it.0} {"s".repeat(it.1)}").join("\n"),
    closing: Closing {
      phrase: "r{",".repeat(@phrase)}",
      gap: "_".repeat(@gap),
      finish: "p".repeat(@finish),
      nadai: @nadai,
      target: @target.place(@tala),
      entry,
      chosen_start: @chosen.place(@tala),
    },
  }
}

// The music runs from `music_start` to `music_end`, where it's in `nadai`. The three phrases take
// `whole`.
data Timing {
  cycle: Int,
  music_start: Int,
  music_end: Int,
  nadai: Nadai,
  whole: Int,
  target: Int,
  chosen: Int,
}

fn Timing.start(self, entry: Entry) -> Int {
  match entry {
    :calculated => first_from(@music_end + @whole, @target, @cycle) - @whole
    :after_music => @music_end
    :chosen => first_from(@music_end, @chosen, @cycle)
  }
}

fn Timing.verdict(self, entry: Entry) -> Verdict {
  Timing { cycle, music_start, music_end, nadai, whole, target, .. } = self
  comma = beat / nadai
  (start, right_start) = (@start(entry), @start(:calculated))
  end = start + whole
  var aim = first_from(start + 1, target, cycle)
  while (aim + cycle - end).abs() <= (aim - end).abs() { aim += cycle }

  wait = if start == music_end {
    "with no wait"
  } else {
    "after a wait of {pulses(start - music_end, comma)} in nadai {nadai}"
  }

  cut = music_end - (start - cycle)
  offer = if 2 * (start - music_end) > cycle and cut <= music_end - music_start {
    " Or cut {pulses(cut, comma)} from the music before it, and begin at {moment(start - cycle, cycle)}."
  } else {
    ""
  }

  if aim == end {
    Verdict {
      lands: true,
      headline: "Begin at {moment(start, cycle)}",
      detail: "Begun there, {wait}, the closing lands on {moment(end, cycle)}.{offer}",
    }
  } else {
    way = if end < aim { "Falls short" } else { "Overshoots" }
    Verdict {
      lands: false,
      headline: "{way} by {pulses((aim - end).abs(), comma)} in nadai {nadai}",
      detail: "The closing arrives at {moment(end, cycle)}, and was meant for {moment(aim, cycle)}. "
        + "To land, begin at {moment(right_start, cycle)}.",
    }
  }
}

test "every word of the report on a typed sheet agrees with a plain model" (case: Case) {
  (phrase, gap) = ((case.phrase + 1) * beat / case.nadai, case.gap * beat / case.nadai)
  whole = phrase + gap + phrase + gap + phrase
  timing = Timing {
    cycle: case.tala.angas.sum() * beat,
    music_start: 0,
    music_end: case.music.sum(it => it.1 * beat / it.0),
    nadai: case.music.last().map(it => it.0) else 4,
    whole,
    target: case.target.time(case.tala),
    chosen: case.chosen.time(case.tala),
  }

  for entry in Entry.all {
    arrangement = case.sheet(entry).arrange()
    expect arrangement.ending.map(it => judge(it, case.tala)) == timing.verdict(entry)
    gaps = if gap == 0 { "" } else { " + 2 × {number(gap)}" }
    expect arrangement.placement().map(it => working(it))
      == "3 × {number(phrase)}{gaps} = {length(whole)}"
  }
}

fn judge_first(notation: Str, tala: Tala) -> Verdict {
  judge(Sheet { notation, tala }.arrange().closings[0].ending, tala)
}

// The whole number that follows these words.
fn count_after(words: Str, text: Str) -> Int? { (try text.cut_text(words).1).cut(' ').0.to_int() }

test "typing or deleting as many commas as the report says mends the closing" (
  tala: Tala,
  nadai: Nadai,
  commas: Pulses,
  phrase: Pulses,
) {
  // The phrase sets its own nadai, so that it's whole beats and leaves whole pulses.
  line = "closing: nadai 1 r{",".repeat(phrase)}"
  music = "nadai {nadai} {",".repeat(commas)}"
  placed = judge_first("{music}\n{line}", tala)
  if count_after("wait of ", placed.detail) is some(wait) {
    expect judge_first("{music}{",".repeat(wait)}\n{line}", tala).detail.contains("with no wait")
  } else {
    expect placed.detail.contains("with no wait")
  }

  if count_after("Or cut ", placed.detail) is some(cut) {
    expect judge_first("{music[..music.size - cut]}\n{line}", tala).detail.contains("with no wait")
  }

  missed = judge_first("{music}\n{line} begin: now", tala).headline
  change =
    (count_after("short by ", missed) else 0) - (count_after("Overshoots by ", missed) else 0)
  if commas + change >= 0 {
    expect judge_first("nadai {nadai} {",".repeat(commas + change)}\n{line} begin: now", tala).lands
  }
}

// A place as it's typed. Its fraction has the nadai for a denominator.
data TypedPlace { beat: u8, pulse: u8, nadai: Nadai }

fn TypedPlace.time(self, tala: Tala) -> Int {
  Int(@beat) % tala.angas.sum() * beat + Int(@pulse) % @nadai * beat / @nadai
}

fn TypedPlace.text(self, tala: Tala) -> Text {
  number = @time(tala) / beat + 1
  if @nadai == 1 { "{number}" } else { "{number}+{Int(@pulse) % @nadai}/{@nadai}" }
}

// A heading, some music and a closing line. A nadai that's none isn't typed.
data Section {
  nadai: Nadai?,
  music: Pulses,
  phrase: (Nadai?, Pulses),
  gap: (Nadai?, Pulses),
  target: TypedPlace,
  entry: Entry,
  chosen: TypedPlace,
  is_left_off: Bool,
}

fn run_of(swara: Str, nadai: Nadai?, pulses: Int) -> Text {
  (nadai.map(it => "nadai {it} ") else "") + swara.repeat(pulses)
}

fn Section.text(self, tala: Tala) -> Text {
  begin = match @entry {
    :calculated => ""
    :after_music => "begin: now"
    :chosen => "begin: {@chosen.text(tala)}"
  }

  phrase = run_of("r", @phrase.0, @phrase.1 + 1)
  parts = "land: {@target.text(tala)} gap: {run_of("p", @gap.0, @gap.1)} {begin}"
  "# Part\n{run_of("s", @nadai, @music)}\nclosing: {phrase} {parts} {if @is_left_off { "land: 1" } else { "" }}\n"
}

// The notes so far, each with its start.
data Played { notes: List<(Swara, Int)> = [], time: Int = 0 }

fn Played.add(edit self, swara: Swara, nadai: Nadai, pulses: Int) {
  for _ in 0..pulses {
    @notes.push((swara, @time))
    @time += beat / nadai
  }
}

test "the notes, headings, waits and reports of many sections agree with a plain model" (
  sections: List<Section>,
  tala: Tala,
) {
  notation = sections.map(it => it.text(tala)).join("") + "n"
  arrangement = Sheet { tala, notation }.arrange()
  expect arrangement.closings.size == sections.size

  var played = Played {}, nadai: Nadai = 4, music_start = 0, problem_lines = List<Int>()
  var waits = List<Text>()
  for at, section in sections {
    expect arrangement.headings[at].time == 8 * played.time
    nadai = section.nadai else nadai
    played.add(:sa, nadai, section.music)
    if section.is_left_off {
      problem_lines.push(3 * at + 3)
      continue
    }

    (phrase_nadai, gap_nadai) = (section.phrase.0 else nadai, section.gap.0 else nadai)
    timing = Timing {
      cycle: tala.angas.sum() * beat,
      music_start,
      music_end: played.time,
      nadai,
      whole: 3 * (section.phrase.1 + 1) * beat / phrase_nadai
        + 2 * section.gap.1 * beat / gap_nadai,
      target: section.target.time(tala),
      chosen: section.chosen.time(tala),
    }

    verdict = timing.verdict(section.entry)
    expect judge(arrangement.closings[at].ending, tala) == verdict
    if not verdict.lands { problem_lines.push(3 * at + 3) }
    wait = timing.start(section.entry) - played.time
    if wait > 0 { waits.push("wait {pulses(wait, beat / nadai)}") }
    played.time += wait
    for round in 1..=3 {
      played.add(:ri, phrase_nadai, section.phrase.1 + 1)
      if round < 3 { played.add(:pa, gap_nadai, section.gap.1) }
    }

    music_start = played.time
  }

  played.add(:ni, nadai, 1)
  expect arrangement.problems.map(it => Int(it.span.line)) == problem_lines
  expect arrangement.score.events.filter_map(it => {
    if it.step.sound is :note(note) { (note.swara, it.start) } else { none }
  }) == played.notes.map(it => (it.0, 8 * it.1))

  cells = cells_of(engrave(Sheet { tala, notation }))
  expect cells.filter(it => it.part is :wait and it.label != "").map(it => it.label) == waits
}

test "a tab with no phrase has no closing to judge, whatever beat it names" {
  sheet = Sheet { closing: Closing { phrase: each("", "ha"), target: Place { beat: 9 } } }
  expect sheet.arrange().ending is none
}

test "a start on a beat that the tala has lost is named, as a lost landing is" {
  sheet = Sheet {
    closing: Closing { phrase: "s", entry: :chosen, chosen_start: Place { beat: 9 } },
  }

  expect sheet.arrange().ending.map(it => judge(it, sheet.tala).headline)
    == "This tala has no beat 9"
}
