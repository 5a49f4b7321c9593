import ./beats { Nadai }
import ./closing { Closing, Entry }
import ./sheet { Sheet }
import ./tala { Place }

type Pulses = Int where 0 <= it <= 40
type Twelfths = Int where 0 <= it < 12

// The model counts in 2,520ths of a beat, and finds each time by trying the cycles in turn.
const beat = 2520

data Spot { beat: u8, twelfths: Twelfths }

fn Spot.time(self, tala: Tala) -> Int {
  Int(@beat) % tala.angas.sum() * beat + @twelfths * beat / 12
}

fn Spot.place(self, tala: Tala) -> Place {
  Place { beat: @time(tala) / beat + 1, offset: @time(tala) % beat * 8 }
}

fn number(time: Int) -> Text {
  (whole, rest) = (time / beat, time % beat)
  if rest == 0 { return "{whole}" }
  var common = rest
  while rest % common != 0 or beat % common != 0 { common -= 1 }
  fraction = match "{rest / common}/{beat / common}" {
    "1/2" => "½"
    "1/3" => "⅓"
    "2/3" => "⅔"
    "1/4" => "¼"
    "3/4" => "¾"
    other => if whole == 0 { other } else { "\u{a0}{other}" }
  }

  if whole == 0 { fraction } else { "{whole}{fraction}" }
}

fn length(time: Int) -> Text {
  number(time) + if time > beat { " beats" } else { " beat" }
}

fn moment(time: Int, cycle: Int) -> Text {
  within = "cycle {time / cycle + 1}, beat {time % cycle / beat + 1}"
  if time % beat == 0 { within } else { "{within} + {number(time % beat)}" }
}

fn first_from(earliest: Int, within: Int, cycle: Int) -> Int {
  var time = within
  while time < earliest { time += cycle }
  time
}

data Case {
  tala: Tala,
  music: List<(Nadai, Pulses)>,
  nadai: Nadai,
  phrase: Pulses,
  gap: Pulses,
  finish: Pulses,
  target: Spot,
  chosen: Spot,
}

fn Case.sheet(self, entry: Entry) -> Sheet {
  Sheet {
    tala: @tala,
    notation: @music.map(it => "nadai {it.0} {"s".repeat(it.1)}").join("\n"),
    closing: Closing {
      phrase: "r{",".repeat(@phrase)}",
      gap: "_".repeat(@gap),
      finish: "p".repeat(@finish),
      nadai: @nadai,
      target: @target.place(@tala),
      entry,
      chosen_start: @chosen.place(@tala),
    },
  }
}

test "every word of the report on a typed sheet agrees with a plain model" (case: Case) {
  cycle = case.tala.angas.sum() * beat
  music_end = case.music.sum(it => it.1 * beat / it.0)
  (phrase, gap) = ((case.phrase + 1) * beat / case.nadai, case.gap * beat / case.nadai)
  whole = phrase + gap + phrase + gap + phrase
  target = case.target.time(case.tala)
  right_start = first_from(music_end + whole, target, cycle) - whole
  chosen_start = first_from(music_end, case.chosen.time(case.tala), cycle)
  for (entry, start) in [
    (Entry.calculated, right_start),
    (Entry.after_music, music_end),
    (Entry.chosen, chosen_start),
  ] {
    end = start + whole
    var aim = first_from(start + 1, target, cycle)
    while (aim + cycle - end).abs() <= (aim - end).abs() { aim += cycle }

    wait = if start == music_end {
      "with no wait"
    } else {
      "after a wait of {length(start - music_end)}"
    }

    cut = music_end - (start - cycle)
    offer = if 2 * (start - music_end) > cycle and cut <= music_end {
      " Or cut {length(cut)} from the music before it, and begin at {moment(start - cycle, cycle)}."
    } else {
      ""
    }

    expected = if aim == end {
      Verdict {
        lands: true,
        headline: "Begin at {moment(start, cycle)}",
        detail: "Begun there, {wait}, the closing lands on {moment(end, cycle)}.{offer}",
      }
    } else {
      Verdict {
        lands: false,
        headline: "{if end < aim { "Falls short" } else { "Overshoots" }} by {length((aim - end).abs())}",
        detail: "The closing arrives at {moment(end, cycle)}, and was meant for {moment(aim, cycle)}. "
          + "To land, begin at {moment(right_start, cycle)}.",
      }
    }

    arrangement = case.sheet(entry).arrange()
    expect judge(arrangement.ending, case.tala) == expected
    gaps = if gap == 0 { "" } else { " + 2 × {number(gap)}" }
    expect arrangement.placement().map(it => working(it))
      == "3 × {number(phrase)}{gaps} = {length(whole)}"
  }
}

test "a start on a beat that the tala has lost is named, as a lost landing is" {
  sheet = Sheet {
    closing: Closing { phrase: "s", entry: :chosen, chosen_start: Place { beat: 9 } },
  }

  expect judge(sheet.arrange().ending, sheet.tala)?.headline == "This tala has no beat 9"
}
