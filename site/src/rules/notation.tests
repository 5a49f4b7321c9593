import ../helpers { lyrics_in, mistakes_in, problems_in }
import ./beats { Speed, number_text, ticks_per_beat }
import ./swara { Note, Script, Swara }

fn sign(step: Step) -> Text {
  match step.sound {
    :note(note) => note.text()
    :hold => ","
    :rest => "_"
  }
}

fn signs(text: Str) -> Text { read_music(text).steps.map(step => sign(step)).join(" / ") }

fn lengths(text: Str) -> Text {
  read_music(text).steps.map(step => number_text(step.pace.ticks())).join(" ")
}

test "swaras may be syllables, letters or Tamil, apart or run together" {
  text = each("sa ri ga da ni", "SRGDN", "sare-gadhani", "s R\tGa d n\r\n", "ஸரிக த நி")
  expect signs(text) == "sa / ri / ga / da / ni"
  expect problems_in(text).is_empty()
}

expect signs("n.ss'g’’ d..") == "lower ni / sa / upper sa / highest ga / lowest da"
expect signs("s,r;_") == "sa / , / ri / , / , / _"

expect lengths("s (r (g (m)) ,) p") == "¼ 1/8 1/16 1/32 1/8 ¼"
expect lengths("s nadai 3 r\n(g) Nadai 7 m") == "¼ ⅓ 1/6 1/7"

test "a heading stands at the time of the music after it" {
  expect read_music("# One\nsrgm pd\n  # Two\n#\nn").headings == [
    Heading { time: 0, text: "One", line: 1 },
    Heading { time: ticks_per_beat * 3 / 2, text: "Two", line: 3 },
  ]
}

test "a stray word adds no note, even if it begins like one" {
  expect signs("sa Pallavi ri") == "sa / ri"
  expect problems_in("sa\nri Pallavi") == ["2:3-10 “Pallavi” isn't a swara, so it's left out."]
}

test "a bracket that's left open ends with its line" {
  expect lengths("s (r\ng") == "¼ 1/8 ¼"
  expect problems_in("s (r\ng") == ["1:2-3 This ( needs a ) on the same line."]
}

expect problems_in("s r)") == ["1:3-4 This ) has no ( before it."]
expect problems_in("((((s))))") == ["1:3-4 Three speed lines are the most there can be."]
expect problems_in("s'''") == ["1:0-4 “s'''” is over two octaves from home."]
expect problems_in("nadai 10 s") == ["1:0-8 Follow “nadai” with a number from 1 to 9."]
expect problems_in("nadai s") == ["1:0-5 Follow “nadai” with a number from 1 to 9."]

fn typed(sound: Sound, pace: Pace) -> Text {
  body = match sound {
    :note(note) =>
      note.swara.name + (if note.octave > 0 { "'" } else { "." }).repeat(note.octave.abs())
    :hold => ","
    :rest => "_"
  }

  "nadai {pace.nadai} {"(".repeat(pace.speed)}{body}{")".repeat(pace.speed)}"
}

test "any music can be typed, and reads back the same" (music: List<(Sound, Pace)>) {
  passage = read_music(music.map(it => typed(it.0, it.1)).join(" "))
  expect passage.steps.map(step => (step.sound, step.pace)) == music
  expect passage.problems.is_empty()
}

test "whatever is typed, each problem points inside its line" (text: Text) {
  for problem in mistakes_in(text) {
    expect problem.span.start < problem.span.end <= text.lines()[problem.span.line - 1].size
  }
}

type Syllable = skipped | whole | hyphenated

data Line { sounds: List<Sound>, sung: List<Syllable>, is_headed: Bool, has_bar: Bool }

// Every sound is a quarter of a beat, and every syllable is different.
test "lyrics, headings and bars stay with the line that they were typed for" (lines: List<Line>) {
  var text = "", expected = Passage {}, bar_times = List<Int>(), overfull = 0
  for number, line in lines {
    if line.sounds.is_empty() { continue }
    if line.is_headed {
      text.add("# Part {number}\n")
      time = expected.steps.size * ticks_per_beat / 4
      expected.headings.push(Heading { time, text: "Part {number}", line: text.lines().size })
    }

    var words = List<Text>(), lyrics_line = ">"
    for at, syllable in line.sung {
      (typed_as, shown) = match syllable {
        :skipped => ("_ ", "")
        :whole => ("la{number}x{at} ", "la{number}x{at}")
        :hyphenated => ("lā{number}x{at}-", "lā{number}x{at}-")
      }

      lyrics_line.add(typed_as)
      words.insert(0, shown)
    }

    for sound in line.sounds {
      text.add("{typed(sound, Pace {})} ")
      expected.steps.push(Step {
        sound,
        lyric: if sound is :note(_) { words.pop() else "" } else { "" },
      })
    }

    if line.has_bar {
      text.add("|")
      bar_times.push(expected.steps.size * ticks_per_beat / 4)
    }

    text.add("\n{lyrics_line}\n")
    if not words.is_empty() { overfull += 1 }
  }

  passage = read_music(text)
  expect passage.steps == expected.steps and passage.headings == expected.headings
  expect passage.bars.map(bar => bar.time) == bar_times
  expect passage.problems.size == overfull
}

test "a swara that's copied from the sheet reads as itself" {
  (swara, script) = (each(Swara.all), each(Script.all))
  expect read_music(swara.written(script)).steps == [Step { sound: :note(Note { swara }) }]
}

test "a pasted no-break space is a space" {
  expect signs("sa\u{a0}ri ga") == "sa / ri / ga"
  expect lyrics_in("s r g\n> va\u{a0}ra vī") == ["va", "ra", "vī"]
  expect signs("s r\n\u{a0}> ma ni") == "sa / ri"
}

test "every kind of space reads as a plain one, wherever it stands" {
  text = " # One \n nadai  3 sa ( ri' ,  க ) _ | ni.  nadai 5 pa \n \n > ma  ni - _ , sa \n # \n"
  space = each("\t", "\u{a0}", "\u{2003}", "\u{2009}", "\u{202f}", "\u{3000}", "\u{feff}")
  plain = read_music(text)
  for at, byte in text.bytes {
    if byte != ' ' { continue }
    read = read_music("{text[..at]}{space}{text[at + 1..]}")
    expect read.problems.map(it => it.message) == []
    expect read.steps == plain.steps and read.headings == plain.headings
  }
}

test "a closing stands after the music above it, and neither takes its nadai nor gives one" {
  text = "s nadai 3 r\nclosing: nadai 5 p gap: nadai 7 d\ng\n  CLOSING: n"
  expect signs(text) == "sa / ri / ga" and lengths(text) == "¼ ⅓ ⅓"
  expect read_music(text).closings.map(it => (it.span.line, it.steps_above, number_text(it.time)))
    == [(2, 2, "7/12"), (4, 3, "11/12")]
  expect read_music(text).closings.map(it => it.nadai) == [3, 3]
}

test "the lyrics beneath a closing are its own, even if it has a fault" {
  text = "s r\nclosing: p d {each("", "land: x")}\n\n> ta ka\ng\n> la"
  expect lyrics_in(text) == ["", "", "la"] and problems_in(text).is_empty()
  expect read_music(text).closings[0].read().phrase.map(it => it.lyric) == ["ta", "ka"]
}

expect lyrics_in("closing: p\ns\n> la") == ["la"]
expect problems_in("s\nclosing: p ,\n> a b") == ["3:0-5 1 syllable has no note to go under."]
expect problems_in("s\nclosing: p\n> a\n> b") == ["4:0-3 1 syllable has no note to go under."]
expect problems_in("s\nclosing: p ha") == ["2:11-13 “ha” isn't a swara, so it's left out."]
