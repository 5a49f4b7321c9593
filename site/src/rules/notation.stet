// Reads typed notation. A mistake is reported and stepped over, so that the rest can still be
// shown.
import unicode
import ./beats { Nadai, Pace, max_speed, usual_nadai }
import ./closing_line { ClosingLine, Typed, is_closing, read_closing }
import ./lyrics { sing }
import ./meaning {
  depth_after, meaning_of_line, meaning_of_lines, nadai_after, nadai_below, stands_in, tokens_of,
}
import ./problem { Problem, Span }
import ./step { Sound, Step, length, without_lyrics }
import ./tokens { Setting, Token }

pub data Heading { time: Int, text: Text, line: Size }

// A bar takes no time. It says where the writer believes that an anga or a cycle ends.
pub data Bar { time: Int, is_double: Bool, span: Span }

// Its steps, times and problems leave out the closings, which can't be placed without a tala.
pub data Passage {
  steps: List<Step> = [],
  headings: List<Heading> = [],
  bars: List<Bar> = [],
  closings: List<ClosingLine> = [],
  problems: List<Problem> = [],

  // The nadai at its end, which may have been set after its last step.
  nadai: Nadai = usual_nadai,
}

// Whether the closings are in the order of their lines, and each stands within the music.
pub spec fn Passage.is_in_order(self) -> Bool {
  every i, it in @closings {
    it.steps_above <= @steps.size
      and (i == 0
        or (@closings[i - 1].steps_above <= it.steps_above
          and @closings[i - 1].span.line < it.span.line))
  }
}

// What the next line of lyrics goes under: the notes from this step on, or a closing's phrase. Once
// a line has taken them, there are no notes left for a second.
type Unsung = notes_from(step: Size) | closing(position: Size)

type Reader {
  passage: Passage = Passage {},
  time: Int = 0,
  line: Size = 1,

  // The brackets that are open on this line.
  brackets: List<Span> = [],
  unsung: Unsung = :notes_from(0),
}
  // Bars and headings are put at this time, so it has to keep up with the notes.
  claim @time == length(@passage.steps)
  claim match @unsung {
    :notes_from(first) => first <= @passage.steps.size
    :closing(position) => position < @passage.closings.size
  }

pub fn read_music(text: Str) -> Passage {
  claim never panics
  claim terminates
  claim without_lyrics(result.steps) == meaning_of_lines(text.lines())
  claim result.nadai == nadai_below(text.lines())

  // Every closing line is read once, where it stands.
  claim result.closings.size == text.lines().count(is_closing) and result.is_in_order()
  claim every closing in result.closings { stands_in(closing, text.lines()) }

  var reader = Reader {}
  lines = text.lines()
  for done, line in lines {
    invariant without_lyrics(reader.passage.steps) == meaning_of_lines(lines[..done])
    invariant reader.passage.nadai == nadai_below(lines[..done]) and reader.brackets.is_empty()
    invariant reader.line == done + 1
      and reader.passage.steps.size == meaning_of_lines(lines[..done]).size
    invariant reader.passage.closings.size == lines[..done].count(is_closing)
    invariant reader.passage.is_in_order()
    invariant every it in reader.passage.closings { it.span.line <= done and stands_in(it, lines) }

    trimmed = unicode.trim(line)
    if trimmed.strip_prefix("#") is some(heading) {
      reader.add_heading(unicode.trim(heading))
    } else if trimmed.strip_prefix(">") is some(lyrics) {
      reader.add_lyrics(lyrics, line.size)
    } else if is_closing(line) {
      reader.add_closing(line)
    } else if not trimmed.is_empty() {
      reader.add_swaras(line, :plain)
    }

    reader.line += 1
  }

  reader.passage
}

// Reads a closing's phrase, gap or finish, which is a single line of swaras.
pub fn read_phrase(swaras: Str, nadai: Nadai, setting: Setting) -> Passage {
  claim never panics
  claim terminates
  claim without_lyrics(result.steps) == meaning_of_line(tokens_of(swaras, setting), nadai)
  claim if swaras.is_empty() { result.steps.is_empty() }
  claim every it in result.problems { it.span.is_within(swaras.size) }

  var reader = Reader { passage: Passage { nadai } }
  reader.add_swaras(swaras, setting)
  reader.passage
}

fn Reader.report(edit self, span: Span, message: Str) {
  @passage.problems.push(Problem { span, message })
}

fn Reader.add_heading(edit self, text: Str) {
  if not text.is_empty() {
    @passage.headings.push(Heading { time: @time, text, line: @line })
  }
}

fn Reader.add_closing(edit self, line: Str) {
  read = read_closing(line, @line, @passage.nadai)
  @passage.closings.push(ClosingLine { ..read, steps_above: @passage.steps.size, time: @time })
  @unsung = :closing(@passage.closings.size - 1)
}

fn Reader.add_swaras(edit self, line: Str, setting: Setting) {
  require @brackets.is_empty()
  claim without_lyrics(@passage.steps)
    == without_lyrics(old @passage.steps)
      + meaning_of_line(tokens_of(line, setting), old @passage.nadai)
  claim @passage.nadai == nadai_after(tokens_of(line, setting), old @passage.nadai)
    and @brackets.is_empty()
    and @line == old @line
  claim @passage.closings == old @passage.closings
  claim every it in @passage.problems {
    (old @passage.problems).has(it) or it.span.is_within(line.size)
  }

  @unsung = :notes_from(@passage.steps.size)
  for done, found in tokens.scan(line, setting) {
    spec so_far = tokens_of(line, setting)[..done]

    invariant without_lyrics(@passage.steps)
      == without_lyrics(old @passage.steps) + meaning_of_line(so_far, old @passage.nadai)
    invariant every span in @brackets { span.is_within(line.size) }

    invariant @passage.nadai == nadai_after(so_far, old @passage.nadai)
      and @brackets.size == depth_after(so_far)

    @add_token(found.token, Span { line: @line, start: found.start, end: found.end })
  }

  if @brackets.first() is some(span) { @report(span, "This ( needs a ) on the same line.") }
  @brackets.clear()
}

fn Reader.add_token(edit self, token: Token, span: Span) {
  match token {
    :note(note) => @add_step(:note(note))
    :hold => @add_step(:hold)
    :rest => @add_step(:rest)
    :faster => {
      if @brackets.size == max_speed {
        @report(span, "Three speed lines are the most there can be.")
      }

      @brackets.push(span)
    }
    :slower => if @brackets.pop() is none { @report(span, "This ) has no ( before it.") }
    :bar(is_double) => @passage.bars.push(Bar { time: @time, is_double, span })
    :nadai(nadai) => @passage.nadai = nadai
    :mistake(message) => @report(span, message)
  }
}

fn Reader.add_step(edit self, sound: Sound) {
  pace = Pace { nadai: @passage.nadai, speed: min(@brackets.size, max_speed) }
  @passage.steps.push(Step { sound, pace })
  @time += pace.ticks()
}

fn Reader.add_lyrics(edit self, lyrics: Str, line_size: Size) {
  // Lyrics never change the music.
  claim without_lyrics(@passage.steps) == without_lyrics(old @passage.steps)
  claim @passage.steps.size == (old @passage.steps).size
  claim if old @unsung is :notes_from(_) { @passage.closings == old @passage.closings }

  span = Span { line: @line, start: 0, end: line_size }
  match @unsung {
    :notes_from(first) => if sing(edit @passage.steps[first..], lyrics) is some(mistake) {
      @report(span, mistake)
    }
    :closing(position) => @passage.closings[position].lyrics = Typed { text: lyrics, span }
  }

  @unsung = :notes_from(@passage.steps.size)
}
