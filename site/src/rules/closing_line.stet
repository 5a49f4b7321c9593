// Reads a line of the music that begins with "closing:".
import unicode
import ./beats { Nadai, fraction_sign, ticks_per_beat }
import ./closing { Closing, Unplaced }
import ./notation { read_phrase }
import ./problem { Problem, Span }
import ./tala { BeatNumber, Offset, Place }

// Each clause of the line begins with its label. The phrase's is the line's first word.
pub table Label | word: Str {
  phrase        | "closing:"
  gap           | "gap:"
  land          | "land:"
  begin         | "begin:"
}

// A reason to leave a closing off, and where it was typed.
pub data Fault { span: Span, why: Unplaced }

// `span` is that of the line's first word. `mistakes` are those in the phrase and the gap, which
// are stepped over.
pub data ClosingLine {
  span: Span,
  closing: Closing,
  mistakes: List<Problem> = [],
  faults: List<Fault> = [],

  // How much of the music is above the line, leaving out any closings.
  steps_above: Size = 0,
  time: Int = 0,
}

pub fn is_closing(line: Str) -> Bool {
  unicode.trim(line).bytes.starts_with_no_case_ascii(Label.phrase.word)
}

// `nadai` is the music's, at this line.
pub fn read_closing(line: Str, number: Size, nadai: Nadai) -> ClosingLine {
  claim never panics
  claim terminates
  claim result.span.line == number and result.closing.nadai == nadai and result.closing.finish == ""
  claim result.closing.setting is :closing_line

  var read = ClosingLine {
    span: Span { line: number, start: 0, end: line.size },
    closing: Closing { nadai, setting: :closing_line },
  }

  var seen = List<Label>()
  for clause in clauses_of(line, number) {
    if seen.has(clause.label) {
      read.faults.push(Fault { span: clause.label_span, why: :given_twice(clause.label) })
    } else {
      seen.push(clause.label)
      read.add(clause)
    }
  }

  read
}

// The text runs from the end of the label to the start of the next.
type Clause { label: Label, label_span: Span, text: Text }
  claim Size.of(@label_span.end + @text.size) is not none

fn clauses_of(line: Str, number: Size) -> List<Clause> {
  claim every clause in result { clause.label_span.line == number }

  var clauses = List<Clause>(), rest = line
  for start in reverse 0..line.size {
    label = label_at(rest, start) else continue
    end = start + label.word.size
    clauses.push(Clause { label, label_span: Span { line: number, start, end }, text: rest[end..] })
    rest = rest[..start]
  }

  clauses.reversed()
}

// A label has to begin a word, so that a slip such as "ggap:" can't add a note to the phrase.
fn label_at(line: Str, start: Size) -> Label? {
  if start > 0 and line.get(start - 1) is some('a'..='z' | 'A'..='Z') { return none }
  text = try line.slice(start, line.size)
  Label.all.first_where(it => text.bytes.starts_with_no_case_ascii(it.word))
}

fn ClosingLine.add(edit self, clause: Clause) {
  match clause.label {
    :phrase => {
      @span = clause.label_span
      @closing.phrase = clause.text
      @add_mistakes(clause)
    }
    :gap => {
      @closing.gap = clause.text
      @add_mistakes(clause)
    }
    :land => @closing.target = @place_in(clause) else return
    :begin if unicode.trim(clause.text).equals_no_case_ascii("now") => @closing.entry = :after_music
    :begin => {
      @closing.chosen_start = @place_in(clause) else return
      @closing.entry = :chosen
    }
  }
}

fn ClosingLine.add_mistakes(edit self, clause: Clause) {
  Span { line, end: from, .. } = clause.label_span
  for problem in read_phrase(clause.text, @closing.nadai, @closing.setting).problems {
    span = Span { line, start: from + problem.span.start, end: from + problem.span.end }
    @mistakes.push(Problem { ..problem, span })
  }
}

fn ClosingLine.place_in(edit self, clause: Clause) -> Place? {
  read_place(clause) catch why {
    span = Span { ..clause.label_span, end: clause.label_span.end + clause.text.trim_end().size }
    @faults.push(Fault { span, why })
    none
  }
}

fn read_place(clause: Clause) -> Place {
  unreadable = Unplaced.unreadable(clause.label, unicode.trim(clause.text))
  (whole, fraction) = clause.text.cut('+')
  beat = unicode.trim(whole).parse_digits(10) else fail unreadable
  var offset: Offset = 0
  if fraction is some(text) {
    offset = read_fraction(unicode.trim(text)) else fail unreadable
  }

  Place { beat: BeatNumber.of(beat) else fail Unplaced.no_such_beat(beat), offset }
}

// A fraction may also be copied from a report, as "¼".
fn read_fraction(text: Str) -> Offset? {
  for denominator in 2..=9 {
    for numerator in 0..denominator {
      if text == "{numerator}/{denominator}" or fraction_sign(numerator, denominator) == text {
        return numerator * ticks_per_beat / denominator
      }
    }
  }

  none
}
