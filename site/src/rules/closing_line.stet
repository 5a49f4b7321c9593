// Reads a line of the music that begins with "closing:".
import unicode
import ./beats { Nadai, fraction_sign, ticks_per_beat }
import ./closing_fields { are_well_typed, read_plan }
import ./ending { Fault, Unplaced }
import ./label { Label }
import ./plan { Begin, Mistakes, Plan }
import ./problem { Problem, Span }
import ./tala { BeatNumber, Offset, Place }

// The text of a phrase, a gap or some lyrics, and where it stands in the notation.
pub data Typed { text: Text, span: Span } where Size.of(span.start + text.size) is not none

// `span` is that of the line's first word, and `nadai` is the music's, at this line.
pub data ClosingLine {
  span: Span,
  nadai: Nadai,
  phrase: Typed,
  gap: Typed,
  lyrics: Typed,
  target: Place = Place {},
  begin: Begin = :calculated,

  // The clauses that were given twice, or whose place couldn't be read.
  faults: List<Fault> = [],

  // How much of the music is above the line, leaving out any closings.
  steps_above: Size = 0,
  time: Int = 0,
}

pub fn is_closing(line: Str) -> Bool {
  unicode.trim(line).bytes.starts_with_no_case_ascii(Label.phrase.word)
}

// This only finds the line's clauses. Its swaras are left to `read`, once its lyrics are known.
pub fn read_closing(line: Str, number: Size, nadai: Nadai) -> ClosingLine {
  claim never panics
  claim terminates
  claim result.span.line == number and result.nadai == nadai

  span = Span { line: number, start: 0, end: line.size }
  blank = Typed { text: "", span }
  var found = ClosingLine { span, nadai, phrase: blank, gap: blank, lyrics: blank }
  var seen = List<Label>()
  for clause in clauses_of(line, number) {
    if seen.has(clause.label) {
      found.faults.push(Fault { span: clause.label_span, why: :given_twice(clause.label) })
    } else {
      seen.push(clause.label)
      found.add(clause)
    }
  }

  found
}

// Each mistake's span is where it stands in the notation.
pub fn ClosingLine.read(self) -> Plan {
  claim never panics
  claim terminates
  claim result == Plan {
    ..read_plan(@phrase.text, @lyrics.text, @gap.text, @nadai, :closing_line, @target, @begin),
    mistakes: result.mistakes,
  }

  claim result.mistakes.are_none() == @is_well_typed()

  var plan =
    read_plan(@phrase.text, @lyrics.text, @gap.text, @nadai, :closing_line, @target, @begin)
  plan.mistakes = Mistakes {
    phrase: plan.mistakes.phrase.map(it => @phrase.locate(it)),
    lyrics: plan.mistakes.lyrics.map(it => Problem { ..it, span: @lyrics.span }),
    gap: plan.mistakes.gap.map(it => @gap.locate(it)),
  }

  plan
}

pub spec fn ClosingLine.is_well_typed(self) -> Bool {
  are_well_typed(@phrase.text, @lyrics.text, @gap.text, @nadai, :closing_line)
}

fn Typed.locate(self, problem: Problem) -> Problem {
  Span { line, start: from, .. } = @span
  Problem {
    ..problem,
    span: Span { line, start: from + problem.span.start, end: from + problem.span.end },
  }
}

// The text runs from the end of the label to the start of the next.
type Clause { label: Label, label_span: Span, typed: Typed }

fn clauses_of(line: Str, number: Size) -> List<Clause> {
  claim every clause in result { clause.label_span.line == number }

  var clauses = List<Clause>(), rest = line
  for start in reverse 0..line.size {
    label = label_at(rest, start) else continue
    end = start + label.word.size
    typed = Typed { text: rest[end..], span: Span { line: number, start: end, end: rest.size } }
    clauses.push(Clause { label, label_span: Span { line: number, start, end }, typed })
    rest = rest[..start]
  }

  clauses.reversed()
}

// A label has to begin a word, so that a slip such as "ggap:" can't add a note to the phrase.
fn label_at(line: Str, start: Size) -> Label? {
  if start > 0 and line.get(start - 1) is some('a'..='z' | 'A'..='Z') { return none }
  text = try line.slice(start, line.size)
  Label.all.first_where(it => text.bytes.starts_with_no_case_ascii(it.word))
}

fn ClosingLine.add(edit self, clause: Clause) {
  match clause.label {
    :phrase => {
      @span = clause.label_span
      @phrase = clause.typed
    }
    :gap => @gap = clause.typed
    :land => @target = @place_in(clause) else return
    :begin if unicode.trim(clause.typed.text).equals_no_case_ascii("now") => @begin = :after_music
    :begin => @begin = :chosen(@place_in(clause) else return)
  }
}

fn ClosingLine.place_in(edit self, clause: Clause) -> Place? {
  read_place(clause) catch why {
    span = Span {
      ..clause.label_span,
      end: clause.typed.span.start + clause.typed.text.trim_end().size,
    }

    @faults.push(Fault { span, why })
    none
  }
}

fn read_place(clause: Clause) -> Place {
  unreadable = Unplaced.unreadable(clause.label, unicode.trim(clause.typed.text))
  (whole, fraction) = clause.typed.text.cut('+')
  beat = unicode.trim(whole).parse_digits(10) else fail unreadable
  var offset: Offset = 0
  if fraction is some(text) {
    offset = read_fraction(unicode.trim(text)) else fail unreadable
  }

  Place { beat: BeatNumber.of(beat) else fail Unplaced.no_such_beat(beat), offset }
}

// A fraction may also be copied from a report, as "¼".
fn read_fraction(text: Str) -> Offset? {
  for denominator in 2..=9 {
    for numerator in 0..denominator {
      if text == "{numerator}/{denominator}" or fraction_sign(numerator, denominator) == text {
        return numerator * ticks_per_beat / denominator
      }
    }
  }

  none
}
