// All that's said of a closing: the verdict on what could be read, and what couldn't be.
import unicode
import ./closing { Closing }
import ./notation { read_phrase }
import ./problem { Problem, Span }
import ./sections { Closed }
import ./sheet { Ending }
import ./tala { Tala }
import ./verdict { Verdict, judge, judge_line }

pub table Field | label: Str {
  phrase        | "Phrase, played three times"
  lyrics        | "Its lyrics"
  gap           | "Gap between"
  finish        | "Played on landing"
}

// The first mistake in a field.
pub data Mistake { key field: Field, message: Text }

// There's no verdict if the mistakes leave the phrase empty.
pub data Report { verdict: Verdict?, mistakes: List<Mistake> }

pub fn Report.is_right(self) -> Bool { @mistakes.is_empty() and (@verdict?.lands else false) }

spec fn is_well_typed(closing: Closing) -> Bool {
  closing.read_phrase().problems.is_empty()
    and closing.read_gap().problems.is_empty()
    and closing.read_finish().problems.is_empty()
}

// The report on the Closing tab's closing. This is none if it has none.
pub fn report_on(closing: Closing, ending: Ending, tala: Tala) -> Report? {
  spec is_blank = unicode.trim(closing.phrase).is_empty()

  // A closing with a mistake in it is never shown as simply right, and always gets a warning.
  claim if not is_blank and not is_well_typed(closing) {
    result is some(report) and not report.is_right() and not report.mistakes.is_empty()
  }

  // The mistakes leave the verdict as it is.
  claim match result {
    some(report) => report.verdict == judge(ending, tala)
    none => judge(ending, tala) is none
  }

  verdict = judge(ending, tala)
  mistakes: List<Mistake> = if unicode.trim(closing.phrase).is_empty() {
    []
  } else {
    mistakes_in(closing)
  }

  if verdict is none and mistakes.is_empty() { none } else { Report { verdict, mistakes } }
}

// It goes beneath `row`, and row 0 is above the first. There's no `start` if the closing is left
// off.
pub data LineReport { span: Span, row: Int, start: Int?, report: Report }

pub fn report_on_line(closed: Closed, tala: Tala) -> LineReport {
  spec lands = closed.ending is :placed(placement) and placement.outcome is :lands

  // It's shown as right just if it lands, and has no mistake in it.
  claim result.report.is_right() == (lands and is_well_typed(closed.line.closing))

  // It always has a verdict, in the words that the tab's would have.
  claim result.report.verdict is not none
  claim closed.ending is :unplaced(:no_phrase)
    or result.report.verdict == judge(closed.ending, tala)
  claim (result.row - 1) * tala.ticks() < closed.end <= result.row * tala.ticks()

  LineReport {
    span: closed.line.span,
    row: closed.end.ceil_div(tala.ticks()),
    start: closed.ending.placement()?.start,
    report: Report {
      verdict: judge_line(closed.ending, tala),
      mistakes: mistakes_in(closed.line.closing),
    },
  }
}

fn mistakes_in(closing: Closing) -> List<Mistake> {
  Field.all.filter_map(field => {
    problems_in(closing, field).first().map(it => Mistake { field, message: it.message })
  })
}

fn problems_in(closing: Closing, field: Field) -> List<Problem> {
  in_swaras = read_phrase(closing.phrase, closing.nadai, closing.setting).problems
  match field {
    :phrase => in_swaras

    // The lyrics are read after the swaras, so their problems come last.
    :lyrics => closing.read_phrase().problems[in_swaras.size..]
    :gap => closing.read_gap().problems
    :finish => closing.read_finish().problems
  }
}
