// All that's said of a closing: the verdict on what could be read, and what couldn't be.
import unicode
import ./closing { Closing }
import ./closing_fields { are_well_typed }
import ./ending { Ending }
import ./plan { Mistakes }
import ./problem { Problem, Span }
import ./sections { Closed }
import ./tala { Tala }
import ./verdict { Verdict, judge }

pub table Field | label: Str {
  phrase        | "Phrase, played three times"
  lyrics        | "Its lyrics"
  gap           | "Gap between"
  finish        | "Played on landing"
}

pub data FirstMistake { key field: Field, message: Text }

// There's no verdict if the mistakes leave the phrase empty.
pub data Report { verdict: Verdict?, mistakes: List<FirstMistake> }

pub fn Report.is_right(self) -> Bool { @mistakes.is_empty() and (@verdict?.lands else false) }

spec fn is_well_typed(closing: Closing) -> Bool {
  are_well_typed(closing.phrase, closing.lyrics, closing.gap, closing.nadai, :plain)
    and closing.read_finish().problems.is_empty()
}

// The report on the Closing tab's closing. This is none if it has none.
pub fn report_on(closing: Closing, ending: Ending?, tala: Tala) -> Report? {
  spec is_blank = unicode.trim(closing.phrase).is_empty()

  // A closing with a mistake in it is never shown as simply right, and always gets a warning.
  claim if not is_blank and not is_well_typed(closing) {
    result is some(report) and not report.is_right() and not report.mistakes.is_empty()
  }

  // The mistakes leave the verdict as it is.
  claim match result {
    some(report) => report.verdict == ending.map(it => judge(it, tala))
    none => ending is none
  }

  verdict = ending.map(it => judge(it, tala))
  mistakes: List<FirstMistake> = if unicode.trim(closing.phrase).is_empty() {
    []
  } else {
    first_mistakes(closing.read().mistakes) + first_in(:finish, closing.read_finish().problems)
  }

  if verdict is none and mistakes.is_empty() { none } else { Report { verdict, mistakes } }
}

// It goes beneath `row`, and row 0 is above the first. There's no `start` if the closing is left
// off.
pub data LineReport { span: Span, row: Int, start: Int?, report: Report }

pub fn report_on_line(closed: Closed, tala: Tala) -> LineReport {
  spec lands = closed.ending is :placed(placement) and placement.outcome is :lands

  // It's shown as right just if it lands, and has no mistake in it.
  claim result.report.is_right() == (lands and closed.mistakes.are_none())

  // It always has a verdict, in the words that the tab's would have.
  claim result.report.verdict == some(judge(closed.ending, tala))
  claim (result.row - 1) * tala.ticks() < closed.end <= result.row * tala.ticks()

  LineReport {
    span: closed.line.span,
    row: closed.end.ceil_div(tala.ticks()),
    start: closed.ending.placement()?.start,
    report: Report {
      verdict: judge(closed.ending, tala),
      mistakes: first_mistakes(closed.mistakes),
    },
  }
}

fn first_mistakes(found: Mistakes) -> List<FirstMistake> {
  first_in(:phrase, found.phrase) + first_in(:lyrics, found.lyrics) + first_in(:gap, found.gap)
}

fn first_in(field: Field, problems: [Problem]) -> List<FirstMistake> {
  first = problems.first() else return []
  [FirstMistake { field, message: first.message }]
}
