// All that's said of a closing: the verdict on what could be read, and what couldn't be.
import unicode
import ./closing { Closing }
import ./notation { Problem, read_phrase }
import ./sheet { Ending }
import ./tala { Tala }
import ./verdict { Verdict, judge }

pub table Field | label: Str {
  phrase        | "Phrase, played three times"
  lyrics        | "Its lyrics"
  gap           | "Gap between"
  finish        | "Played on landing"
}

// The first mistake in a field.
pub data Mistake { key field: Field, message: Text }

// There's no verdict if the mistakes leave the phrase empty.
pub data Report { verdict: Verdict?, mistakes: List<Mistake> }

pub fn Report.is_right(self) -> Bool { @mistakes.is_empty() and (@verdict?.lands else false) }

// This is none if the sheet has no closing.
pub fn report_on(closing: Closing, ending: Ending, tala: Tala) -> Report? {
  spec is_blank = unicode.trim(closing.phrase).is_empty()
  spec is_well_typed = closing.read_phrase().problems.is_empty()
    and closing.read_gap().problems.is_empty()
    and closing.read_finish().problems.is_empty()

  // A closing with a mistake in it is never shown as simply right, and always gets a warning.
  claim if not is_blank and not is_well_typed {
    result is some(report) and not report.is_right() and not report.mistakes.is_empty()
  }

  // The mistakes leave the verdict as it is.
  claim match result {
    some(report) => report.verdict == judge(ending, tala)
    none => judge(ending, tala) is none
  }

  verdict = judge(ending, tala)
  mistakes = mistakes_in(closing)
  if verdict is none and mistakes.is_empty() { none } else { Report { verdict, mistakes } }
}

fn mistakes_in(closing: Closing) -> List<Mistake> {
  if unicode.trim(closing.phrase).is_empty() { return [] }
  Field.all.filter_map(field => {
    problems_in(closing, field).first().map(it => Mistake { field, message: it.message })
  })
}

fn problems_in(closing: Closing, field: Field) -> List<Problem> {
  in_swaras = read_phrase(closing.phrase, closing.nadai).problems
  match field {
    :phrase => in_swaras

    // The lyrics are read after the swaras, so their problems come last.
    :lyrics => closing.read_phrase().problems[in_swaras.size..]
    :gap => closing.read_gap().problems
    :finish => closing.read_finish().problems
  }
}
