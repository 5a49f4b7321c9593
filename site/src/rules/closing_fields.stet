// Reads the fields that both kinds of closing have, and finds every mistake in them.
import ./beats { Nadai }
import ./lyrics { has_notes_for, sing }
import ./notation { read_phrase }
import ./plan { Begin, Mistakes, Plan }
import ./problem { Problem, Span }
import ./step { length, without_lyrics }
import ./tala { Place }
import ./tokens { Setting }

// Each mistake's span is within its own field.
pub fn read_plan(
  phrase: Str,
  lyrics: Str,
  gap: Str,
  nadai: Nadai,
  setting: Setting,
  target: Place,
  begin: Begin,
) -> Plan {
  claim never panics
  claim terminates
  claim result.target == target and result.begin == begin
  claim without_lyrics(result.phrase) == without_lyrics(read_phrase(phrase, nadai, setting).steps)
  claim length(result.phrase) == length(read_phrase(phrase, nadai, setting).steps)
  claim result.gap == read_phrase(gap, nadai, setting).steps

  // No mistake is lost, made up or put in another field.
  claim result.mistakes.phrase == read_phrase(phrase, nadai, setting).problems
    and result.mistakes.gap == read_phrase(gap, nadai, setting).problems
    and result.mistakes.lyrics.is_empty()
      == has_notes_for(lyrics, read_phrase(phrase, nadai, setting).steps)

  var in_phrase = read_phrase(phrase, nadai, setting), in_lyrics = List<Problem>()
  if sing(edit in_phrase.steps, lyrics) is some(message) {
    in_lyrics.push(Problem { span: Span { line: 1, start: 0, end: lyrics.size }, message })
  }

  in_gap = read_phrase(gap, nadai, setting)
  Plan {
    phrase: in_phrase.steps,
    gap: in_gap.steps,
    target,
    begin,
    mistakes: Mistakes { phrase: in_phrase.problems, lyrics: in_lyrics, gap: in_gap.problems },
  }
}

// Whether fields with this text have no mistake.
pub spec fn are_well_typed(
  phrase: Str,
  lyrics: Str,
  gap: Str,
  nadai: Nadai,
  setting: Setting,
) -> Bool {
  read_phrase(phrase, nadai, setting).problems.is_empty()
    and has_notes_for(lyrics, read_phrase(phrase, nadai, setting).steps)
    and read_phrase(gap, nadai, setting).problems.is_empty()
}
