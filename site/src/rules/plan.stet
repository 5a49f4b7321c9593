// What the Closing tab's closing and a line's have in common. Each kind is read into a Plan, and
// from there on they're placed and judged alike.
import ./beats { Nadai }
import ./lyrics { has_notes_for, sing }
import ./meaning { without_lyrics }
import ./notation { read_phrase }
import ./problem { Problem, Span }
import ./step { Step }
import ./tala { Place, Tala }
import ./tokens { Setting }

// Where the first phrase begins.
pub type Begin = calculated | after_music | chosen(Place)

// What was stepped over in each of a closing's fields.
pub data Mistakes { phrase: List<Problem>, lyrics: List<Problem>, gap: List<Problem> }

pub fn Mistakes.all(self) -> List<Problem> { @phrase + @lyrics + @gap }

// The phrase is played three times, with its lyrics, and the gap between each two.
pub data Plan {
  phrase: List<Step>,
  gap: List<Step>,
  target: Place,
  begin: Begin,
  mistakes: Mistakes,
}

// Each mistake's span is within its own field.
pub fn read_plan(
  phrase: Str,
  lyrics: Str,
  gap: Str,
  nadai: Nadai,
  setting: Setting,
  target: Place,
  begin: Begin,
) -> Plan {
  claim never panics
  claim terminates
  claim result.target == target and result.begin == begin
  claim without_lyrics(result.phrase) == without_lyrics(read_phrase(phrase, nadai, setting).steps)
  claim result.gap == read_phrase(gap, nadai, setting).steps

  // No mistake is lost, made up or put in another field.
  claim result.mistakes.phrase == read_phrase(phrase, nadai, setting).problems
    and result.mistakes.gap == read_phrase(gap, nadai, setting).problems
    and result.mistakes.lyrics.is_empty()
      == has_notes_for(lyrics, read_phrase(phrase, nadai, setting).steps)

  var in_phrase = read_phrase(phrase, nadai, setting), in_lyrics = List<Problem>()
  if sing(edit in_phrase.steps, lyrics) is some(message) {
    in_lyrics.push(Problem { span: Span { line: 1, start: 0, end: lyrics.size }, message })
  }

  in_gap = read_phrase(gap, nadai, setting)
  Plan {
    phrase: in_phrase.steps,
    gap: in_gap.steps,
    target,
    begin,
    mistakes: Mistakes { phrase: in_phrase.problems, lyrics: in_lyrics, gap: in_gap.problems },
  }
}

// Whether fields with this text have no mistake.
pub spec fn are_well_typed(
  phrase: Str,
  lyrics: Str,
  gap: Str,
  nadai: Nadai,
  setting: Setting,
) -> Bool {
  read_phrase(phrase, nadai, setting).problems.is_empty()
    and has_notes_for(lyrics, read_phrase(phrase, nadai, setting).steps)
    and read_phrase(gap, nadai, setting).problems.is_empty()
}

// Whether the tala has the beats that the plan names.
pub spec fn Plan.fits(self, tala: Tala) -> Bool {
  @target.beat <= tala.beats() and if @begin is :chosen(start) { start.beat <= tala.beats() }
}

// Whether the plan names this beat, and the tala doesn't have it.
pub spec fn Plan.lacks(self, beat: Int, tala: Tala) -> Bool {
  beat > tala.beats()
    and (beat == @target.beat or (@begin is :chosen(start) and beat == start.beat))
}
