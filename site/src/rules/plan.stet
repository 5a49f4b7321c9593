// What the Closing tab's closing and a line's have in common. Each kind is read into a Plan, and
// from there on they're placed and judged alike.
import ./problem { Problem }
import ./step { Step }
import ./tala { Place, Tala }

// Where the first phrase begins.
pub type Begin = calculated | after_music | chosen(Place)

// What was stepped over in each of a closing's fields.
pub data Mistakes { phrase: List<Problem>, lyrics: List<Problem>, gap: List<Problem> }

pub fn Mistakes.all(self) -> List<Problem> { @phrase + @lyrics + @gap }

pub spec fn Mistakes.are_none(self) -> Bool {
  @phrase.is_empty() and @lyrics.is_empty() and @gap.is_empty()
}

// The phrase is played three times, with its lyrics, and the gap between each two.
pub data Plan {
  phrase: List<Step>,
  gap: List<Step>,
  target: Place,
  begin: Begin,
  mistakes: Mistakes,
}

// Whether the tala has the beats that the plan names.
pub spec fn Plan.fits(self, tala: Tala) -> Bool {
  @target.beat <= tala.beats() and if @begin is :chosen(start) { start.beat <= tala.beats() }
}

// Whether the plan names this beat, and the tala doesn't have it.
pub spec fn Plan.lacks(self, beat: Int, tala: Tala) -> Bool {
  beat > tala.beats()
    and (beat == @target.beat or (@begin is :chosen(start) and beat == start.beat))
}
