// Decides whether a closing of either kind is placed, or is left off the sheet, and why.
import ./beats { Nadai }
import ./label { Label }
import ./placement { Placement, add_phrases, is_on_time, is_played_in }
import ./plan { Plan }
import ./problem { Span }
import ./score { Part, Score }
import ./step { Step }
import ./tala { Tala }

// Why a closing isn't on the sheet. Only a line can have the first two.
pub type Unplaced =
  | given_twice(label: Label)
  | unreadable(label: Label, text: Text)
  | no_phrase
  | no_such_beat(beat: Int)

// `span` is the clause that's at fault, and is none if it's the closing as a whole.
pub data Fault { why: Unplaced, span: Span? = none }

// A report gives the first of them, and Write lists all of a line's.
pub type Faults = List<Fault> where it.size >= 1

pub type Ending = placed(Placement) | unplaced(Faults)

// Every reason to leave a closing off, in order.
fn faults_in(plan: Plan, in_clauses: [Fault], tala: Tala) -> List<Fault> {
  // A line's faulty clauses come first, as they were typed. Those are the ones that are given
  // twice, can't be read, or name a beat that no tala has, such as 0.
  var faults: List<Fault> = in_clauses
  if plan.phrase.is_empty() { faults.push(Fault { why: :no_phrase }) }

  // A tala that has been shortened may have lost a beat, and no other beat can stand in for it.
  target = plan.target.beat
  if target > tala.beats() { faults.push(Fault { why: :no_such_beat(target) }) }
  if plan.begin is :chosen(start) and start.beat > tala.beats() and start.beat != target {
    faults.push(Fault { why: :no_such_beat(start.beat) })
  }

  faults
}

// Adds the closing to the end of the score, unless there's a reason to leave it off.
pub fn close(
  edit score: Score,
  plan: Plan,
  in_clauses: [Fault],
  music_nadai: Nadai,
  tala: Tala,
) -> Ending {
  claim result.is_true(plan, in_clauses, old score.end, music_nadai, tala)
  claim score.played() == old score.played() + result.played(plan)
  claim score.extends(old score) and score.music() == old score.music()
  claim if result is :unplaced(_) { identical(score, old score) }
  claim if result is :placed(placement) {
    placement.music_start == old score.music_start()
      and score.end == placement.end
      and score.stops_at(:phrase(3), placement.end)
      and is_played_in(placement, score)
      and every i in (old score.events).size..score.events.size {
        is_on_time(score.events[i], placement)
      }
  }

  if Faults.of(faults_in(plan, in_clauses, tala)) is some(faults) { return :unplaced(faults) }
  :placed(add_phrases(edit score, plan, music_nadai, tala))
}

pub fn Ending.placement(self) -> Placement? {
  if self is :placed(placement) { placement } else { none }
}

// What a closing adds to the score, before any finish.
pub spec fn Ending.played(self, plan: Plan) -> [(Part, Step)] {
  match self {
    :placed(placement) => placement.played(plan)
    :unplaced(_) => []
  }
}

// Whether a closing is placed by what was typed, after music that ends at this time and in this
// nadai, or else the reason in its report is true.
pub spec fn Ending.is_true(
  self,
  plan: Plan,
  in_clauses: [Fault],
  music_end: Int,
  music_nadai: Nadai,
  tala: Tala,
) -> Bool {
  match self {
    :placed(placement) => in_clauses.is_empty()
      and not plan.phrase.is_empty()
      and plan.fits(tala)
      and placement.music_end == music_end
      and placement.music_nadai == music_nadai
      and placement.carries_out(plan, tala)
    :unplaced(faults) if not in_clauses.is_empty() => faults[0] == in_clauses[0]
    :unplaced(faults) => match faults[0].why {
      :no_phrase => plan.phrase.is_empty()
      :no_such_beat(beat) => not plan.phrase.is_empty() and plan.lacks(beat, tala)
      else => false
    }
  }
}
