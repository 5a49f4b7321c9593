// Sets the music in time, with each closing line placed after the section above it.
import ./closing { Placement }
import ./closing_line { ClosingLine, Fault }
import ./notation { Passage, Problem, Span, Step, length }
import ./score { Part, Score, played_as }
import ./sheet { Ending }
import ./tala { Tala }
import ./verdict { Verdict, judge_line, left_off }

// What came of a closing line. `end` is when the music below it goes on.
pub data Closed { line: ClosingLine, ending: Ending, end: Int }

pub fn set_in_time(music: Passage, tala: Tala) -> (Score, List<Closed>) {
  var score = Score(), closings = List<Closed>(), done = 0
  for line in music.closings {
    score.add(music.steps[done..line.steps_above], :music)
    done = line.steps_above
    ending = Ending.placed(add_closing(edit score, line, tala)) catch why { Ending.unplaced(why) }
    closings.push(Closed { line, ending, end: score.end })
  }

  score.add(music.steps[done..], :music)
  (score, closings)
}

fn add_closing(edit score: Score, line: ClosingLine, tala: Tala) -> Placement {
  if line.faults.first() is some(fault) { fail fault.why }
  line.closing.add_to(edit score, tala)
}

// How much later the closings above a line make whatever is on it.
pub fn delay_at(line: Size, closings: [Closed]) -> Int {
  last = closings[..closings.partition_point(it => it.line.span.line < line)].last() else return 0
  last.end - last.line.time
}

// Its miss, or every reason that it's left off.
pub fn Closed.problems(self, tala: Tala) -> List<Problem> {
  // A closing that doesn't land is always among the problems.
  claim result.is_empty() == (@ending is :placed(placement) and placement.outcome is :lands)

  if @ending is :placed(placement) {
    if placement.outcome is :lands { return [] }
    return [as_problem(judge_line(@ending, tala), @line.span)]
  }

  faults_in(@line, tala).map(it => as_problem(left_off(it.why), it.span))
}

fn as_problem(verdict: Verdict, span: Span) -> Problem {
  Problem { span, message: "{verdict.headline}. {verdict.detail}" }
}

fn faults_in(line: ClosingLine, tala: Tala) -> List<Fault> {
  ClosingLine { span, closing, .. } = line
  var faults = copy line.faults
  if closing.read_phrase().steps.is_empty() { faults.push(Fault { span, why: :no_phrase }) }
  for beat in Set.of([closing.target.beat, closing.chosen_start.beat]) {
    if beat > tala.beats() { faults.push(Fault { span, why: :no_such_beat(beat) }) }
  }

  faults
}
