// Sets the music in time, with each closing line placed after the section above it.
import ./closing_line { ClosingLine }
import ./ending { Ending, close }
import ./notation { Passage }
import ./placement { is_played_in }
import ./plan { Mistakes }
import ./problem { Problem, Span }
import ./score { Part, Score, played_as }
import ./step { Step, length }
import ./tala { Tala }
import ./verdict { Verdict, judge, left_off }

// What came of a closing line. `end` is when the music below it goes on.
pub data Closed { line: ClosingLine, mistakes: Mistakes, ending: Ending, end: Int }

// The first `count` steps of the music, with each of these closings after the steps above its line.
pub spec fn woven(music: [Step], closings: [Closed], count: Int) -> [(Part, Step)] {
  last = closings.last() else return played_as(:music, between(music, 0, count))
  woven(music, closings[..closings.size - 1], last.line.steps_above)
    + last.ending.played(last.line.read())
    + played_as(:music, between(music, last.line.steps_above, count))
}

// When those steps end. They count from the last of the closings.
pub spec fn end_of_music(music: [Step], closings: [Closed], count: Int) -> Int {
  last = closings.last() else return length(between(music, 0, count))
  last.end + length(between(music, last.line.steps_above, count))
}

spec fn between(music: [Step], from: Int, to: Int) -> [Step] { music.slice(from, to) else [] }

// Whether this is what should come of the line, after music that ends at this time. A closing
// that's left off takes no time, and the music goes on from the end of any other, even if it
// missed.
spec fn Closed.is_true(self, music_end: Int, tala: Tala) -> Bool {
  plan = @line.read()
  @end == (if @ending is :placed(placement) { placement.end } else { music_end })
    and @mistakes.are_none() == @line.is_well_typed()
    and plan.target == @line.target
    and plan.begin == @line.begin
    and @ending.is_true(plan, @line.faults, music_end, @line.nadai, tala)
}

// Whether each of these closings is worked out from the music and the closings above it.
pub spec fn are_true(closings: [Closed], music: [Step], tala: Tala) -> Bool {
  every i, it in closings {
    it.is_true(end_of_music(music, closings[..i], it.line.steps_above), tala)
  }
}

pub spec fn are_played_in(closings: [Closed], score: Score) -> Bool {
  every it in closings {
    it.end <= score.end and if it.ending is :placed(placement) { is_played_in(placement, score) }
  }
}

pub fn set_in_time(music: Passage, tala: Tala) -> (Score, List<Closed>) {
  proved require music.is_in_order()
  claim result.1.map(it => it.line) == music.closings
  claim result.0.played() == woven(music.steps, result.1, music.steps.size)
  claim result.0.end == end_of_music(music.steps, result.1, music.steps.size)
  claim are_true(result.1, music.steps, tala) and are_played_in(result.1, result.0)
  claim result.0.music() == played_as(:music, music.steps)

  var score = Score(), closings = List<Closed>(), done = 0
  for at, line in music.closings {
    invariant closings.map(it => it.line) == music.closings[..at]
    invariant done == if at == 0 { 0 } else { music.closings[at - 1].steps_above }
    invariant score.played() == woven(music.steps, closings, done)
    invariant score.end == end_of_music(music.steps, closings, done)
    invariant are_true(closings, music.steps, tala) and are_played_in(closings, score)
    invariant score.music() == played_as(:music, music.steps[..done])

    score.add(music.steps[done..line.steps_above], :music)
    done = line.steps_above
    prove score.end == end_of_music(music.steps, closings, done)
    closed = close_section(edit score, line, tala)
    proof stay_true(closings, closed, music.steps, tala)
    closings.push(closed)
  }

  score.add(music.steps[done..], :music)
  (score, closings)
}

proof fn stay_true(closings: [Closed], next: Closed, music: [Step], tala: Tala) {
  require music.size <= Size.max_items() and are_true(closings, music, tala)
  require next.is_true(end_of_music(music, closings, next.line.steps_above), tala)
  claim are_true(closings + [next], music, tala)

  // A closing depends only on those above it, and one more at the end changes none of them.
  prove every i in 0..=closings.size { (closings + [next])[..i] == closings[..i] }
}

fn close_section(edit score: Score, line: ClosingLine, tala: Tala) -> Closed {
  claim result.line == line and result.end == score.end and result.is_true(old score.end, tala)
  claim score.played() == old score.played() + result.ending.played(line.read())
  claim score.extends(old score) and score.music() == old score.music()
  claim if result.ending is :placed(placement) { is_played_in(placement, score) }

  plan = line.read()
  ending = close(edit score, plan, line.faults, line.nadai, tala)
  Closed { line, mistakes: plan.mistakes, ending, end: score.end }
}

// How much later the closings above a line make whatever is on it.
pub fn delay_at(line: Size, closings: [Closed]) -> Int {
  last = closings[..closings.partition_point(it => it.line.span.line < line)].last() else return 0
  last.end - last.line.time
}

// Its miss, or every reason that it's left off.
pub fn Closed.problems(self, tala: Tala) -> List<Problem> {
  claim if @ending is :placed(placement) { result.is_empty() == (placement.outcome is :lands) }

  // A miss is listed in its report's own words.
  claim if @ending is :placed(_) {
    every it in result {
      verdict = judge(@ending, tala)
      it.message == "{verdict.headline}. {verdict.detail}"
    }
  }

  // A closing that's left off always has a problem.
  claim if @ending is :unplaced(_) { not result.is_empty() }

  match @ending {
    :placed(placement) if placement.outcome is :lands => []
    :placed(_) => [as_problem(judge(@ending, tala), @line.span)]
    :unplaced(faults) => faults.map(it => as_problem(left_off(it.why), it.span else @line.span))
  }
}

fn as_problem(verdict: Verdict, span: Span) -> Problem {
  Problem { span, message: "{verdict.headline}. {verdict.detail}" }
}
