// A closing is a phrase that's played three times, with a gap between each two. The moment after
// the third has to fall on the target.
import json { Json }
import ./beats { Nadai, Pace, usual_nadai }
import ./closing_line { Label }
import ./landing { Outcome }
import ./notation { Passage, read_phrase }
import ./score { Event, Part, Score, played_as, silence }
import ./step { Step, length }
import ./tala { Place, Tala }
import ./tokens { Setting }

// Where the first phrase begins.
pub type Entry = calculated | after_music | chosen

pub data Closing {
  phrase: Text = "",
  lyrics: Text = "",
  gap: Text = "",

  // What's played on the target, after the third phrase.
  finish: Text = "",
  nadai: Nadai = usual_nadai,
  target: Place = Place {},
  entry: Entry = :calculated,
  chosen_start: Place = Place {},
  setting: Setting = :plain,
}

// Only the Closing tab's is saved, and its setting is always plain.
Closing is Json { skip setting }

// Why a closing isn't on the sheet. The last two are only for one that's typed as a line.
pub type Unplaced =
  | no_phrase
  | no_such_beat(beat: Int)
  | given_twice(label: Label)
  | unreadable(label: Label, text: Text)

// `start` and `end` are where the three phrases are. `right_start` is where they'd have to begin in
// order to land. The music before them runs from the last closing, or the sheet's start.
pub data Placement {
  music_start: Int,
  music_end: Int,

  // The nadai that the music ends in. The wait, and any miss or cut, are counted in its pulses.
  music_nadai: Nadai,
  phrase: Int,
  gap: Int,
  start: Int,
  end: Int,
  intended: Int,
  right_start: Int,
  outcome: Outcome,
}

pub fn Closing.read_phrase(self) -> Passage {
  read_phrase(@phrase, @nadai, @setting, lyrics: @lyrics)
}

pub fn Closing.read_gap(self) -> Passage { read_phrase(@gap, @nadai, @setting) }
pub fn Closing.read_finish(self) -> Passage { read_phrase(@finish, @nadai, @setting) }

// Whether `intended` is a time that the target comes round after the closing has begun, and no
// other such time is nearer to its end. Of two that are as near, it has to be the later.
spec fn is_nearest_landing(placement: Placement, target: Place, tala: Tala) -> Bool {
  miss = (placement.intended - placement.end).abs()
  placement.intended > placement.start
    and placement.intended % tala.ticks() == target.ticks()
    and every time: Int {
      if time > placement.start and time % tala.ticks() == target.ticks() {
        distance = (time - placement.end).abs()
        miss < distance or (miss == distance and time <= placement.intended)
      }
    }
}

// Whether the placement tells the truth about a closing that's aimed at `target`.
pub spec fn is_truthful(placement: Placement, target: Place, tala: Tala) -> Bool {
  whole = 3 * placement.phrase + 2 * placement.gap
  placement.end == placement.start + whole
    and placement.music_end <= placement.start < placement.music_end + tala.ticks()
    and placement.music_end <= placement.right_start < placement.music_end + tala.ticks()
    and (placement.right_start + whole) % tala.ticks() == target.ticks()
    and is_nearest_landing(placement, target, tala)
    and (placement.outcome is :lands) == (placement.end % tala.ticks() == target.ticks())
    and match placement.outcome {
      :lands => placement.end == placement.intended
      :short(ticks) => ticks > 0 and placement.end + ticks == placement.intended
      :over(ticks) => ticks > 0 and placement.end - ticks == placement.intended
    }
}

// Whether the tala has the beats that the closing names.
pub spec fn Closing.fits(self, tala: Tala) -> Bool {
  @target.beat <= tala.beats() and (@entry is not :chosen or @chosen_start.beat <= tala.beats())
}

// Whether the closing names this beat, and the tala doesn't have it.
pub spec fn Closing.lacks(self, beat: Int, tala: Tala) -> Bool {
  beat > tala.beats()
    and (beat == @target.beat or (@entry is :chosen and beat == @chosen_start.beat))
}

pub spec fn Closing.begins_as_asked(self, placement: Placement, tala: Tala) -> Bool {
  match @entry {
    :calculated => placement.outcome is :lands and placement.start == placement.right_start
    :after_music => placement.start == placement.music_end
    :chosen => placement.start % tala.ticks() == @chosen_start.ticks()
  }
}

fn Closing.place(
  self,
  tala: Tala,
  music_start: Int,
  music_end: Int,
  music_nadai: Nadai,
  phrase: Int,
  gap: Int,
) -> Placement {
  require music_end >= 0 and phrase >= 0 and gap >= 0
  claim succeeds == (phrase > 0 and @fits(tala))
  claim if succeeds {
    result.music_start == music_start
      and result.music_end == music_end
      and result.music_nadai == music_nadai
      and result.phrase == phrase
      and result.gap == gap
      and is_truthful(result, @target, tala)
  }

  claim if succeeds { @begins_as_asked(result, tala) }

  if phrase == 0 { fail Unplaced.no_phrase }
  (target, cycle, whole) = (ticks_within(@target, tala), tala.ticks(), 3 * phrase + 2 * gap)
  right_start = landing.start_for(whole, target, cycle, music_end)
  start = match @entry {
    :calculated => right_start
    :after_music => music_end
    :chosen => landing.next_time(ticks_within(@chosen_start, tala), cycle, music_end)
  }

  end = start + whole
  intended = landing.intended_time(start, end, target, cycle)
  outcome = landing.outcome(end, intended)
  Placement {
    music_start,
    music_end,
    music_nadai,
    phrase,
    gap,
    start,
    end,
    intended,
    right_start,
    outcome,
  }
}

// A tala that has been shortened may have lost the beat, and no other beat can stand in for it.
fn ticks_within(place: Place, tala: Tala) -> Int {
  if place.beat > tala.beats() { fail Unplaced.no_such_beat(place.beat) }
  place.ticks()
}

// What a closing plays, in order.
pub spec fn Closing.played(self, placement: Placement) -> [(Part, Step)] {
  phrase = read_phrase(@phrase, @nadai, @setting, lyrics: @lyrics).steps
  gap = played_as(:gap, read_phrase(@gap, @nadai, @setting).steps)
  (if placement.start > placement.music_end { silence(placement.music_nadai) } else { [] })
    + played_as(:phrase(1), phrase)
    + gap
    + played_as(:phrase(2), phrase)
    + gap
    + played_as(:phrase(3), phrase)
    + played_as(:finish, read_phrase(@finish, @nadai, @setting).steps)
}

// Whether an event is played within the time that the placement gives to its part.
pub spec fn is_on_time(event: Event, placement: Placement) -> Bool {
  Placement { music_end, phrase, gap, start, end, .. } = placement
  (from, to) = (event.start, event.start + event.ticks)
  match event.part {
    :music => to <= music_end
    :wait => from == music_end and to == start and event.step.pace.nadai == placement.music_nadai
    :phrase(1) => start <= from and to <= start + phrase
    :phrase(2) => start + phrase + gap <= from and to <= end - phrase - gap
    :phrase(round) => round == 3 and end - phrase <= from and to <= end
    :gap => (start + phrase <= from and to <= start + phrase + gap)
      or (end - phrase - gap <= from and to <= end - phrase)
    :finish => end <= from
  }
}

// Whether the placement describes this score. The music before it is all music, nothing but the
// closing is played from then until its end, and that's the moment that a third phrase stops.
pub spec fn is_played_in(placement: Placement, score: Score) -> Bool {
  score.has_only_music(placement.music_start, placement.music_end)
    and placement.music_end < placement.end <= score.end
    and (every event in score.events {
      event.start + event.ticks <= placement.music_end
        or placement.end <= event.start
        or is_on_time(event, placement)
    })
    and any event in score.events {
      event.part == :phrase(3) and event.start + event.ticks == placement.end
    }
}

// Adds the closing to the end of the score, after any wait that it needs.
pub fn Closing.add_to(self, edit score: Score, music_nadai: Nadai, tala: Tala) -> Placement {
  claim succeeds == (length(@read_phrase().steps) > 0 and @fits(tala))
  claim if fails { identical(score, old score) }
  claim not (fails Unplaced.given_twice(_)) and not (fails Unplaced.unreadable(..))
  claim if fails Unplaced.no_phrase { @read_phrase().steps.is_empty() }
  claim if fails Unplaced.no_such_beat(beat) {
    not @read_phrase().steps.is_empty() and @lacks(beat, tala)
  }

  claim if succeeds {
    result.music_start == old score.music_start()
      and result.music_end == old score.end
      and result.music_nadai == music_nadai
      and is_truthful(result, @target, tala)
  }

  claim if succeeds { @begins_as_asked(result, tala) }

  // The placement describes the notes that were really added.
  claim if succeeds {
    result.phrase == length(@read_phrase().steps)
      and result.gap == length(@read_gap().steps)
      and score.end == result.end + length(@read_finish().steps)
  }

  // They follow the music in the right order, and each is played when the placement says it is.
  claim if succeeds {
    score.played() == old score.played() + @played(result)
      and score.extends(old score)
      and every i in (old score.events).size..score.events.size {
        is_on_time(score.events[i], result)
      }
  }

  // The end that's reported is the very moment that the third phrase stops.
  claim if succeeds { score.stops_at(:phrase(3), result.end) }
  claim if succeeds { is_played_in(result, score) }
  claim score.music() == old score.music()

  (phrase, gap) = (@read_phrase().steps, @read_gap().steps)
  placement = @place(tala, score.music_start(), score.end, music_nadai, length(phrase), length(gap))
  score.wait_until(placement.start, music_nadai)
  score.add(phrase, :phrase(1))
  score.add(gap, :gap)
  score.add(phrase, :phrase(2))
  score.add(gap, :gap)
  score.add(phrase, :phrase(3))
  spec last = score.events.size - 1
  score.add(@read_finish().steps, :finish)
  prove score.events[last].part == :phrase(3)
    and score.events[last].start + score.events[last].ticks == placement.end
  prove score.stops_at(:phrase(3), placement.end)
  proof is_played_once_added(placement, old score, score)
  placement
}

proof fn is_played_once_added(placement: Placement, before: Score, after: Score) {
  require before.has_only_music(placement.music_start, before.end) and after.extends(before)
  require before.end == placement.music_end and placement.music_end < placement.end <= after.end
  require every i in before.events.size..after.events.size {
    is_on_time(after.events[i], placement)
  }

  require after.stops_at(:phrase(3), placement.end)
  claim is_played_in(placement, after)
}

// How much to cut from the music, in place of a wait of more than half a cycle.
pub fn Placement.cut(self, tala: Tala) -> Int? {
  wait = @start - @music_end
  cut = tala.ticks() - wait
  if @outcome is :lands and wait > cut and cut <= @music_end - @music_start { cut } else { none }
}

// A cut is taken from this closing's own music, and lands it a cycle sooner with no wait.
pub proof fn a_cut_leaves_no_wait(closing: Closing, tala: Tala, before: Placement, cut: Int) {
  require before.music_start >= 0 and before.phrase > 0 and before.gap >= 0 and closing.fits(tala)
  require is_truthful(before, closing.target, tala) and closing.begins_as_asked(before, tala)
  require before.cut(tala) returns _ and before.cut(tala) == some(cut)
  claim 0 < cut <= before.music_end - before.music_start
  claim if closing.place(
    tala,
    before.music_start,
    before.music_end - cut,
    before.music_nadai,
    before.phrase,
    before.gap,
  ) returns after {
    after.outcome is :lands
      and after.start == after.music_end
      and after.start == before.start - tala.ticks()
  }
}

// The offer is meant as a small change to the gap that was written. This is three beats in the
// usual nadai, and is a matter of taste: nothing else depends on it.
const most_added_pulses = 12

// How many commas each gap needs, for the closing to land with no wait after the music. It's none
// if no small number of them would do.
pub fn Closing.pulses_to_fill_wait(self, placement: Placement) -> Int? {
  wait = placement.right_start - placement.music_end
  pulses = wait / (2 * Pace { nadai: @nadai }.ticks())
  if not (1 <= pulses <= most_added_pulses) { return none }

  // The gap may end at a pace of its own, so measure it with the commas in place.
  longer = length(@with_longer_gaps(pulses).read_gap().steps)
  if 2 * (longer - placement.gap) == wait { pulses } else { none }
}

pub fn Closing.with_longer_gaps(self, pulses: Int) -> Closing {
  // Nothing changes but the gap, and that the closing begins where it will land.
  claim identical(result, Closing { ..self, gap: result.gap, entry: :calculated })

  Closing { ..self, gap: "{@gap.trim()}{" ,".repeat(pulses)}".trim(), entry: :calculated }
}
