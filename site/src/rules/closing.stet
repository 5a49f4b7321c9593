// The Closing tab's closing, which is saved with its sheet and comes after all of the music. Unlike
// a line's, it has its own nadai and a finish, and can have its gaps lengthened.
import json { Json }
import ./beats { Nadai, Pace, usual_nadai }
import ./closing_fields { read_plan }
import ./ending { Ending, close }
import ./notation { Passage, read_phrase }
import ./placement { Placement, is_on_time, is_played_in, is_truthful }
import ./plan { Begin, Plan }
import ./score { Part, Score, played_as }
import ./step { Step, length }
import ./tala { Place, Tala }

// The choice of where to begin. `chosen_start` is kept apart, so that it outlasts another choice.
pub type Entry = calculated | after_music | chosen

pub data Closing {
  phrase: Text = "",
  lyrics: Text = "",
  gap: Text = "",

  // What's played on the target, after the third phrase.
  finish: Text = "",
  nadai: Nadai = usual_nadai,
  target: Place = Place {},
  entry: Entry = :calculated,
  chosen_start: Place = Place {},
}

Closing is Json

pub fn Closing.read(self) -> Plan {
  claim result == read_plan(@phrase, @lyrics, @gap, @nadai, :plain, @target, result.begin)
  claim result.target == @target and match result.begin {
    :calculated => @entry is :calculated
    :after_music => @entry is :after_music
    :chosen(start) => @entry is :chosen and start == @chosen_start
  }

  begin: Begin = match @entry {
    :calculated => :calculated
    :after_music => :after_music
    :chosen => :chosen(@chosen_start)
  }

  read_plan(@phrase, @lyrics, @gap, @nadai, :plain, @target, begin)
}

pub fn Closing.read_finish(self) -> Passage { read_phrase(@finish, @nadai, :plain) }

// What the tab adds to the score.
pub spec fn Closing.played(self, ending: Ending?) -> [(Part, Step)] {
  some(:placed(placement)) = ending else return []
  placement.played(@read()) + played_as(:finish, read_phrase(@finish, @nadai, :plain).steps)
}

// Adds the closing and its finish to the end of the score. A tab whose phrase has nothing to play
// has no closing, which is no fault, and then this is none.
pub fn Closing.add_to(self, edit score: Score, music_nadai: Nadai, tala: Tala) -> Ending? {
  claim (result is none) == @read().phrase.is_empty()
  claim if result is some(ending) {
    ending.is_true(@read(), [], old score.end, music_nadai, tala)
  }

  claim score.played() == old score.played() + @played(result)
  claim score.extends(old score) and score.music() == old score.music()
  claim if result is some(:placed(placement)) {
    placement.music_start == old score.music_start()
      and is_truthful(placement, @target, tala)
      and score.end == placement.end + length(@read_finish().steps)
      and score.stops_at(:phrase(3), placement.end)
      and is_played_in(placement, score)
      and every i in (old score.events).size..score.events.size {
        is_on_time(score.events[i], placement)
      }
  } else {
    identical(score, old score)
  }

  plan = @read()
  if plan.phrase.is_empty() { return none }
  ending = close(edit score, plan, [], music_nadai, tala)
  if ending is :placed(_) { score.add(@read_finish().steps, :finish) }
  ending
}

// The offer is meant as a small change to the gap that was written. This is three beats in the
// usual nadai, and is a matter of taste: nothing else depends on it.
const most_added_pulses = 12

// How many commas each gap needs, for the closing to land with no wait after the music. It's none
// if no small number of them would do.
pub fn Closing.pulses_to_fill_wait(self, placement: Placement) -> Int? {
  wait = placement.right_start - placement.music_end
  pulses = wait / (2 * Pace { nadai: @nadai }.ticks())
  if not (1 <= pulses <= most_added_pulses) { return none }

  // The gap may end at a pace of its own, so measure it with the commas in place.
  longer = length(read_phrase(@with_longer_gaps(pulses).gap, @nadai, :plain).steps)
  if 2 * (longer - placement.gap) == wait { pulses } else { none }
}

pub fn Closing.with_longer_gaps(self, pulses: Int) -> Closing {
  // Nothing changes but the gap, and that the closing begins where it will land.
  claim identical(result, Closing { ..self, gap: result.gap, entry: :calculated })

  Closing { ..self, gap: "{@gap.trim()}{" ,".repeat(pulses)}".trim(), entry: :calculated }
}
