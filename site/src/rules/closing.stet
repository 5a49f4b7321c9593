// The Closing tab's closing, which is saved with its sheet and comes after all of the music. Unlike
// a line's, it has its own nadai and a finish, and can have its gaps lengthened.
import json { Json }
import ./beats { Nadai, Pace, usual_nadai }
import ./notation { Passage, read_phrase }
import ./placement { Placement }
import ./plan { Begin, Plan, read_plan }
import ./step { length }
import ./tala { Place }

// The choice of where to begin. `chosen_start` is kept apart, so that it outlasts another choice.
pub type Entry = calculated | after_music | chosen

pub data Closing {
  phrase: Text = "",
  lyrics: Text = "",
  gap: Text = "",

  // What's played on the target, after the third phrase.
  finish: Text = "",
  nadai: Nadai = usual_nadai,
  target: Place = Place {},
  entry: Entry = :calculated,
  chosen_start: Place = Place {},
}

Closing is Json

pub fn Closing.read(self) -> Plan {
  claim result.target == @target and match result.begin {
    :calculated => @entry is :calculated
    :after_music => @entry is :after_music
    :chosen(start) => @entry is :chosen and start == @chosen_start
  }

  begin: Begin = match @entry {
    :calculated => :calculated
    :after_music => :after_music
    :chosen => :chosen(@chosen_start)
  }

  read_plan(@phrase, @lyrics, @gap, @nadai, :plain, @target, begin)
}

pub fn Closing.read_finish(self) -> Passage { read_phrase(@finish, @nadai, :plain) }

// The offer is meant as a small change to the gap that was written. This is three beats in the
// usual nadai, and is a matter of taste: nothing else depends on it.
const most_added_pulses = 12

// How many commas each gap needs, for the closing to land with no wait after the music. It's none
// if no small number of them would do.
pub fn Closing.pulses_to_fill_wait(self, placement: Placement) -> Int? {
  wait = placement.right_start - placement.music_end
  pulses = wait / (2 * Pace { nadai: @nadai }.ticks())
  if not (1 <= pulses <= most_added_pulses) { return none }

  // The gap may end at a pace of its own, so measure it with the commas in place.
  longer = length(read_phrase(@with_longer_gaps(pulses).gap, @nadai, :plain).steps)
  if 2 * (longer - placement.gap) == wait { pulses } else { none }
}

pub fn Closing.with_longer_gaps(self, pulses: Int) -> Closing {
  // Nothing changes but the gap, and that the closing begins where it will land.
  claim identical(result, Closing { ..self, gap: result.gap, entry: :calculated })

  Closing { ..self, gap: "{@gap.trim()}{" ,".repeat(pulses)}".trim(), entry: :calculated }
}
