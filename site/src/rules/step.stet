import ./beats { Pace }
import ./swara { Note }

// A hold carries on whatever came before it.
pub type Sound = note(Note) | hold | rest

// One written sign that takes time, which is always one pulse at its pace.
pub data Step { sound: Sound, pace: Pace = Pace {}, lyric: Text = "" }

pub fn length(steps: [Step]) -> Int {
  claim result >= 0 and (result == 0) == steps.is_empty()

  steps.sum(step => step.pace.ticks())
}

pub spec fn without_lyrics(steps: [Step]) -> [(Sound, Pace)] {
  steps.map(step => (step.sound, step.pace))
}
