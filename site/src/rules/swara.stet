import json { Json }

// The seven syllables, with the ways to write them.
pub table Swara | letter: Str | tamil: Str | title: Str {
  sa            | "S"         | "ஸ"        | "Shadjam"
  ri            | "R"         | "ரி"       | "Rishabham"
  ga            | "G"         | "க"        | "Gandharam"
  ma            | "M"         | "ம"        | "Madhyamam"
  pa            | "P"         | "ப"        | "Panchamam"
  da            | "D"         | "த"        | "Dhaivatam"
  ni            | "N"         | "நி"       | "Nishadam"
}

// The number of dots above a swara, or below it if this is negative.
pub type Octave = Int where -2 <= it <= 2

// A note as it's written. It has no pitch until it's given a raga and a home pitch.
pub data Note { swara: Swara, octave: Octave = 0 }

pub type Script = syllables | letters | tamil
Script is Json

pub fn Swara.written(self, script: Script) -> Text {
  match script {
    :syllables => @name
    :letters => @letter
    :tamil => @tamil
  }
}

pub proof fn no_two_look_alike(one: Swara, other: Swara, script: Script) {
  claim (one.written(script) == other.written(script)) == (one == other)
}

// Says in words what the dots show, as in "upper sa".
pub fn Note.text(self) -> Text {
  match @octave {
    -2 => "lowest {@swara.name}"
    -1 => "lower {@swara.name}"
    0 => @swara.name
    1 => "upper {@swara.name}"
    else => "highest {@swara.name}"
  }
}
