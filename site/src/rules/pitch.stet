import ./raga { Raga }
import ./swara { Note }

// A pitch is a MIDI number, which counts semitones and makes middle C 60.
pub const lowest_home = 48
pub const highest_home = 71

// The pitch of sa.
pub type Home = Int where lowest_home <= it <= highest_home

pub fn pitch_of(note: Note, raga: Raga, home: Home) -> Int {
  claim 0 <= result < 128

  // Sa is the home pitch, and the other swaras of its octave lie between it and the next sa.
  claim (result - home).floor_div(12) == note.octave
  claim ((result - home) % 12 == 0) == (note.swara is :sa)

  home + 12 * note.octave + raga.semitones(note.swara)
}

// A new home pitch moves every note by the same interval, so the tune stays the same.
pub proof fn moves_together(note: Note, raga: Raga, from: Home, to: Home) {
  claim pitch_of(note, raga, to) - pitch_of(note, raga, from) == to - from
}

pub fn frequency(pitch: Int) -> F64 { 440.0 * 2.0.pow(F64(pitch - 69) / 12.0) }

// A Western name. `line` counts the white keys up from the C of pitch 0, and a negative number of
// sharps stands for flats.
pub data Spelling { line: Int, sharps: Int }

table white_key(letter: Int) -> Int {
  0    => 0
  1    => 2
  2    => 4
  3    => 5
  4    => 7
  5    => 9
  else => 11
}

fn natural_pitch(line: Int) -> Int { line / 7 * 12 + white_key(line % 7) }

// The claims about names all rest on `natural_pitch`. It starts from middle C, and goes up by a
// tone at each letter, except from E to F and from B to C.
pub proof fn white_keys_make_c_major(line: Int) {
  require 0 <= line < 128
  claim natural_pitch(5 * 7) == 60
  claim natural_pitch(line + 1) - natural_pitch(line) == if line % 7 is 2 | 6 { 1 } else { 2 }
}

// The black keys go by their commonest names, which are C♯, E♭, F♯, A♭ and B♭.
table usual_letter(semitone: Int) -> Int {
  0 or 1 => 0
  2      => 1
  3 or 4 => 2
  5 or 6 => 3
  7      => 4
  8 or 9 => 5
  else   => 6
}

// The everyday name of a key on the piano.
pub fn key_name(pitch: Int) -> Spelling {
  require 0 <= pitch < 128
  claim natural_pitch(result.line) + result.sharps == pitch
  claim -1 <= result.sharps <= 1
    and (result.sharps == 0) == (pitch % 12 is 0 | 2 | 4 | 5 | 7 | 9 | 11)

  line = pitch / 12 * 7 + usual_letter(pitch % 12)
  Spelling { line, sharps: pitch - natural_pitch(line) }
}

// Each swara takes the next letter up from sa's, as the degrees of a Western scale do.
pub fn spell(note: Note, raga: Raga, home: Home) -> Spelling {
  // The name that's shown is a name of the pitch that's played.
  claim natural_pitch(result.line) + result.sharps == pitch_of(note, raga, home)

  // Any letter would do for that, given enough sharps, so this says which it has to be.
  claim result.line - key_name(home).line == 7 * note.octave + Int(note.swara)

  line = key_name(home).line + 7 * note.octave + Int(note.swara)
  Spelling { line, sharps: pitch_of(note, raga, home) - natural_pitch(line) }
}

// The name without its octave, such as "E♭".
pub fn Spelling.letter(self) -> Text {
  sign = if @sharps < 0 { "♭" } else { "♯" }
  "{Char("CDEFGAB"[@line % 7])}{sign.repeat(@sharps.abs())}"
}

pub fn Spelling.text(self) -> Text { "{@letter()}{@line / 7 - 1}" }

// Whether a pianist would look for this under another name, as for F♭ or B♭♭.
pub fn Spelling.is_unusual(self) -> Bool {
  key = key_name(natural_pitch(@line) + @sharps)
  @sharps.abs() > 1 or (@sharps != 0 and key.sharps == 0)
}

// Chennai's musicians number the white keys from C, and call a black key a half.
pub fn kattai(home: Home) -> Text {
  is_black = key_name(home).sharps != 0
  white = if is_black { home - 1 } else { home }
  "{usual_letter(white % 12) + 1}{if is_black { "½" } else { "" }} kattai"
}
