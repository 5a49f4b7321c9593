import ./numerals { reads_as, reads_as_pulses, fraction_reads_back }

// Time is counted in whole ticks, so nothing is ever rounded. A beat has as many ticks as it takes
// for every nadai to divide it at every speed: 2,520 for the nadais, times 8 for the speeds.
pub const ticks_per_beat = 20_160

pub const max_speed = 3

// The number of pulses in a beat. A plain swara, a comma and a rest each take one pulse.
pub type Nadai = Int where 1 <= it <= 9

// How many times the pulse has been halved, which is also the number of lines over a note.
pub type Speed = Int where 0 <= it <= max_speed

pub const usual_nadai: Nadai = 4

pub data Pace { nadai: Nadai = usual_nadai, speed: Speed = 0 }

table doubling(speed: Speed) -> Int {
  0    => 1
  1    => 2
  2    => 4
  else => 8
}

// The length of one pulse.
pub fn Pace.ticks(self) -> Int {
  // However a beat is divided, its pulses fill it with nothing left over.
  claim result * @nadai * (1 << @speed) == ticks_per_beat
  claim 0 < result <= ticks_per_beat

  ticks_per_beat / (@nadai * doubling(@speed))
}

pub table nadai_name(nadai: Nadai) -> Str {
  1    => "1 to a beat"
  2    => "2 to a beat"
  3    => "tisram"
  4    => "chatusram"
  5    => "khandam"
  6    => "6 to a beat"
  7    => "misram"
  8    => "8 to a beat"
  else => "sankirnam"
}

// A number of beats, as it's written: a whole number and a proper fraction.
pub data Beats { whole: Int, numerator: Int, denominator: Int }

pub fn in_beats(ticks: Int) -> Beats {
  require ticks >= 0
  claim 0 <= result.numerator < result.denominator

  // The fraction is the exact length, and not one that's near it.
  claim (result.whole * result.denominator + result.numerator) * ticks_per_beat
    == ticks * result.denominator

  // It's in its lowest terms.
  claim every smaller in 1..result.denominator { ticks * smaller % ticks_per_beat != 0 }

  rest = ticks % ticks_per_beat
  var denominator = 1
  while rest * denominator % ticks_per_beat != 0 { denominator += 1 }
  numerator = rest * denominator / ticks_per_beat
  Beats { whole: ticks / ticks_per_beat, numerator, denominator }
}

// Only these fractions are sure to be in every font.
pub table fraction_sign(numerator: Int, denominator: Int) -> Str? {
  1 | 2 => "½"
  1 | 3 => "⅓"
  2 | 3 => "⅔"
  1 | 4 => "¼"
  3 | 4 => "¾"
  _ | _ => none
}

// Writes a length as "2", "2¾" or "2 5/12", with a space that a line can't break at.
pub fn number_text(ticks: Int) -> Text {
  claim reads_as(result, ticks)

  Beats { whole, numerator, denominator } = in_beats(ticks)
  if numerator == 0 { return "{whole}" }
  if fraction_sign(numerator, denominator) is some(sign) {
    return if whole == 0 { sign } else { "{whole}{sign}" }
  }

  proof fraction_reads_back(ticks, whole, numerator, denominator)
  fraction = "{numerator}/{denominator}"
  if whole == 0 { fraction } else { "{whole}\u{a0}{fraction}" }
}

// Writes a length as "¾ beat" or "2¾ beats".
pub fn length_text(ticks: Int) -> Text {
  claim result == "{number_text(ticks)} beat" or result == "{number_text(ticks)} beats"

  noun = if 0 < ticks <= ticks_per_beat { "beat" } else { "beats" }
  "{number_text(ticks)} {noun}"
}

// Writes a length as "5 pulses". It's never rounded, so it may be "1⅔ pulses" or "½ pulse".
pub fn pulses_text(ticks: Int, nadai: Nadai) -> Text {
  claim reads_as_pulses(result, ticks, nadai)

  // Whoever types this many commas fills just this length.
  claim every commas: Int {
    if commas * Pace { nadai }.ticks() == ticks {
      result == if commas == 1 { "1 pulse" } else { "{commas} pulses" }
    }
  }

  // A length has as many pulses as `nadai` of those lengths have beats.
  scaled = ticks * nadai
  noun = if 0 < scaled <= ticks_per_beat { "pulse" } else { "pulses" }
  "{number_text(scaled)} {noun}"
}
