expect length_text(0) == "0 beats"
expect length_text(ticks_per_beat) == "1 beat"
expect length_text(Pace { nadai: 7, speed: 3 }.ticks()) == "1/56 beat"
expect length_text(Pace {}.ticks() * 10) == "2½ beats"
expect number_text(ticks_per_beat * 29 / 12) == "2\u{a0}5/12"

expect pulses_text(ticks_per_beat * 5 / 4, 4) == "5 pulses"
expect pulses_text(ticks_per_beat / 3, 3) == "1 pulse"
expect pulses_text(ticks_per_beat * 191, 9) == "1719 pulses"
expect pulses_text(ticks_per_beat * 5 / 12, 4) == "1⅔ pulses"
expect pulses_text(Pace { speed: 1 }.ticks(), 4) == "½ pulse"
expect pulses_text(1, 1) == "1/20160 pulse"

test "pulses of different nadais add up exactly" {
  total = Pace { nadai: 3 }.ticks() + Pace { nadai: 5 }.ticks() + Pace { nadai: 7 }.ticks()
  expect number_text(total) == "71/105"
}

test "a fraction is in its lowest terms" (ticks: u16) {
  beats = in_beats(ticks)
  for factor in [2, 3, 5, 7] {
    expect beats.numerator % factor != 0 or beats.denominator % factor != 0
  }
}

// The claims would allow "0½", or "2 beat".
test "a length has the right noun, and no 0 before its fraction" (ticks: u16) {
  text = length_text(Int(ticks) + 1)
  expect text.ends_with(" beats") == (ticks >= ticks_per_beat)
  expect not text.starts_with("0")
}

expect [3, 4, 5, 7, 9].map(nadai => "{nadai_name(nadai)}")
  == ["tisram", "chatusram", "khandam", "misram", "sankirnam"]
