import ./notation { read_music }

// The cycle has an anga of 4 pulses and one of 8.
fn misses(text: Str) -> List<Text> {
  check(read_music(text).bars, Tala { angas: [1, 2] }).map(it => "{it.span.line}: {it.message}")
}

expect misses("|| srgm | srgm srgm || srgm | srgm srgm |").is_empty()
expect misses("srgm srgm srg(m) ||") == ["1: This || comes 1/8 beat before the cycle ends."]
expect misses("srgm ||") == ["1: This || comes 1 beat after the cycle ends."]
expect misses("srgm p |") == ["1: This | comes ¼ beat after the anga ends."]

test "a slip is reported once, and a second slip is reported too" {
  expect misses("srg |\nsrgm srgm ||\nsrg |\nsrgm srgm ||") == [
    "1: This | comes ¼ beat before the anga ends.",
    "3: This | comes ½ beat before the anga ends.",
  ]
}

test "the same slip is reported again once the first has been made up" {
  expect misses("srg |\nsrgm srgm p ||\nsrg |").size == 2
}

test "a bar is reported just if it's off every boundary, with its distance to the nearest" (
  tala: Tala,
  pulses: u8,
  is_double: Bool,
) {
  // These are the boundaries, in pulses, until well past the bar.
  var ends: List<Int> = [0], end = 0
  while end <= pulses {
    for anga in tala.angas {
      end += 4 * anga
      if not is_double { ends.push(end) }
    }

    ends.push(end)
  }

  nearest = ends.min_by(it => ((it - pulses).abs(), -it)) else 0
  amount = length_text((nearest - pulses).abs() * ticks_per_beat / 4)
  side = if pulses < nearest { "before" } else { "after" }
  (sign, part) = if is_double { ("||", "cycle") } else { ("|", "anga") }
  reported = check(read_music("{"s".repeat(pulses)} {sign}").bars, tala).map(it => it.message)
  if pulses == nearest {
    expect reported.is_empty()
  } else {
    expect reported == ["This {sign} comes {amount} {side} the {part} ends."]
  }
}
