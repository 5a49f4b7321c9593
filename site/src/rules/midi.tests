import codec
import ../helpers { one_closing }
import ./beats { Nadai }
import ./pitch { Home }

// These are examples from the MIDI file specification.
expect [0, 0x7f, 0x80, 0x3fff, 0x100000].map(number => codec.hex(quantity(number)))
  == ["00", "7f", "8100", "ff7f", "c08000"]

test "a short tune has the bytes that were worked out by hand" {
  expected = [
    "4d546864 00000006 0000 0001 4ec0 4d54726b 00000026",
    "00 ff5804 08021808",       // Eight beats to a bar.
    "00 ff5103 07a120",         // Half a second to a beat.
    "00 903e5a ce60 803e00",    // D for 10,080 ticks.
    "a730 90455a a730 804500",  // After 5,040 ticks, A for as long.
    "00 ff2f00",
  ]
  file = encode(Sheet { notation: "s , _ p", home: 62, tempo: 120 })
  expect codec.hex(file) == expected.join("").replace(" ", "")
}

data Heard { start: Int, end: Int, pitch: Int }

// Reads the notes back, from just after the time signature and the tempo.
fn notes_in(file: [u8]) -> List<Heard> {
  var notes = List<Heard>(), at = 37, time = 0
  while file[at..] != [0, 0xff, 0x2f, 0] {
    var delay = 0
    loop {
      delay = delay * 128 + file[at] % 128
      at += 1
      if file[at - 1] < 128 { break }
    }

    time += delay
    if file[at] == 0x90 {
      notes.push(Heard { start: time, end: time, pitch: file[at + 1] })
    } else {
      expect file[at] == 0x80 and file[at + 1] == notes[notes.size - 1].pitch
      notes[notes.size - 1].end = time
    }

    at += 3
  }

  notes
}

test "the file has a closing line's notes, and then the next section's" {
  notes = notes_in(encode(one_closing))
  expect notes.size == 61 and notes[29].start == 8 * ticks_per_beat
}

expect notes_in(encode(Sheet { notation: "{"srgm ".repeat(8)}||\n# Repeat Pallavi" })).size == 32

type Sign = sa | upper_pa | hold | rest

test "the file has each typed note at its exact time" (signs: List<(Nadai, Sign)>, home: Home) {
  var notation = "", expected = List<Heard>(), time = 0, is_ringing = false
  for (nadai, sign) in signs {
    notation.add("nadai {nadai} {["s", "p'", ",", "_"][Int(sign)]} ")
    end = time + 20_160 / nadai
    match sign {
      :sa => expected.push(Heard { start: time, end, pitch: home })
      :upper_pa => expected.push(Heard { start: time, end, pitch: home + 19 })
      :hold => if is_ringing { expected[expected.size - 1].end = end }
      :rest => {}
    }

    if sign is not :hold { is_ringing = sign is not :rest }
    time = end
  }

  file = encode(Sheet { notation, home })
  expect notes_in(file) == expected and file.be32(18) == some(u32(file.size - 22))
}
