import codec

// These are examples from the MIDI file specification.
expect [0, 0x7f, 0x80, 0x3fff, 0x100000].map(number => codec.hex(quantity(number)))
  == ["00", "7f", "8100", "ff7f", "c08000"]

test "a short tune has the bytes that were worked out by hand" {
  expected = [
    "4d546864 00000006 0000 0001 4ec0 4d54726b 00000026",
    "00 ff5804 08021808",       // Eight beats to a bar.
    "00 ff5103 07a120",         // Half a second to a beat.
    "00 903e5a ce60 803e00",    // D for 10,080 ticks.
    "a730 90455a a730 804500",  // After 5,040 ticks, A for as long.
    "00 ff2f00",
  ]
  file = encode(Sheet { notation: "s , _ p", home: 62, tempo: 120 })
  expect codec.hex(file) == expected.join("").replace(" ", "")
}
