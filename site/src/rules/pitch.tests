import ./swara { Swara }

fn names(melakarta: Int, home: Home) -> Text {
  Swara.all.map(swara => spell(Note { swara }, Raga { melakarta }, home).text()).join(" ")
}

expect names(29, 60) == "C4 D4 E4 F4 G4 A4 B4"
expect names(15, 62) == "D4 E♭4 F♯4 G4 A4 B♭4 C♯5"
expect names(65, 49) == "C♯3 D♯3 E♯3 F♯♯3 G♯3 A♯3 B♯3"
expect names(1, 56) == "A♭3 B♭♭3 C♭♭4 D♭4 E♭4 F♭4 G♭♭4"
expect spell(Note { swara: :ni, octave: -1 }, Raga {}, 60).text() == "B3"
expect spell(Note { swara: :sa, octave: 2 }, Raga {}, 60).text() == "C6"

expect spell(Note { swara: :ga }, Raga {}, 61).is_unusual()
expect not spell(Note { swara: :ri }, Raga {}, 61).is_unusual()

expect frequency(69) == 440.0 and frequency(60).to_fixed(2) == "261.63"

expect [48, 49, 51, 53, 55, 68, 71].map(home => kattai(home)).join(", ")
  == "1 kattai, 1½ kattai, 2½ kattai, 4 kattai, 5 kattai, 5½ kattai, 7 kattai"

expect List.filled_by(12, at => key_name(60 + at).text()).join(" ")
  == "C4 C♯4 D4 E♭4 E4 F4 F♯4 G4 A♭4 A4 B♭4 B4"
