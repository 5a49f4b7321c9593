fn gestures(tala: Tala) -> Text {
  tala.counts().map(anga => anga.map(it => "{it.number} {it.gesture.name}").join(", ")).join(" | ")
}

expect gestures(adi) == "1 clap, 2 finger, 3 finger, 4 finger | 5 clap, 6 wave | 7 clap, 8 wave"

expect gestures(Tala { angas: [2, 1, 2], is_chapu: true })
  == "1 clap, 2 silent | 3 clap | 4 clap, 5 silent"

expect presets.map(it => it.tala.beats()) == [8, 6, 7, 5, 7, 10, 10, 14, 14, 4]
expect Tala { angas: [3, 2, 2] }.name() == "Tisra Triputa"
expect Tala { angas: [3, 3] }.name() is none

expect adi.time_text(0) == "cycle 1, beat 1"
expect adi.time_text(8 * ticks_per_beat) == "cycle 2, beat 1"
expect adi.time_text(63 * ticks_per_beat / 4) == "cycle 2, beat 8 + ¾"
