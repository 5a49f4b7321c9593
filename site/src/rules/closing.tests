import ./beats { length_text, ticks_per_beat, usual_nadai }
import ./ending { Fault }
import ./notation { read_music }
import ./tala { adi }

// Three phrases of 5 pulses and two gaps of 2 come to 19 pulses, or 4¾ beats.
const fives = Closing { phrase: "d p g r s", gap: "s ,", finish: "s'" }

fn music_of(pulses: Int) -> Score {
  var score = Score()
  score.add(read_music("s".repeat(pulses)).steps, :music)
  score
}

fn ending_after(closing: Closing, pulses: Int, tala: Tala = adi) -> Ending? {
  var score = music_of(pulses)
  closing.add_to(edit score, usual_nadai, tala)
}

fn placed(closing: Closing, pulses: Int, tala: Tala = adi) -> Placement {
  some(:placed(placement)) = ending_after(closing, pulses, tala: tala) else panic("it isn't placed")
  placement
}

fn begins(closing: Closing, pulses: Int, tala: Tala = adi) -> Text {
  tala.time_text(placed(closing, pulses, tala: tala).start)
}

fn straight_after(pulses: Int, closing: Closing = fives) -> Text {
  match placed(Closing { ..closing, entry: :after_music }, pulses).outcome {
    :lands => "lands"
    :short(ticks) => "short {length_text(ticks)}"
    :over(ticks) => "over {length_text(ticks)}"
  }
}

expect begins(fives, 0) == "cycle 1, beat 4 + ¼"
expect begins(fives, 13) == "cycle 1, beat 4 + ¼"
expect begins(fives, 14) == "cycle 2, beat 4 + ¼"
expect begins(Closing { ..fives, nadai: 3 }, 0) == "cycle 1, beat 2 + ⅔"
expect begins(fives, 0, tala: Tala { angas: [2] }) == "cycle 1, beat 2 + ¼"

expect begins(Closing { ..fives, target: Place { beat: 2, offset: ticks_per_beat / 2 } }, 0)
  == "cycle 1, beat 5 + ¾"

expect begins(Closing { ..fives, entry: :chosen, chosen_start: Place { beat: 2 } }, 5)
  == "cycle 2, beat 2"

expect straight_after(13) == "lands"
expect straight_after(10) == "short ¾ beat"
expect straight_after(18) == "over 1¼ beats"
expect straight_after(8, closing: Closing { ..fives, nadai: 3 }) == "over ⅓ beat"

test "half a cycle either way counts as a shortfall" {
  expect straight_after(29) == "short 4 beats"
}

test "a tiny closing isn't said to overshoot the beat that it began on" {
  expect straight_after(32, closing: Closing { phrase: "s" }) == "short 7¼ beats"
}

expect ending_after(Closing { gap: "s" }, 0) is none

expect ending_after(Closing { ..fives, target: Place { beat: 9 } }, 0)
  == some(:unplaced([Fault { why: :no_such_beat(9) }]))

test "the phrase is played three times, with the gap between and the finish on the target" {
  var score = music_of(1)
  _ = Closing { phrase: "g r", gap: "p", finish: "s" }.add_to(edit score, usual_nadai, adi)
  heard = score.events.map(it => if it.step.sound is :note(note) { note.swara.name } else { "_" })
  expect heard.join(" ") == "sa _ ga ri pa ga ri pa ga ri sa"
  expect score.events.last()?.start == adi.ticks()
}

test "longer gaps take up a wait of an even number of pulses" {
  expect fives.pulses_to_fill_wait(placed(fives, 7)) == 3
  expect placed(fives.with_longer_gaps(3), 7).start == music_of(7).end
  expect fives.pulses_to_fill_wait(placed(fives, 8)) is none
  expect fives.pulses_to_fill_wait(placed(fives, 13)) is none
}

test "longer gaps aren't offered if the commas would fall at another pace" {
  closing = Closing { ..fives, gap: "nadai 2 s" }
  expect closing.pulses_to_fill_wait(placed(closing, 7)) is none
}

test "a longer gap is the old one, and then its commas" {
  closing = Closing { ..fives, gap: each("", " s , ", "(g r) _", "nadai 3 p'", "r x") }
  (before, after) = (closing.read().gap, closing.with_longer_gaps(2).read().gap)
  expect after[..before.size] == before
  expect after[before.size..].map(it => it.sound) == [:hold, :hold]
}

fn cut_after(pulses: Int, closing: Closing = fives) -> Text? {
  placed(closing, pulses).cut(adi).map(it => length_text(it))
}

test "a cut is offered for a wait of more than half a cycle, and no shorter one" {
  expect [13, 14, 28, 29].map(it => cut_after(it)) == [none, some("¼ beat"), some("3¾ beats"), none]
}

test "a cut may take all of the music, and no more" {
  // These take a whole cycle, and a pulse less.
  (whole, less) =
    (Closing { phrase: "s".repeat(10), gap: "," }, Closing { phrase: "s".repeat(9), gap: ";" })
  expect cut_after(3, closing: whole) == "¾ beat"
  expect cut_after(3, closing: less) == "½ beat"
  expect cut_after(3, closing: Closing { phrase: "s".repeat(11) }) is none
}

test "a closing that misses is offered no cut, however long it waits" {
  chosen = Closing { ..fives, entry: :chosen, chosen_start: Place { beat: 4 } }
  expect cut_after(16, closing: chosen) is none
}
