import ./beats { number_text }
import ./notation { read_music }
import ./step { Step }

fn score_of(steps: [Step]) -> Score {
  var score = Score()
  score.add(steps, :music)
  score
}

fn beat_text(beat: [Piece]) -> Text {
  beat.map(piece => "{piece.event}:{number_text(piece.ticks)}").join(" ")
}

fn rows(text: Str, until: Int = 0) -> List<Text> {
  lay_out(score_of(read_music(text).steps), Tala { angas: [1, 1] }, until: until)
    .map(row => row.beats.map(beat => beat_text(beat)).join("|"))
}

expect rows("").is_empty()
expect rows("nadai 1 s r") == ["0:1|1:1"]
expect rows("nadai 1 s r (g)") == ["0:1|1:1", "2:½|"]
expect rows("nadai 1 s", until: 2 * ticks_per_beat + 1) == ["0:1|", "|"]

test "a note that runs over a beat or a cycle is cut there" {
  expect rows("nadai 3 s nadai 1 r g") == ["0:⅓ 1:⅔|1:⅓ 2:⅔", "2:⅓|"]
}

test "the pieces of each event add up to it" (steps: List<Step>, tala: Tala) {
  var lengths = List.filled(steps.size, 0)
  for row in lay_out(score_of(steps), tala) {
    for beat in row.beats {
      for piece in beat { lengths[piece.event] += piece.ticks }
    }
  }

  expect lengths == steps.map(step => step.pace.ticks())
}

test "a note is held through its commas, and no further" {
  score = score_of(read_music("s , (,) _ , r ;").steps)
  expect number_text(score.held_ticks(0)) == "5/8"
  expect number_text(score.held_ticks(5)) == "¾"
}
