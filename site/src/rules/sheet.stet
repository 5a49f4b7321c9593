import json { Json }
import ./bars
import ./closing { Closing, Placement, Unplaced, is_truthful }
import ./notation { Heading, Problem, read_music }
import ./pitch { Home }
import ./raga { Raga }
import ./score { Score }
import ./swara { Script }
import ./tala { Tala, adi }

pub const slowest_tempo = 30
pub const fastest_tempo = 200

// Beats in a minute.
pub type Tempo = Int where slowest_tempo <= it <= fastest_tempo

// All that the arranger has written and chosen for one piece.
pub data Sheet {
  title: Text = "",
  notation: Text = "",
  tala: Tala = adi,
  closing: Closing = Closing {},
  script: Script = :syllables,
  raga: Raga = Raga {},
  home: Home = 60,
  tempo: Tempo = 72,
}

Sheet is Json

pub type Ending = placed(Placement) | unplaced(Unplaced)

// A sheet's music and its closing, set in time.
pub data Arrangement {
  score: Score,
  headings: List<Heading>,
  problems: List<Problem>,
  ending: Ending,
}

pub fn Sheet.name(self) -> Text {
  if @title.is_blank() { "Untitled" } else { @title.trim() }
}

pub fn Sheet.set_home(edit self, home: Home) {
  claim identical(self, Sheet { ..old self, home })

  @home = home
}

pub fn Sheet.arrange(self) -> Arrangement {
  claim if result.ending is :placed(placement) {
    is_truthful(placement, @closing.target, @tala)
      and (@closing.entry is not :calculated or placement.outcome is :lands)
  }

  arrange(@notation, @closing, @tala)
}

fn arrange(notation: Str, closing: Closing, tala: Tala) -> Arrangement {
  music = read_music(notation)
  var score = Score()
  score.add(music.steps, :music)
  ending = Ending.placed(closing.add_to(edit score, tala)) catch why { Ending.unplaced(why) }
  problems = (music.problems + bars.check(music.bars, tala)).sorted_by(it => it.span.line)
  Arrangement { score, headings: music.headings, problems, ending }
}

pub fn Arrangement.placement(self) -> Placement? {
  if @ending is :placed(placement) { placement } else { none }
}
