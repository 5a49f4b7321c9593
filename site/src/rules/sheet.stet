import json { Json }
import ./bars
import ./closing { Closing }
import ./ending { Ending }
import ./meaning { nadai_below }
import ./notation { Bar, Heading, read_music }
import ./pitch { Home }
import ./placement { Placement, is_on_time, is_played_in }
import ./problem { Problem }
import ./raga { Raga }
import ./score { Score, played_as }
import ./sections { Closed, are_played_in, are_true, delay_at, end_of_music, set_in_time, woven }
import ./swara { Script }
import ./tala { Tala, adi }

pub const slowest_tempo = 30
pub const fastest_tempo = 200

// Beats in a minute.
pub type Tempo = Int where slowest_tempo <= it <= fastest_tempo

// All that the arranger has written and chosen for one piece.
pub data Sheet {
  title: Text = "",
  notation: Text = "",
  tala: Tala = adi,
  closing: Closing = Closing {},
  script: Script = :syllables,
  raga: Raga = Raga {},
  home: Home = 60,
  tempo: Tempo = 72,
}

Sheet is Json

// A sheet's music and its closings, set in time. `ending` is the Closing tab's, if it has one.
pub data Arrangement {
  score: Score,
  headings: List<Heading>,
  problems: List<Problem>,
  closings: List<Closed>,
  ending: Ending?,
}

// The types of its fields see to the rest.
pub fn Sheet.is_intact(self) -> Bool { @raga.is_intact() }

pub fn Sheet.name(self) -> Text {
  if @title.is_blank() { "Untitled" } else { @title.trim() }
}

pub fn Sheet.set_home(edit self, home: Home) {
  claim identical(self, Sheet { ..old self, home })

  @home = home
}

pub fn Sheet.arrange(self) -> Arrangement {
  spec passage = read_music(@notation)
  spec music = passage.steps

  // The score is the typed music, with each closing line in its place, and then the tab's closing.
  claim result.closings.map(it => it.line) == passage.closings
  claim result.score.played()
    == woven(music, result.closings, music.size) + @closing.played(result.ending)

  // Whatever the closings are, none of the music is dropped, repeated or moved past the rest.
  claim result.score.music() == played_as(:music, music)

  // Every placement is worked out from what was typed, and describes this very score.
  claim are_true(result.closings, music, @tala) and are_played_in(result.closings, result.score)
  claim (result.ending is none) == @closing.read().phrase.is_empty()
  claim if result.ending is some(ending) {
    ending.is_true(
      @closing.read(),
      [],
      end_of_music(music, result.closings, music.size),
      passage.nadai,
      @tala,
    )
  }

  claim if result.ending is some(:placed(placement)) {
    is_played_in(placement, result.score) and every i, event in result.score.events {
      if i < woven(music, result.closings, music.size).size {
        event.start + event.ticks <= placement.music_end
      } else {
        is_on_time(event, placement)
      }
    }
  }

  // Each closing is counted in the nadai that a comma would have, just after the music above it.
  claim every it in result.closings {
    if it.ending is :placed(placement) {
      placement.music_nadai == nadai_below(@notation.lines()[..it.line.span.line - 1])
    }
  }

  claim if result.ending is some(:placed(placement)) {
    placement.music_nadai == nadai_below(@notation.lines())
  }

  // A line that leaves its start to the page lands on its target, whatever comes before it.
  claim every it in result.closings {
    if it.ending is :placed(placement) and it.line.begin is :calculated {
      placement.outcome is :lands and it.end % @tala.ticks() == it.line.target.ticks()
    }
  }

  // Nobody is told that a closing lands unless its third phrase's last pulse ends on the target.
  claim if result.ending is some(:placed(placement)) {
    result.score.stops_at(:phrase(3), placement.end)
      and (placement.outcome is :lands) == (@tala.place_at(placement.end) == @closing.target)
  }

  arrange(@notation, @closing, @tala)
}

// The page's offer to lengthen the gaps "with no wait" is kept.
pub proof fn longer_gaps_leave_no_wait(
  sheet: Sheet,
  before: Placement,
  pulses: Int,
  longer: Sheet,
) {
  require sheet.arrange() returns _ and sheet.arrange().ending == some(:placed(before))
  require sheet.closing.pulses_to_fill_wait(before) returns _
    and sheet.closing.pulses_to_fill_wait(before) == some(pulses)
  require longer == Sheet { ..sheet, closing: sheet.closing.with_longer_gaps(pulses) }
  claim if longer.arrange() returns mended {
    mended.ending is some(:placed(after))
      and after.outcome is :lands
      and after.start == before.music_end
  }

  if longer.arrange() returns mended {
    if mended.ending is some(:placed(after)) {
      prove after.music_end == before.music_end and after.phrase == before.phrase
      prove 2 * (after.gap - before.gap) == before.right_start - before.music_end
      prove (after.music_end + 3 * after.phrase + 2 * after.gap) % sheet.tala.ticks()
        == sheet.closing.target.ticks()
      prove after.end % sheet.tala.ticks() == sheet.closing.target.ticks()
    }
  }
}

fn arrange(notation: Str, closing: Closing, tala: Tala) -> Arrangement {
  music = read_music(notation)
  var (score, closings) = set_in_time(music, tala)
  ending = closing.add_to(edit score, music.nadai, tala)
  headings = music.headings.map(it => Heading { ..it, time: it.time + delay_at(it.line, closings) })
  problems = music.problems
    + closings.flat_map(it => it.mistakes.all() + it.problems(tala))
    + check_bars(music.bars, closings, tala)
  Arrangement {
    score,
    headings,
    problems: problems.sorted_by(it => it.span.line),
    closings,
    ending,
  }
}

fn check_bars(typed: [Bar], closings: [Closed], tala: Tala) -> List<Problem> {
  timed = typed.map(it => Bar { ..it, time: it.time + delay_at(it.span.line, closings) })
  ends = closings.filter(it => it.ending is :placed(_)).map(it => it.end)
  bars.check(timed, tala, closing_ends: ends)
}

// Every closing that's on the sheet, in order.
pub fn Arrangement.placements(self) -> List<Placement> {
  claim every it in @closings {
    if it.ending is :placed(placement) { result.has(placement) }
  }

  claim if @ending is some(:placed(placement)) { result.has(placement) }
  claim every placement in result {
    @ending == some(:placed(placement)) or any it in @closings { it.ending == :placed(placement) }
  }

  (@closings.map(it => it.ending.placement()) + [@placement()]).filter_map(it => it)
}

// The latest time that any closing is aimed at.
pub fn Arrangement.last_aim(self) -> Int? { @placements().map(it => it.intended).max() }

// The Closing tab's placement.
pub fn Arrangement.placement(self) -> Placement? {
  claim match result {
    some(placement) => @ending == some(:placed(placement))
    none => @ending is not some(:placed(_))
  }

  (try @ending).placement()
}
