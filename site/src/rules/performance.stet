// What's heard when a sheet is played, and when.
import ./beats { ticks_per_beat }
import ./pitch { pitch_of }
import ./score { Score }
import ./sheet { Arrangement, Sheet, Tempo }
import ./tala { Gesture }

pub type Voice = melody(pitch: Int, ticks: Int) | hand(Gesture) | drone(pitch: Int)

pub data Cue { time: Int, voice: Voice }

pub data Performance { cues: List<Cue>, end: Int }

// Whether every note of the score is played at its time, for as long as it's held, and no other is.
spec fn plays_the_notes(cues: [Cue], score: Score, sheet: Sheet) -> Bool {
  cues.count(cue => cue.voice is :melody(..))
      == score.events.count(event => event.step.sound is :note(_))
    and every position, event in score.events {
      if event.step.sound is :note(note) {
        pitch = pitch_of(note, sheet.raga, sheet.home)
        cues.has(Cue { time: event.start, voice: :melody(pitch, score.held_ticks(position)) })
      }
    }
}

proof fn order_is_ignored(cues: [Cue], reordered: [Cue], score: Score, sheet: Sheet) {
  require plays_the_notes(cues, score, sheet) and is_permutation(cues, reordered)
  claim plays_the_notes(reordered, score, sheet)
}

pub fn perform(sheet: Sheet, has_hand: Bool = true, has_drone: Bool = true) -> Performance {
  claim every i in 1..result.cues.size { result.cues[i - 1].time <= result.cues[i].time }
  claim plays_the_notes(result.cues, sheet.arrange().score, sheet)
  claim result.end >= sheet.arrange().score.end

  arrangement = sheet.arrange()
  end = playing_time(arrangement)
  var cues = melody(sheet, arrangement)
  if has_hand { cues.append(hand(sheet, end)) }
  if has_drone { cues.append(drone(sheet, end)) }
  prove plays_the_notes(cues, arrangement.score, sheet)
  spec unsorted = cues
  cues.sort_by(cue => cue.time)
  prove every cue in unsorted { cues.has(cue) }
  proof order_is_ignored(unsorted, cues, arrangement.score, sheet)
  Performance { cues, end }
}

// The tala goes on through every landing, so that a closing that falls short can be heard to.
fn playing_time(arrangement: Arrangement) -> Int {
  max(arrangement.score.end, arrangement.last_aim().map(it => it + ticks_per_beat) else 0)
}

fn melody(sheet: Sheet, arrangement: Arrangement) -> List<Cue> {
  claim plays_the_notes(result, arrangement.score, sheet)

  score = arrangement.score
  var cues = List<Cue>()
  for position, event in score.events {
    :note(note) = event.step.sound else continue
    pitch = pitch_of(note, sheet.raga, sheet.home)
    cues.push(Cue { time: event.start, voice: :melody(pitch, score.held_ticks(position)) })
  }

  cues
}

fn hand(sheet: Sheet, end: Int) -> List<Cue> {
  claim every beat, cue in result { cue.voice is :hand(_) and cue.time == beat * ticks_per_beat }

  counts = sheet.tala.counts().flat_map(anga => anga)
  List.filled_by(end.ceil_div(ticks_per_beat), beat => Cue {
    time: beat * ticks_per_beat,
    voice: :hand(counts[beat % counts.size].gesture),
  })
}

// A tambura's four strings are plucked in turn, about one a second. The first is tuned to pa, or to
// sa in a raga that has no pa.
fn drone(sheet: Sheet, end: Int) -> List<Cue> {
  claim every cue in result { cue.voice is :drone(_) }

  strings = [if sheet.raga.has(:pa) { -5 } else { 0 }, 0, 0, -12]
  spacing = max(1, sheet.tempo / 60) * ticks_per_beat
  List.filled_by(end.ceil_div(spacing), turn => Cue {
    time: turn * spacing,
    voice: :drone(sheet.home + strings[turn % strings.size]),
  })
}

pub fn seconds(ticks: Int, tempo: Tempo) -> F64 { 60.0 * F64(ticks) / F64(ticks_per_beat * tempo) }

pub fn ticks_in(time: Duration, tempo: Tempo) -> Int { time.ms() * tempo * ticks_per_beat / 60_000 }
