// What it means for an engraving to show a score. None of this is built. `engrave` is proved to
// meet it.
import ./beats { ticks_per_beat }
import ./engraving { Beat, Cell }
import ./layout { Piece, filled, is_beat }
import ./numerals { reads_as_pulses }
import ./score { Event, Score }
import ./swara { Script }
import ./tala { Tala }

// Whether a cell has what was typed for its event. That's written once, where the event begins.
pub spec fn depicts(cell: Cell, event: Event, script: Script) -> Bool {
  step = event.step
  is_written = cell.start == event.start and event.part is not :wait
  cell.part == event.part
    and cell.speed == step.pace.speed
    and (event.part is not :wait or labels_wait(cell, event))
    and if is_written {
      cell.lyric == step.lyric and match step.sound {
        :note(note) => cell.note == some(note) and cell.sign == note.swara.written(script)
        :hold => cell.note is none and cell.sign == ","
        :rest => cell.note is none and cell.sign == "–"
      }
    } else {
      cell.note is none
        and cell.lyric == ""
        and cell.sign == (if event.part is :wait { "" } else { "‿" })
    }
}

// A wait's first cell gives its whole length, in pulses of its own nadai.
spec fn labels_wait(cell: Cell, wait: Event) -> Bool {
  if cell.start != wait.start { return cell.label == "" }
  cell.label.bytes.strip_prefix("wait ") is some(count)
    and reads_as_pulses(count, wait.ticks, wait.step.pace.nadai)
}

pub spec fn drawn_time(beat: Beat) -> Int { beat.cells.sum(cell => cell.ticks) }

// Whether a beat shows just what's played in the beat from `start`, in order.
pub spec fn shows_beat(beat: Beat, start: Int, score: Score, script: Script) -> Bool {
  pieces = beat.cells.map(cell => Piece { event: cell.event, start: cell.start, ticks: cell.ticks })
  beat.start == start
    and is_beat(pieces, score, start)
    and drawn_time(beat) == filled(score, start, start + ticks_per_beat)
    and drawn_time(beat) + beat.spare == ticks_per_beat
    and every cell in beat.cells { depicts(cell, score.events[cell.event], script) }
}

// Whether these are the tala's angas, with the beats of the cycle from `start`.
pub spec fn shows_cycle(
  angas: [List<Beat>],
  start: Int,
  score: Score,
  tala: Tala,
  script: Script,
) -> Bool {
  angas.size == tala.angas.size and every index, anga in angas {
    anga.size == tala.angas[index] and every at, beat in anga {
      beat.number == tala.angas[..index].sum() + at + 1
        and shows_beat(beat, start + (beat.number - 1) * ticks_per_beat, score, script)
    }
  }
}

// The first `count` angas of a cycle hold all that's played during them.
pub proof fn angas_add_up(
  angas: [List<Beat>],
  start: Int,
  score: Score,
  tala: Tala,
  script: Script,
  count: Int,
) {
  require shows_cycle(angas, start, score, tala, script) and 0 <= count <= angas.size
  claim angas[..count].sum(anga => anga.sum(drawn_time))
    == filled(score, start, start + tala.angas[..count].sum() * ticks_per_beat)

  if count > 0 {
    angas_add_up(angas, start, score, tala, script, count - 1)
    beats_add_up(angas[count - 1], start + tala.angas[..count - 1].sum() * ticks_per_beat, score)
  }
}

proof fn beats_add_up(anga: [Beat], start: Int, score: Score) {
  require every at, beat in anga {
    drawn_time(beat)
      == filled(score, start + at * ticks_per_beat, start + (at + 1) * ticks_per_beat)
  }

  claim anga.sum(drawn_time) == filled(score, start, start + anga.size * ticks_per_beat)

  if anga.size > 0 { beats_add_up(anga[..anga.size - 1], start, score) }
}
