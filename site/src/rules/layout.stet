// Cuts a score into rows of one cycle each, and each row into its beats.
import ./beats { ticks_per_beat }
import ./score { Score }
import ./tala { Tala }

// The part of an event that falls within one beat. An event that runs over has several.
pub data Piece { event: Size, start: Int, ticks: Int }

pub data Row { start: Int, beats: List<List<Piece>> }

spec fn total(pieces: [Piece]) -> Int { pieces.sum(piece => piece.ticks) }

// How much of the time from `from` to `to` has music in it.
pub spec fn filled(score: Score, from: Int, to: Int) -> Int { max(0, min(to, score.end) - from) }

// Whether these are the events that are played from `from` on, in order and with no gaps.
spec fn follows(pieces: [Piece], score: Score, from: Int) -> Bool {
  every i, piece in pieces {
    piece.ticks > 0
      and piece.start == (if i == 0 { from } else { pieces[i - 1].start + pieces[i - 1].ticks })
      and piece.event == pieces[0].event + i
      and piece.event < score.events.size
      and score.events[piece.event].start <= piece.start
      and piece.start + piece.ticks
        <= score.events[piece.event].start + score.events[piece.event].ticks
  }
}

pub spec fn is_beat(pieces: [Piece], score: Score, from: Int) -> Bool {
  follows(pieces, score, from) and total(pieces) == filled(score, from, from + ticks_per_beat)
}

fn cut_beat(score: Score, from: Int) -> List<Piece> {
  require from >= 0
  claim is_beat(result, score, from)

  var pieces = List<Piece>(), start = from
  var position = score.event_at(from) else return pieces
  to = min(from + ticks_per_beat, score.end)
  while start < to {
    event = score.events[position]
    end = min(event.start + event.ticks, to)
    pieces.push(Piece { event: position, start, ticks: end - start })
    start = end
    position += 1
  }

  pieces
}

pub spec fn is_cycle(row: Row, score: Score, tala: Tala) -> Bool {
  row.beats.size == tala.beats()
    and row.beats.sum(beat => total(beat)) == filled(score, row.start, row.start + tala.ticks())
    and every i, beat in row.beats { is_beat(beat, score, row.start + i * ticks_per_beat) }
}

fn cut_row(score: Score, tala: Tala, start: Int) -> Row {
  require start >= 0
  claim result.start == start and is_cycle(result, score, tala)

  var beats = List<List<Piece>>()
  for done in 0..tala.beats() {
    invariant beats.sum(beat => total(beat)) == filled(score, start, start + done * ticks_per_beat)

    beats.push(cut_beat(score, start + done * ticks_per_beat))
  }

  Row { start, beats }
}

// There are rows for all of the score, and empty ones after it if they're needed to reach `until`.
pub fn lay_out(score: Score, tala: Tala, until: Int = 0) -> List<Row> {
  claim every i, row in result { row.start == i * tala.ticks() and is_cycle(row, score, tala) }

  // Every complete row holds exactly one cycle, and no row holds more.
  claim every row in result {
    held = row.beats.sum(beat => total(beat))
    if row.start + tala.ticks() <= score.end { held == tala.ticks() } else { held < tala.ticks() }
  }

  // None of the music is left off the end, and there's no row to spare.
  claim result.size * tala.ticks() >= max(score.end, until) > (result.size - 1) * tala.ticks()

  var rows = List<Row>(), start = 0
  while start < max(score.end, until) {
    rows.push(cut_row(score, tala, start))
    start += tala.ticks()
  }

  rows
}
