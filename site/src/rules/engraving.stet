// Turns the rows into what's drawn: signs, dots, lines, lyrics and labels, and the room they need.
import unicode
import ./beats { Speed, nadai_name, pulses_text, ticks_per_beat, usual_nadai }
import ./depiction { angas_add_up, depicts, drawn_time, shows_beat, shows_cycle }
import ./layout { Piece, Row, filled, is_cycle }
import ./notation { Heading }
import ./pitch { Home }
import ./raga { Raga }
import ./score { Part, Score }
import ./sheet { Arrangement, Sheet }
import ./swara { Note, Script }
import ./tala { Tala }

// A cell has a note only where that note begins. `width` is the least that its sign needs, in
// hundredths of an em.
pub data Cell {
  event: Size,
  start: Int,
  ticks: Int,
  part: Part,
  sign: Text,
  speed: Speed,
  note: Note? = none,
  is_outside_raga: Bool = false,
  lyric: Text = "",
  label: Text = "",
  width: Int = 0,
}

// `spare` is the time that's left in the beat where the music ends.
pub data Beat { key number: Int, start: Int, cells: List<Cell>, spare: Int }

pub data Cycle { key number: Int, heading: Text, angas: List<List<Beat>> }

// Every cycle gives its nth beat the nth of `beat_widths`, which is what lines them up.
// `last_heading` has the headings that have no row left to stand over.
pub data Engraving { cycles: List<Cycle>, beat_widths: List<Int>, last_heading: Text }

// This stands for the rest of a sign that was written in an earlier beat.
const tie = "‿"

// This is all of a sheet that the drawing may depend on.
type Engraver { tala: Tala, raga: Raga, script: Script }

pub fn engrave(sheet: Sheet) -> Engraving {
  spec arrangement = sheet.arrange()
  spec cycle_ticks = sheet.tala.ticks()

  // The nth row that's drawn is the nth cycle.
  claim every i, cycle in result.cycles {
    cycle.number == i + 1
      and shows_cycle(cycle.angas, i * cycle_ticks, arrangement.score, sheet.tala, sheet.script)
  }

  // Every complete row holds exactly one cycle, and no row holds more.
  claim every cycle in result.cycles {
    held = cycle.angas.sum(anga => anga.sum(drawn_time))
    if cycle.number * cycle_ticks <= arrangement.score.end {
      held == cycle_ticks
    } else {
      held < cycle_ticks
    }
  }

  // The rows take in all of the music and every landing, and go no further.
  claim arrangement.score.end <= result.cycles.size * cycle_ticks
  claim every it in arrangement.placements() { it.intended < result.cycles.size * cycle_ticks }
  claim {
    last_row = (result.cycles.size - 1) * cycle_ticks
    last_row < arrangement.score.end
      or any it in arrangement.placements() { last_row <= it.intended }
  }

  Engraver { tala: sheet.tala, raga: sheet.raga, script: sheet.script }.engrave(sheet.arrange())
}

pub proof fn home_pitch_changes_nothing_written(sheet: Sheet, home: Home) {
  claim engrave(Sheet { ..sheet, home }) == engrave(sheet)
}

fn Engraver.engrave(self, arrangement: Arrangement) -> Engraving {
  // A closing that falls short needs a row to show the beat that it didn't reach.
  until = arrangement.last_aim().map(it => it + 1) else 0
  var cycles = List<Cycle>(), beat_widths = List.filled(@tala.beats(), least_beat_width)
  for index, row in layout.lay_out(arrangement.score, @tala, until: until) {
    angas = @angas(row, arrangement.score)
    for beat in angas.flat_map(anga => anga) {
      edit width = beat_widths[beat.number - 1]
      width = max(width, beat.cells.sum(room_for))
    }

    cycles.push(Cycle {
      number: index + 1,
      heading: @heading(row.start, arrangement.headings),
      angas,
    })
  }

  last_heading = @heading(cycles.size * @tala.ticks(), arrangement.headings)
  Engraving { cycles, beat_widths, last_heading }
}

// The headings in the cycle that begins at `start`.
fn Engraver.heading(self, start: Int, headings: [Heading]) -> Text {
  headings
    .filter(it => start <= it.time < start + @tala.ticks())
    .map(it => {
      if it.time == start { it.text } else { "{it.text} (from {@tala.place_at(it.time).text()})" }
    })
    .join(" · ")
}

fn Engraver.angas(self, row: Row, score: Score) -> List<List<Beat>> {
  proved require is_cycle(row, score, @tala)
  claim shows_cycle(result, row.start, score, @tala, @script)
  claim result.sum(anga => anga.sum(drawn_time))
      == filled(score, row.start, row.start + @tala.ticks()) by {
    angas_add_up(result, row.start, score, @tala, @script, result.size)
  }

  @tala.counts().map(anga => anga.map(count => @beat(row, count.number, score)))
}

fn Engraver.beat(self, row: Row, number: Int, score: Score) -> Beat {
  proved require is_cycle(row, score, @tala)
  claim result.number == number
  claim shows_beat(result, row.start + (number - 1) * ticks_per_beat, score, @script)

  cells = row.beats[number - 1].map(piece => @cell(piece, score))
  spare = ticks_per_beat - cells.sum(cell => cell.ticks)
  Beat { number, start: row.start + (number - 1) * ticks_per_beat, cells, spare }
}

fn Engraver.cell(self, piece: Piece, score: Score) -> Cell {
  claim result.event == piece.event and result.start == piece.start and result.ticks == piece.ticks
  claim if piece.start >= score.events[piece.event].start {
    depicts(result, score.events[piece.event], @script)
  }

  Piece { event: position, start, ticks } = piece
  event = score.events[position]
  var cell = Cell {
    event: position,
    start,
    ticks,
    part: event.part,
    sign: "",
    speed: event.step.pace.speed,
  }

  if event.part is :wait {
    if start == event.start {
      cell.label = "wait {pulses_text(event.ticks, event.step.pace.nadai)}"
    }
  } else if start > event.start {
    cell.sign = tie
  } else {
    @fill_in(edit cell, score)
  }

  cell.width = sign_width(cell, @script)
  cell
}

fn Engraver.fill_in(self, edit cell: Cell, score: Score) {
  step = score.events[cell.event].step
  cell.lyric = step.lyric
  cell.label = label_at(cell.event, score)
  match step.sound {
    :hold => cell.sign = ","
    :rest => cell.sign = "–"
    :note(note) => {
      cell.sign = note.swara.written(@script)
      cell.note = note
      cell.is_outside_raga = not @raga.has(note.swara)
    }
  }
}

// A label numbers each of the closing's phrases, and names each change of nadai.
fn label_at(position: Size, score: Score) -> Text {
  event = score.events[position]
  before = score.events[..position].last_where(it => it.part is not :wait)
  var words = List<Text>()
  if event.part is :phrase(round) and before?.part != event.part { words.push("{round}") }
  nadai = event.step.pace.nadai
  if nadai != (before?.step.pace.nadai else usual_nadai) { words.push(nadai_name(nadai)) }
  words.join(" · ")
}

const least_beat_width = 260

pub fn ems(width: Int) -> F64 { F64(width) / 100.0 }

// These are estimates, so that the sheet needn't be measured before it can be lined up.
fn sign_width(cell: Cell, script: Script) -> Int {
  match cell.note {
    none if cell.sign == tie => 120
    none => 70
    some(_) if script is :letters => 110
    some(note) if note.swara is :ma or script is :tamil => 185
    some(note) if note.swara is :ri | :ni => 130
    some(_) => 150
  }
}

fn room_for(cell: Cell) -> Int {
  max(cell.width, max(words_width(cell.lyric), words_width(cell.label)))
}

const word_margins = 45

// The browser gives words their true width, and folds a beat in which they don't fit. These widths
// err on the wide side, so that it seldom has to.
fn words_width(words: Str) -> Int { words.chars.list().sum(char_width) + word_margins }

fn char_width(char: Char) -> Int {
  match char {
    'i' | 'ī' | 'j' | 'l' | 'ḷ' | 'r' | 'ṛ' | 't' | 'ṭ' | '-' | ' ' => 32
    'm' | 'ṁ' | 'ṃ' | 'w' => 78
    'M' | 'Ṁ' | 'Ṃ' | 'W' => 90
    '\u{900}'..='\u{dff}' => 90  // The Indian scripts.
    _ if unicode.is_upper(char) => 70
    else => 50 * unicode.char_width(char)
  }
}
