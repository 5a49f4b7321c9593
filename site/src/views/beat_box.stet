// One beat of the sheet, with its notes.
import widgets/list_keys
import ../library
import ../player
import ../rules/beats { ticks_per_beat }
import ../rules/engraving { Beat, Cell, ems }

// The time that a closing is aimed at.
data Aim { time: Int, is_missed: Bool }

live aims = library.arrangement.placements()
  .map(it => Aim { time: it.intended, is_missed: it.outcome is not :lands })
  .sorted_by(it => it.time)

live note_positions = library.arrangement.score.note_positions()

// Only one note is in the Tab order. The arrow keys reach the rest.
live tab_stop = player.picked?.position else (@note_positions.first() else 0)

fn move_among_notes(event: KeyEvent, from: Size) {
  move = list_keys.move_for(event.key, :row) else return
  event.prevent_default()
  next = list_keys.item_after(
    move,
    @note_positions.find(from),
    @note_positions.size,
    :stop,
    _ => true,
  ) else return
  player.pick(@note_positions[next])
  Window.focus("note-{@note_positions[next]}")
}

pub view BeatBox(beat: Beat, width: Int) {
  <div class="beat" style.--width={ems(width)}>
    // Cells are keyed by place, so that typing early in a long sheet needn't rebuild every one.
    for index, cell in beat.cells key index { <CellBox cell={cell}/> }
    if beat.spare > 0 {
      <span class="spare" style.flex-grow={beat.spare}>
        <Flags start={beat.start + ticks_per_beat - beat.spare} ticks={beat.spare}/>
      </span>
    }
  </div>
}

fn part_class(cell: Cell) -> Literal {
  match cell.part {
    :music => "music"
    :wait => "wait"
    :phrase(1) => "round-1"
    :phrase(2) => "round-2"
    :phrase(_) => "round-3"
    :gap => "gap"
    :finish => "finish"
  }
}

view CellBox(cell: Cell) {
  octave = cell.note?.octave else 0

  <div
    class="cell {part_class(cell)}"
    class.picked={cell.note is not none and player.picked?.position == cell.event}
    class.sounding={player.sounding == cell.event}
    class.outside={cell.is_outside_raga}
    style.flex-grow={cell.ticks}
    style.--width={ems(cell.width)}
  >
    if cell.label != "" { <span class="label">{cell.label}</span> }
    <span class="lines">
      for _ in 0..cell.speed { <i></i> }
    </span>
    <span class="swara">
      <span class="dots above">
        for _ in 0..octave { <i></i> }
      </span>
      <span class="sign">{cell.sign}</span>
      <span class="dots below">
        for _ in 0..-octave { <i></i> }
      </span>
    </span>
    <span class="lyric">{cell.lyric}</span>
    <Flags start={cell.start} ticks={cell.ticks}/>
    if cell.note is some(note) {
      <button
        id="note-{cell.event}"
        class="plain"
        aria-label="{note.text()} at {library.sheet.tala.time_text(cell.start)}"
        tabindex={if cell.event == @tab_stop { 0 } else { -1 }}
        on.click={player.pick(cell.event)}
        on.keydown={move_among_notes(event, cell.event)}
      ></button>
    }
  </div>
}

// Marks each landing that falls in this stretch of time.
view Flags(start: Int, ticks: Int) {
  from = @aims.partition_point(it => it.time < start)
  to = @aims.partition_point(it => it.time < start + ticks)

  for index, aim in @aims[from..to] key index {
    percent = 100.0 * F64(aim.time - start) / F64(ticks)
    <span
      class="flag"
      class.missed={aim.is_missed}
      style.left="{percent}%"
      role="img"
      aria-label="Landing"
    ></span>
  }
}
