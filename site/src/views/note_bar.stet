// Names the picked note, and shows it on a piano.
import icons { Icon }
import ../library
import ../player { Pick }
import ../rules/beats { length_text }
import ../rules/pitch { frequency, key_name, pitch_of, spell }
import ../rules/sheet { Sheet }
import ../rules/swara { Swara }

pub view NoteBar() {
  live sheet = library.sheet
  live shown = if player.sounding is some(position) {
    player.pick_at(position)
  } else {
    player.picked
  }

  live pitch = @shown.map(it => pitch_of(it.note, @sheet.raga, @sheet.home))

  <section class="note-bar" aria-label="Picked note">
    <div class="names" role="status">
      if player.picked is some(picked) {
        <Names picked={picked} sheet={@sheet}/>
      } else {
        <p class="muted">"Click any swara on the sheet to hear it and see its Western name."</p>
      }
    </div>
    if player.picked is some(picked) {
      <button
        class="icon"
        aria-label="Play from here"
        data-tip="Play from here"
        on.click={player.play_from(library.arrangement.score.events[picked.position].start)}
      >
        <Icon name={icons.step_forward}/>
      </button>
    }
    <Piano sheet={@sheet} pressed={@pitch}/>
  </section>
}

view Names(picked: Pick, sheet: Sheet) {
  (note, score) = (picked.note, library.arrangement.score)
  event = score.events.get(picked.position) else return
  pitch = pitch_of(note, sheet.raga, sheet.home)
  spelling = spell(note, sheet.raga, sheet.home)

  <b class="western">{spelling.text()}</b>
  <div>
    <p>
      <b>{note.text()}</b>
      ", {sheet.raga.title(note.swara)}"
      if spelling.is_unusual() { ", played as {key_name(pitch).text()}" }
      if not sheet.raga.has(note.swara) { <span class="danger">", not in this raga"</span> }
    </p>
    <p class="muted">
      "{length_text(score.held_ticks(picked.position))} from {sheet.tala.time_text(event.start)}"
      " · {frequency(pitch).to_fixed(1)} Hz"
    </p>
  </div>
}

const octaves = 3
const key_width = 14

// The piano begins at the C an octave below home, unless it has to move to show the pressed key.
fn lowest_key(home: Int, pressed: Int) -> Int {
  octave = (home / 12 - 1).clamp(pressed / 12 - (octaves - 1), pressed / 12)
  12 * octave
}

view Piano(sheet: Sheet, pressed: Int?) {
  lowest = lowest_key(sheet.home, pressed else sheet.home)
  pitches = List.filled_by(12 * octaves, at => lowest + at)

  <svg class="piano" viewBox="0 0 {7 * octaves * key_width} 52" aria-hidden="true">
    // The black keys come last, so that they're drawn over the white ones.
    for pitch in pitches.sorted_by(it => key_name(it).sharps != 0) {
      <Key pitch={pitch} lowest={lowest} sheet={sheet} is_pressed={pitch == pressed}/>
    }
  </svg>
}

view Key(pitch: Int, lowest: Int, sheet: Sheet, is_pressed: Bool) {
  name = key_name(pitch)
  is_black = name.sharps != 0
  center = (name.line - key_name(lowest).line) * key_width + (1 + name.sharps) * key_width / 2
  (width, height) = if is_black { (10, 32) } else { (key_width, 52) }
  above_sa = (pitch - sheet.home).floor_mod(12)
  swara = Swara.all.first_where(it => sheet.raga.has(it) and sheet.raga.semitones(it) == above_sa)

  <g class.black={is_black} class.pressed={is_pressed}>
    <rect x={center - width / 2} width={width} height={height} rx="1.5"/>
    if swara is some(used) { <text x={center} y={height - 4}>{used.letter}</text> }
  </g>
}
