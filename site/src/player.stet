// Which note has been picked, and what's being heard.
import ./library
import ./rules/pitch { frequency, pitch_of }
import ./rules/swara { Note }
import ./speaker { Speaker }

pub data Pick { position: Size, note: Note }

var last_pick: Pick? = none

// An edit that puts something else in a picked note's place leaves nothing picked.
pub live picked = if @last_pick is some(last) and pick_at(last.position) == last {
  last
} else {
  none
}

pub fn pick_at(position: Size) -> Pick? {
  :note(note) = (try library.arrangement.score.events.get(position)).step.sound else return none
  Pick { position, note }
}

pub fn pick(position: Size) {
  found = pick_at(position) else return
  @last_pick = found
  Speaker.reset()
  Speaker.pluck(frequency(pitch_of(found.note, library.sheet.raga, library.sheet.home)), 0.0, 0.9)
}
