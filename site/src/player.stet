// Which note has been picked, and what's being heard.
import ./library
import ./rules/performance { Cue, perform, seconds, ticks_in }
import ./rules/pitch { frequency, pitch_of }
import ./rules/sheet { Tempo }
import ./rules/swara { Note }
import ./speaker { Speaker }

pub data Pick { position: Size, note: Note }

var last_pick: Pick? = none

// An edit that puts something else in a picked note's place leaves nothing picked.
pub live picked = if @last_pick is some(last) and pick_at(last.position) == last {
  last
} else {
  none
}

pub fn pick_at(position: Size) -> Pick? {
  :note(note) = (try library.arrangement.score.events.get(position)).step.sound else return none
  Pick { position, note }
}

pub fn pick(position: Size) {
  found = pick_at(position) else return
  @last_pick = found
  stop()
  Speaker.pluck(frequency(pitch_of(found.note, library.sheet.raga, library.sheet.home)), 0.0, 0.9)
}

// Sounds are handed to the speaker this far ahead, so that a busy page doesn't disturb the rhythm.
const lookahead = 2s

pub var is_playing = false
var reached = 0
pub var has_hand = true
pub var has_drone = true

// This goes up at each `play_from`, which may come while the sheet is already playing.
var starts = 0

// The time that the music has got to.
pub live playhead: Int? = if @is_playing { @reached } else { none }

pub live sounding = if @playhead is some(time) {
  library.arrangement.score.event_at(time)
} else {
  none
}

pub fn set_hand(is_on: Bool) { @has_hand = is_on }
pub fn set_drone(is_on: Bool) { @has_drone = is_on }

pub fn play_from(time: Int) {
  // Some browsers let sound begin only during the click itself, and not in the task that follows.
  Speaker.reset()
  @reached = time
  @is_playing = true
  @starts += 1
}

pub fn play_from_top_of_cycle(time: Int) { play_from(time - time % library.sheet.tala.ticks()) }

pub fn stop() {
  @is_playing = false
  Speaker.reset()
}

// Leaves the sheet, as before another is opened.
pub fn put_down() {
  @last_pick = none
  if @is_playing { stop() }
}

pub fn toggle() {
  if @is_playing { stop() } else { play_from(0) }
}

task play {
  run while @is_playing
  restart on @starts, library.sheet, @has_hand, @has_drone

  from = @reached
  tempo = library.sheet.tempo
  performance = perform(library.sheet, has_hand: @has_hand, has_drone: @has_drone)
  var next = performance.cues.partition_point(cue => cue.time < from), now = from
  Speaker.reset()
  began = Clock.monotonic()
  while now < performance.end {
    while performance.cues.get(next) is some(cue) and cue.time < now + ticks_in(lookahead, tempo) {
      // A cue that was missed while the device slept is dropped, or they'd all sound at once.
      if cue.time >= now { sound(cue, seconds(cue.time - from, tempo), tempo) }
      next += 1
    }

    @reached = now
    await sleep(30ms)
    now = from + ticks_in(Clock.monotonic() - began, tempo)
  }

  // This doesn't call `stop`, so that the last note can ring on.
  @is_playing = false
}

fn sound(cue: Cue, at: F64, tempo: Tempo) {
  match cue.voice {
    :melody(pitch, ticks) => Speaker.pluck(frequency(pitch), at, seconds(ticks, tempo))
    :hand(gesture) => Speaker.tap(gesture, at)
    :drone(pitch) => Speaker.drone(frequency(pitch), at)
  }
}
