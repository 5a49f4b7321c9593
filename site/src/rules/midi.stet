// Writes a sheet's melody as a Standard MIDI File. The file counts in our own ticks, so that it has
// every length exactly.
import ./beats { ticks_per_beat }
import ./performance { perform }
import ./sheet { Sheet }

const note_on: u8 = 0x90
const note_off: u8 = 0x80
const velocity: u8 = 90

pub fn encode(sheet: Sheet) -> List<u8> {
  events = track(sheet)
  var file = List<u8>()
  file.extend("MThd")
  file.put_be32(6)
  file.put_be16(0)  // This format has a single track.
  file.put_be16(1)
  file.put_be16(u16(ticks_per_beat))
  file.extend("MTrk")
  file.put_be32(u32(events.size))
  file.append(events)
  file
}

// Each event begins with the time since the one before it.
fn track(sheet: Sheet) -> List<u8> {
  var events = List<u8>(), time = 0

  // A bar of the file is a cycle, and a quarter note is a beat.
  events.extend([0, 0xff, 0x58, 4, u8(sheet.tala.beats()), 2, 24, 8])
  microseconds = 60_000_000 / sheet.tempo
  events.extend([0, 0xff, 0x51, 3, u8(microseconds >> 16)])
  events.put_be16(u16.wrap(microseconds))

  for cue in perform(sheet, has_hand: false, has_drone: false).cues {
    :melody(pitch, ticks) = cue.voice else continue
    events.append(quantity(cue.time - time) + [note_on, u8(pitch), velocity])
    events.append(quantity(ticks) + [note_off, u8(pitch), 0])
    time = cue.time + ticks
  }

  events.extend([0, 0xff, 0x2f, 0])
  events
}

// A number is written seven bits at a time, with the top bit set on all but the last byte.
fn quantity(number: Int) -> List<u8> {
  var bytes: List<u8> = [u8(number % 128)], rest = number / 128
  while rest > 0 {
    bytes.insert(0, u8(rest % 128 + 128))
    rest /= 128
  }

  bytes
}
