import ./beats { number_text }
import ./closing { Closing }
import ./raga { Raga }
import ./tala { Tala }

fn cue_text(cue: Cue) -> Text {
  voice = match cue.voice {
    :melody(pitch, ticks) => "{pitch} for {number_text(ticks)}"
    :hand(gesture) => "{gesture.name}"
    :drone(pitch) => "drone {pitch}"
  }

  "{number_text(cue.time)}: {voice}"
}

test "notes ring through their commas, beside the hand" {
  sheet = Sheet { notation: ", s ; _ (g' ,) nadai 1 p.", tala: Tala { angas: [2] }, home: 62 }
  expect perform(sheet, has_drone: false).cues.map(cue => cue_text(cue))
    == ["0: clap", "¼: 62 for ¾", "1: wave", "1¼: 78 for ¼", "1½: 57 for 1", "2: clap"]
}

test "the drone has no pa if the raga hasn't" {
  sheet = Sheet { notation: "nadai 1 _ _ _ _" }
  expect perform(sheet, has_hand: false).cues.map(cue => cue_text(cue))
    == ["0: drone 55", "1: drone 60", "2: drone 60", "3: drone 48"]
  expect perform(Sheet { ..sheet, raga: Raga { omitted: [:pa] } }).cues
    .all(it => it.voice != :drone(55))
}

test "the hand goes on to the beat that a closing didn't reach" {
  sheet = Sheet { closing: Closing { phrase: "s", entry: :after_music } }
  expect perform(sheet, has_drone: false).cues.last().map(cue => cue_text(cue)) == "8: clap"
}

test "the hand goes on to the beat that a closing line didn't reach" {
  sheet = Sheet { notation: "closing: s begin: now\nclosing: r land: 3" }
  expect perform(sheet, has_drone: false).cues.last().map(cue => cue_text(cue)) == "8: clap"
}

expect seconds(3 * ticks_per_beat, 90) == 2.0 and ticks_in(2s, 90) == 3 * ticks_per_beat

test "the hand claps at the start of every anga, and nowhere else" (tala: Tala) {
  twice = tala.angas.map(anga => Int(anga)) + tala.angas.map(anga => Int(anga))
  cues = perform(Sheet { tala, notation: "nadai 1 {"_".repeat(twice.sum())}" }).cues
  expect cues.filter(cue => cue.voice == :hand(:clap)).map(cue => cue.time)
    == List.filled_by(twice.size, at => twice[..at].sum() * ticks_per_beat)
}
