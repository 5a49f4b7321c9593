import json { Json }
import ./beats { number_text, ticks_per_beat }

pub const max_angas = 12
pub const max_anga_beats = 16

// An anga is a group of beats that begins with a clap. This is how many beats it has.
pub type Anga = Int where 1 <= it <= max_anga_beats
pub type Angas = List<Anga> where 1 <= it.size <= max_angas

// A chapu tala is kept with claps alone, and has no waves or finger counts.
pub data Tala { angas: Angas, is_chapu: Bool = false }
Tala is Json

pub type Gesture = clap | wave | finger | silent

// One beat of the cycle. The first is number 1.
pub data Count { key number: Int, gesture: Gesture }

// A point in the cycle, which is `offset` ticks after the start of a beat.
pub data Place { beat: BeatNumber = 1, offset: Offset = 0 }
Place is Json

pub type BeatNumber = Int where 1 <= it <= max_angas * max_anga_beats
pub type Offset = Int where 0 <= it < ticks_per_beat

pub data Preset { key name: Text, tala: Tala }

pub const adi = Tala { angas: [4, 2, 2] }

pub const presets: List<Preset> = [
  Preset { name: "Adi", tala: adi },
  Preset { name: "Rupakam", tala: Tala { angas: [2, 4] } },
  Preset { name: "Misra Chapu", tala: Tala { angas: [3, 2, 2], is_chapu: true } },
  Preset { name: "Khanda Chapu", tala: Tala { angas: [2, 1, 2], is_chapu: true } },
  Preset { name: "Tisra Triputa", tala: Tala { angas: [3, 2, 2] } },
  Preset { name: "Misra Jhampa", tala: Tala { angas: [7, 1, 2] } },
  Preset { name: "Chatusra Matya", tala: Tala { angas: [4, 2, 4] } },
  Preset { name: "Chatusra Dhruva", tala: Tala { angas: [4, 2, 4, 4] } },
  Preset { name: "Khanda Ata", tala: Tala { angas: [5, 5, 2, 2] } },
  Preset { name: "Chatusra Eka", tala: Tala { angas: [4] } },
]

pub fn Tala.beats(self) -> Int {
  claim result == @angas.sum() and result >= 1

  @angas.sum()
}

// The length of one cycle.
pub fn Tala.ticks(self) -> Int {
  // The claims about rows and landings all measure by this, so it's tied to the angas here.
  claim result == @angas.sum(anga => anga * ticks_per_beat)

  @beats() * ticks_per_beat
}

// This is none for a tala that isn't one of the presets.
pub fn Tala.name(self) -> Text? { presets.first_where(preset => preset.tala == self)?.name }

// Writes a tala as "Adi (4 + 2 + 2)", or as "9 beats (5 + 4)" if it has no name.
pub fn Tala.text(self) -> Text {
  name = @name() else @beats().with_noun("beat", "beats")
  "{name} ({@angas.map(anga => "{anga}").join(" + ")})"
}

// These three do nothing where they would take the tala past its limits.
pub fn Tala.add_anga(edit self) {
  if @angas.size < max_angas { @angas.push(2) }
}

pub fn Tala.remove_anga(edit self, index: Size) {
  claim if 1 < (old @angas).size and index < (old @angas).size {
    @angas == (old @angas).without(index)
  } else {
    @angas == old @angas
  }

  if @angas.size > 1 and index < @angas.size { _ = @angas.remove(index) }
}

pub fn Tala.resize_anga(edit self, index: Size, change: Int) {
  anga = @angas.get(index) else return
  @angas[index] = Anga.of(anga + change) else return
}

// The beats of each anga, with what the hand does on them.
pub fn Tala.counts(self) -> List<List<Count>> {
  claim result.size == @angas.size
  claim every index, anga in result {
    anga.size == @angas[index]
      and every at, count in anga { count.number == @angas[..index].sum() + at + 1 }
  }

  var counts = List<List<Count>>(), first = 1
  for anga in @angas {
    counts.push(List.filled_by(anga, at => Count {
      number: first + at,
      gesture: @gesture(anga, at),
    }))

    first += anga
  }

  counts
}

fn Tala.gesture(self, anga: Anga, at: Int) -> Gesture {
  if at == 0 { return :clap }
  if @is_chapu { return :silent }
  if anga == 2 { :wave } else { :finger }
}

pub fn Tala.anga_name(self, anga: Anga) -> Str {
  if @is_chapu { return "group" }
  match anga {
    1 => "anudrutam"
    2 => "drutam"
    else => "laghu"
  }
}

// How far this is from the start of its cycle.
pub fn Place.ticks(self) -> Int {
  claim result >= 0 and result / ticks_per_beat + 1 == @beat and result % ticks_per_beat == @offset

  (@beat - 1) * ticks_per_beat + @offset
}

pub fn Place.text(self) -> Text {
  claim result == "beat {@beat}" + (if @offset > 0 { " + {number_text(@offset)}" } else { "" })

  if @offset == 0 { "beat {@beat}" } else { "beat {@beat} + {number_text(@offset)}" }
}

pub fn Tala.place_at(self, time: Int) -> Place {
  require time >= 0
  claim result.ticks() == time % @ticks()

  within = time % @ticks()
  Place { beat: within / ticks_per_beat + 1, offset: within % ticks_per_beat }
}

// Writes a time as "cycle 2, beat 3 + ¼".
pub fn Tala.time_text(self, time: Int) -> Text {
  claim {
    place = @place_at(time)
    any cycle: Int {
      (cycle - 1) * @ticks() + place.ticks() == time and result == "cycle {cycle}, {place.text()}"
    }
  }

  "cycle {time / @ticks() + 1}, {@place_at(time).text()}"
}
