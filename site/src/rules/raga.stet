import json { Json }
import ./swara { Swara }

// One of the 72 parent scales. Its number says which kind of each swara it has.
pub type Melakarta = Int where 1 <= it <= 72

// A scale is a melakarta, less any swaras that it leaves out.
pub data Raga { melakarta: Melakarta = 29, omitted: List<Swara> = [] }
Raga is Json

pub data Janya { key name: Text, raga: Raga }

fn janya(name: Str, melakarta: Melakarta, omitted: [Swara]) -> Janya {
  Janya { name, raga: Raga { melakarta, omitted } }
}

pub const janyas: List<Janya> = [
  janya("Abhogi", 22, [:pa, :ni]),
  janya("Amritavarshini", 66, [:ri, :da]),
  janya("Hamsadhwani", 29, [:ma, :da]),
  janya("Hindolam", 20, [:ri, :pa]),
  janya("Madhyamavati", 22, [:ga, :da]),
  janya("Malahari", 15, [:ni]),
  janya("Mohanam", 28, [:ma, :ni]),
  janya("Revati", 2, [:ga, :da]),
  janya("Sriranjani", 22, [:pa]),
  janya("Suddha Saveri", 29, [:ga, :ni]),
]

// Each line is a chakra, whose six scales share their ri, ga and ma.
const melakarta_names: List<Text> = """
  Kanakangi Ratnangi Ganamurti Vanaspati Manavati Tanarupi
  Senavati Hanumatodi Dhenuka Natakapriya Kokilapriya Rupavati
  Gayakapriya Vakulabharanam Mayamalavagowla Chakravakam Suryakantam Hatakambari
  Jhankaradhwani Natabhairavi Keeravani Kharaharapriya Gourimanohari Varunapriya
  Mararanjani Charukesi Sarasangi Harikambhoji Sankarabharanam Naganandini
  Yagapriya Ragavardhini Gangeyabhushani Vagadheeswari Shulini Chalanata
  Salagam Jalarnavam Jhalavarali Navaneetam Pavani Raghupriya
  Gavambhodi Bhavapriya Shubhapantuvarali Shadvidamargini Suvarnangi Divyamani
  Dhavalambari Namanarayani Kamavardhini Ramapriya Gamanashrama Vishwambari
  Shamalangi Shanmukhapriya Simhendramadhyamam Hemavati Dharmavati Neetimati
  Kantamani Rishabhapriya Latangi Vachaspati Kalyani Chitrambari
  Sucharitra Jyotiswarupini Dhatuvardhani Nasikabhushani Kosalam Rasikapriya
  """.words()
  .list()
  .map(name => "{name}")

// Every raga that has a name here.
pub const named: List<Raga> =
  janyas.map(it => it.raga) + List.filled_by(72, at => Raga { melakarta: at + 1 })

pub fn Raga.name(self) -> Text {
  if janyas.first_where(it => it.raga == self) is some(found) { return found.name }
  parent = melakarta_names[@melakarta - 1]
  if @omitted.is_empty() { return parent }
  "{parent} without {@omitted.map(swara => swara.name).join(", ")}"
}

pub fn Raga.has(self, swara: Swara) -> Bool { not @omitted.has(swara) }

// Sa is never left out, and no swara is left out twice.
pub fn Raga.is_intact(self) -> Bool { @has(:sa) and Set.of(@omitted).size == @omitted.size }

// The omitted swaras are kept in order, so that a raga is known however it was arrived at.
pub fn Raga.set_used(edit self, swara: Swara, is_used: Bool) {
  if swara is :sa { return }
  @omitted = Swara.all.filter(it => if it == swara { not is_used } else { not @has(it) })
}

// Ri and ga pair up in six ways, and da and ni in the same six.
table pairing(index: Int) -> (Int, Int) {
  0    => (1, 1)
  1    => (1, 2)
  2    => (1, 3)
  3    => (2, 2)
  4    => (2, 3)
  else => (3, 3)
}

// Which kind of the swara the raga has, as in the 2 of R2. Sa and pa have only one.
fn Raga.kind(self, swara: Swara) -> Int {
  index = @melakarta - 1
  match swara {
    :sa | :pa => 1
    :ri => pairing(index % 36 / 6).0
    :ga => pairing(index % 36 / 6).1
    :ma => index / 36 + 1
    :da => pairing(index % 6).0
    :ni => pairing(index % 6).1
  }
}

table lowest_semitones(swara: Swara) -> Int {
  :sa => 0
  :ri => 1
  :ga => 2
  :ma => 5
  :pa => 7
  :da => 8
  :ni => 9
}

// How far the swara is above sa.
pub fn Raga.semitones(self, swara: Swara) -> Int {
  claim 0 <= result < 12

  lowest_semitones(swara) + @kind(swara) - 1
}

pub proof fn every_scale_rises(raga: Raga, lower: Swara, higher: Swara) {
  claim if Int(lower) < Int(higher) { raga.semitones(lower) < raga.semitones(higher) }
}

// The short name of the swara's kind, such as "R2".
pub fn Raga.symbol(self, swara: Swara) -> Text {
  if swara is :sa | :pa { swara.letter } else { "{swara.letter}{@kind(swara)}" }
}

table kind_name(swara: Swara, kind: Int) -> Str {
  _          | 1 => "Suddha"
  :ri or :da | 2 => "Chatusruti"
  :ri or :da | _ => "Shatsruti"
  :ga        | 2 => "Sadharana"
  :ga        | _ => "Antara"
  :ni        | 2 => "Kaisiki"
  :ni        | _ => "Kakali"
  _          | _ => "Prati"
}

// The full name of the swara's kind, such as "Chatusruti Rishabham".
pub fn Raga.title(self, swara: Swara) -> Text {
  if swara is :sa | :pa { swara.title } else { "{kind_name(swara, @kind(swara))} {swara.title}" }
}
