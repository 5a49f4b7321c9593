fn scale(name: Str) -> Text {
  raga = named.first_where(it => it.name() == name) else panic("no such raga")
  Swara.all.filter(swara => raga.has(swara)).map(swara => raga.symbol(swara)).join(" ")
}

expect melakarta_names.size == 72
expect Set.of(named.map(raga => raga.name())).size == named.size

expect named.all(raga => raga.is_intact())

expect scale("Kanakangi") == "S R1 G1 M1 P D1 N1"
expect scale("Hanumatodi") == "S R1 G2 M1 P D1 N2"
expect scale("Mayamalavagowla") == "S R1 G3 M1 P D1 N3"
expect scale("Kharaharapriya") == "S R2 G2 M1 P D2 N2"
expect scale("Chalanata") == "S R3 G3 M1 P D3 N3"
expect scale("Salagam") == "S R1 G1 M2 P D1 N1"
expect scale("Kalyani") == "S R2 G3 M2 P D2 N3"
expect scale("Hindolam") == "S G2 M1 D1 N2"
expect scale("Amritavarshini") == "S G3 M2 P N3"

expect Swara.all.map(swara => Raga { melakarta: 29 }.semitones(swara)) == [0, 2, 4, 5, 7, 9, 11]
expect Raga { melakarta: 22 }.title(:ga) == "Sadharana Gandharam"
expect Raga { melakarta: 65 }.title(:ma) == "Prati Madhyamam"
expect Raga { melakarta: 65, omitted: [:pa] }.name() == "Kalyani without pa"
expect Raga { melakarta: 72 }.title(:da) == "Shatsruti Dhaivatam"

expect janyas.map(it => "{it.name}: {scale(it.name)}") == [
  "Abhogi: S R2 G2 M1 D2",
  "Amritavarshini: S G3 M2 P N3",
  "Hamsadhwani: S R2 G3 P N3",
  "Hindolam: S G2 M1 D1 N2",
  "Madhyamavati: S R2 M1 P N2",
  "Malahari: S R1 G3 M1 P D1",
  "Mohanam: S R2 G3 P D2",
  "Revati: S R1 M1 P N2",
  "Sriranjani: S R2 G2 M1 D2 N2",
  "Suddha Saveri: S R2 M1 P D2",
]

test "the melakartas are every rising scale, in the traditional order" {
  var scales = List<List<Int>>()
  for ma in [5, 6] {
    for ri in 1..=3 {
      for ga in ri + 1..=4 {
        for da in 8..=10 {
          for ni in da + 1..=11 { scales.push([0, ri, ga, ma, 7, da, ni]) }
        }
      }
    }
  }

  expect scales
    == List.filled_by(72, at => Swara.all.map(swara => Raga { melakarta: at + 1 }.semitones(swara)))
}
