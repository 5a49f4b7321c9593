fn scale(name: Str) -> Text {
  raga = named.first_where(it => it.name() == name) else panic("no such raga")
  Swara.all.filter(swara => raga.has(swara)).map(swara => raga.symbol(swara)).join(" ")
}

expect melakarta_names.size == 72
expect Set.of(named.map(raga => raga.name())).size == named.size

expect scale("Kanakangi") == "S R1 G1 M1 P D1 N1"
expect scale("Hanumatodi") == "S R1 G2 M1 P D1 N2"
expect scale("Mayamalavagowla") == "S R1 G3 M1 P D1 N3"
expect scale("Kharaharapriya") == "S R2 G2 M1 P D2 N2"
expect scale("Chalanata") == "S R3 G3 M1 P D3 N3"
expect scale("Salagam") == "S R1 G1 M2 P D1 N1"
expect scale("Kalyani") == "S R2 G3 M2 P D2 N3"
expect scale("Hindolam") == "S G2 M1 D1 N2"
expect scale("Amritavarshini") == "S G3 M2 P N3"

expect Swara.all.map(swara => Raga { melakarta: 29 }.semitones(swara)) == [0, 2, 4, 5, 7, 9, 11]
expect Raga { melakarta: 22 }.title(:ga) == "Sadharana Gandharam"
expect Raga { melakarta: 65 }.title(:ma) == "Prati Madhyamam"
expect Raga { melakarta: 65, omitted: [:pa] }.name() == "Kalyani without pa"
