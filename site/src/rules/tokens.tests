// This is README.md's table of what may be typed, written out again so that it shares nothing with
// the reader.
const ways_to_type: List<(Swara, List<Text>)> = [
  (Swara.sa, ["s", "sa", "ஸ", "ச"]),
  (Swara.ri, ["r", "ri", "re", "ரி"]),
  (Swara.ga, ["g", "ga", "க"]),
  (Swara.ma, ["m", "ma", "ம"]),
  (Swara.pa, ["p", "pa", "ப"]),
  (Swara.da, ["d", "da", "dha", "த"]),
  (Swara.ni, ["n", "ni", "நி"]),
]

// Every way of cutting the word into swaras, each with any number of marks after it.
fn readings(word: Str) -> List<List<(Swara, Int)>> {
  if word.is_empty() { return [[]] }
  var found = List<List<(Swara, Int)>>()
  for (swara, ways) in ways_to_type {
    for way in ways {
      marked = word.strip_prefix(way) else continue
      marks = marked[..marked.bytes.skip(0, ascii_set("'."))]
      octave = marks.bytes.count(it => it == '\'') - marks.bytes.count(it => it == '.')
      for rest in readings(marked[marks.size..]) { found.push([(swara, octave)] + rest) }
    }
  }

  found
}

fn words_of(pieces: [Text], most: Int) -> List<Text> {
  if most == 1 { return pieces }
  pieces + words_of(pieces, most - 1).flat_map(word => pieces.map(piece => word + piece))
}

test "every short word is read the one way that it can be, or is refused whole" {
  pieces: List<Text> = ["s", "r", "d", "n", "a", "i", "e", "h", "'", ".", "ரி"]
  for word in words_of(pieces, 4) {
    possible = readings(word).filter(notes => notes.all(it => it.1.abs() <= 2))
    read = scan(word).map(it => it.token)
    expect possible.size <= 1
    if possible.first() is some(notes) {
      expect (word, read) == (word, notes.map(it => Token.note(Note { swara: it.0, octave: it.1 })))
    } else {
      expect (word, read is [:mistake(_)]) == (word, true)
    }
  }
}

data TypedNote { note: Note, way: u8, is_capital: Bool, quote: u8, spacing: u8 }

fn TypedNote.text(self) -> Text {
  ways = ways_to_type[Int(@note.swara)].1
  name = ways[Int(@way) % ways.size]
  mark: Str = if @note.octave < 0 { "." } else { ["'", "’", "‘"][@quote % 3] }
  space: Str = ["", " ", "-", "\t", " - "][@spacing % 5]
  "{if @is_capital { name.upper_ascii() } else { name }}{mark.repeat(@note.octave.abs())}{space}"
}

test "notes read the same however they're spelled, spaced or run together" (
  typed: List<TypedNote>,
) {
  expect scan(typed.map(it => it.text()).join("")).map(it => it.token)
    == typed.map(it => Token.note(it.note))
}

test "a nadai is the number that follows the word, if that's from 1 to 9" {
  (word, space, number) = (each("nadai", "NADAI"), each(" ", " \t "), each(0..=12))
  read = scan("s,{word}{space}{number}(r").map(it => it.token)
  expect read.size == 5
  expect if 1 <= number <= 9 { read[2] == :nadai(number) } else { read[2] is :mistake(_) }
}

expect scan("|s||| |").map(it => it.token).filter(it => it is :bar(_))
  == [:bar(false), :bar(true), :bar(false), :bar(false)]
