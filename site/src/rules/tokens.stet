// Splits one line of typed swaras into its notes and signs.
import ./beats { Nadai }
import ./swara { Note, Octave, Swara }

pub type Token =
  | note(Note)
  | hold
  | rest
  | faster
  | slower
  | bar(is_double: Bool)
  | nadai(Nadai)
  | mistake(Text)

// A token, and the bytes of the line that it came from.
pub data Found { token: Token, start: Size, end: Size }

const signs = ascii_set(" \t\r-,;_()|")
const blanks = ascii_set(" \t")

// A longer spelling has to come before any that it begins with.
const spellings: List<(Text, Swara)> = Swara.all.map(swara => ("{swara.name}", swara))
  + [("re", Swara.ri), ("dha", Swara.da), ("ச", Swara.sa)]
  + Swara.all.map(swara => ("{swara.tamil}", swara))
  + Swara.all.map(swara => (swara.letter.lower_ascii(), swara))

// A phone's keyboard turns a straight quote into a curly one.
const octave_marks: List<(Text, Int)> = [("'", 1), ("’", 1), ("‘", 1), (".", -1)]

// What a byte means, if it's one of the signs that make or change a length.
spec fn timing_signs(byte: u8) -> [Token] {
  match byte {
    ',' => [:hold]
    ';' => [:hold, :hold]
    '_' => [:rest]
    '(' => [:faster]
    ')' => [:slower]
    else => []
  }
}

spec fn is_timing_sign(token: Token) -> Bool { token is :hold | :rest | :faster | :slower }

pub fn scan(line: Str) -> List<Found> {
  claim never panics
  claim terminates

  // Whatever stands around them, no comma, rest or bracket is lost, made up or moved past another.
  claim result.map(it => it.token).filter(is_timing_sign) == line.bytes.flat_map(timing_signs)
  claim every it in result { it.start < it.end <= line.size }

  var found = List<Found>(), start = 0
  while start < line.size {
    // The signs that have been found are those of the bytes that have been passed.
    invariant found.map(it => it.token).filter(is_timing_sign)
      == line.bytes[..start].flat_map(timing_signs)

    (tokens, size) = next_tokens(line[start..])
    for token in tokens { found.push(Found { token, start, end: start + size }) }
    start += size
  }

  found
}

// Returns the tokens that the text begins with, and how many bytes they take.
fn next_tokens(text: Str) -> (List<Token>, Size) {
  require not text.is_empty()
  claim 0 < result.1 <= text.size
  claim result.0.filter(is_timing_sign) == text.bytes[..result.1].flat_map(timing_signs)

  if text.starts_with("||") { return ([:bar(true)], 2) }
  match text[0] {
    '|' => ([:bar(false)], 1)
    ',' => ([:hold], 1)
    ';' => ([:hold, :hold], 1)
    '_' => ([:rest], 1)
    '(' => ([:faster], 1)
    ')' => ([:slower], 1)
    ' ' | '\t' | '\r' | '-' => ([], 1)
    else => next_word(text)
  }
}

fn next_word(text: Str) -> (List<Token>, Size) {
  claim result.1 <= text.size
  claim every token in result.0 { not is_timing_sign(token) }
  claim every i in 0..result.1 { timing_signs(text[i]).is_empty() }

  word = first_word(text)
  if word.equals_no_case_ascii("nadai") { return next_nadai(text, word.size) }
  (read_notes(word), word.size)
}

fn first_word(text: Str) -> Str { text[..text.bytes.find_in(signs) else text.size] }

fn next_nadai(text: Str, word_size: Size) -> (List<Token>, Size) {
  number_start = text.bytes.skip(word_size, blanks)
  digits = first_word(text[number_start..])
  mistake = Token.mistake("Follow “nadai” with a number from 1 to 9.")
  number = digits.to_int() else return ([mistake], word_size)
  size = number_start + digits.size
  if Nadai.of(number) is some(nadai) { ([:nadai(nadai)], size) } else { ([mistake], size) }
}

// A word is several notes run together, as in "sarigama" or "srgm". It's taken whole or not at all,
// so that a stray word can't slip a note into the music.
fn read_notes(word: Str) -> List<Token> {
  claim result is [:mistake(_)] or every token in result { token is :note(_) }

  lowered = word.lower_ascii()
  var notes = List<Token>(), at = 0
  while at < lowered.size {
    (spelling, swara) = spellings.first_where(it => lowered[at..].starts_with(it.0))
      else return [:mistake("“{word}” isn't a swara, so it's left out.")]

    (dots, marks_size) = count_dots(lowered[at + spelling.size..])
    octave = Octave.of(dots) else return [:mistake("“{word}” is over two octaves from home.")]
    notes.push(:note(Note { swara, octave }))
    at += spelling.size + marks_size
  }

  notes
}

// Returns the octave that the marks at the start of the text give, and how many bytes they take.
fn count_dots(text: Str) -> (Int, Size) {
  var dots = 0, size = 0
  while octave_marks.first_where(it => text[size..].starts_with(it.0)) is some((mark, step)) {
    dots += step
    size += mark.size
  }

  (dots, size)
}
