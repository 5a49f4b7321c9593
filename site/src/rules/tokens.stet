// Splits one line of typed swaras into its notes and signs.
import ./beats { Nadai }
import ./swara { Note, Octave, Swara }

pub type Token =
  | note(Note)
  | hold
  | rest
  | faster
  | slower
  | bar(is_double: Bool)
  | nadai(Nadai)
  | mistake(Text)

// A token, and the bytes of the line that it came from.
pub data Found { token: Token, start: Size, end: Size }

// Where some swaras were typed. On a closing's line, the word "gap" isn't two notes.
pub type Setting = plain | closing_line

const signs = ascii_set("-,;_()|")

// A longer spelling has to come before any that it begins with.
const spellings: List<(Text, Swara)> = Swara.all.map(swara => ("{swara.name}", swara))
  + [("re", Swara.ri), ("dha", Swara.da), ("ச", Swara.sa)]
  + Swara.all.map(swara => ("{swara.tamil}", swara))
  + Swara.all.map(swara => (swara.letter.lower_ascii(), swara))

// A phone's keyboard turns a straight quote into a curly one.
const octave_marks: List<(Text, Int)> = [("'", 1), ("’", 1), ("‘", 1), (".", -1)]

const gap_needs_colon =
  "“gap” has no colon, so it's left out. Write “gap:” for the gap, or “ga pa” for the notes."

// What a byte means, if it's one of the signs that make or change a length.
spec fn timing_signs(byte: u8) -> [Token] {
  match byte {
    ',' => [:hold]
    ';' => [:hold, :hold]
    '_' => [:rest]
    '(' => [:faster]
    ')' => [:slower]
    else => []
  }
}

spec fn is_timing_sign(token: Token) -> Bool { token is :hold | :rest | :faster | :slower }

pub fn scan(line: Str, setting: Setting = :plain) -> List<Found> {
  claim never panics
  claim terminates

  // Whatever stands around them, no comma, rest or bracket is lost, made up or moved past another.
  claim result.map(it => it.token).filter(is_timing_sign) == line.bytes.flat_map(timing_signs)
  claim every it in result { it.start < it.end <= line.size }

  var found = List<Found>(), start = 0
  while start < line.size {
    // The signs that have been found are those of the bytes that have been passed.
    invariant found.map(it => it.token).filter(is_timing_sign)
      == line.bytes[..start].flat_map(timing_signs)

    (tokens, size) = next_tokens(line[start..], setting)
    for token in tokens { found.push(Found { token, start, end: start + size }) }
    start += size
  }

  found
}

// Returns the tokens that the text begins with, and how many bytes they take.
fn next_tokens(text: Str, setting: Setting) -> (List<Token>, Size) {
  require not text.is_empty()
  claim 0 < result.1 <= text.size and text.is_boundary(result.1)
  claim result.0.filter(is_timing_sign) == text.bytes[..result.1].flat_map(timing_signs)

  if text.starts_with("||") { return ([:bar(true)], 2) }
  match text[0] {
    '|' => ([:bar(false)], 1)
    ',' => ([:hold], 1)
    ';' => ([:hold, :hold], 1)
    '_' => ([:rest], 1)
    '(' => ([:faster], 1)
    ')' => ([:slower], 1)
    '-' => ([], 1)
    else => next_word(text, setting)
  }
}

fn next_word(text: Str, setting: Setting) -> (List<Token>, Size) {
  claim result.1 <= text.size and text.is_boundary(result.1)
  claim every token in result.0 { not is_timing_sign(token) }
  claim every i in 0..result.1 { timing_signs(text[i]).is_empty() }

  word = first_run(text)
  if begins_with_space(word) { return ([], word.size) }
  if word.equals_no_case_ascii("nadai") { return next_nadai(text, word.size) }
  if setting is :closing_line and word.equals_no_case_ascii("gap") {
    return ([:mistake(gap_needs_colon)], word.size)
  }

  (read_notes(word), word.size)
}

// The word, or the run of spaces, that the text begins with. It's empty if a sign comes first.
fn first_run(text: Str) -> Str {
  claim result.size <= text.size and text.is_boundary(result.size)
  claim result.size > 0 or text.is_empty() or signs.has(text[0])
  claim every i in 0..result.size { not signs.has(text[i]) }

  is_spaces = begins_with_space(text)
  var end = 0
  while end < text.size and not signs.has(text[end]) {
    if end > 0 and text.is_boundary(end) and begins_with_space(text[end..]) != is_spaces { break }
    end += 1
  }

  text[..end]
}

// Pasted text can have any kind of space. These are the ones that `unicode.trim` removes.
fn begins_with_space(text: Str) -> Bool {
  var rest = text
  rest.next_char() is some(char) and (char.is_space() or char == '\u{feff}')
}

fn next_nadai(text: Str, word_size: Size) -> (List<Token>, Size) {
  number_start = word_size + first_run(text[word_size..]).size
  digits = first_run(text[number_start..])
  mistake = Token.mistake("Follow “nadai” with a number from 1 to 9.")
  number = digits.to_int() else return ([mistake], word_size)
  size = number_start + digits.size
  if Nadai.of(number) is some(nadai) { ([:nadai(nadai)], size) } else { ([mistake], size) }
}

// A word is several notes run together, as in "sarigama" or "srgm". It's taken whole or not at all,
// so that a stray word can't slip a note into the music.
fn read_notes(word: Str) -> List<Token> {
  claim result is [:mistake(_)] or every token in result { token is :note(_) }

  lowered = word.lower_ascii()
  var notes = List<Token>(), at = 0
  while at < lowered.size {
    (spelling, swara) = spellings.first_where(it => lowered[at..].starts_with(it.0))
      else return [:mistake("“{word}” isn't a swara, so it's left out.")]

    (dots, marks_size) = count_dots(lowered[at + spelling.size..])
    octave = Octave.of(dots) else return [:mistake("“{word}” is over two octaves from home.")]
    notes.push(:note(Note { swara, octave }))
    at += spelling.size + marks_size
  }

  notes
}

// Returns the octave that the marks at the start of the text give, and how many bytes they take.
fn count_dots(text: Str) -> (Int, Size) {
  var dots = 0, size = 0
  while octave_marks.first_where(it => text[size..].starts_with(it.0)) is some((mark, step)) {
    dots += step
    size += mark.size
  }

  (dots, size)
}
