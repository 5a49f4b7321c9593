import ../helpers { lyrics_in, problems_in }
import ./sheet { Sheet }

expect lyrics_in("s , r _ g m\n> kā-lai , _ | o") == ["kā-", "", "lai", "", "", "o"]
expect lyrics_in("s r\ng m\n\n> la") == ["", "", "la", ""]
expect lyrics_in("s r g\n> kā - lai") == ["kā", "", "lai"]

expect problems_in("s ,\n> a b c") == ["2:0-7 2 syllables have no note to go under."]
expect problems_in("s\n> a\n> b") == ["3:0-3 1 syllable has no note to go under."]

test "a bar that touches a syllable isn't sung" {
  expect lyrics_in("s r | g m ||\n> va-ra|vī-nā||") == ["va-", "ra", "vī-", "nā"]
}

test "each syllable and each skip takes one note, whatever stands between them" {
  marks: List<Text> = [" ", "-", ",", ";", "|", "||", ", ", " |", " , ; ", "-,"]
  (first, second, middle) = (each(marks), each(marks), each("di", "_"))
  sung = lyrics_in("s r g m\n> tā{first}{middle}{second}கி").map(it => it.replace("-", ""))
  expect sung == ["tā", middle.replace("_", ""), "கி", ""]
}

test "a word can run over a bar or a comma" {
  sung = each("va-ra vī|-nā", "va-ra vī- | -nā", "va-ra vī-|-nā", "va,-ra vī;-nā", "va,- ra vī -nā")

  word: List<Text> = ["va-", "ra", "vī-", "nā"]
  expect lyrics_in("srgm pdns\n> {sung}") == word + ["", "", "", ""]
  expect problems_in("srgm pdns\n> {sung}").is_empty()

  closed = Sheet { notation: "closing: srgm\n> {sung}" }.arrange()
  expect closed.score.events[1..].map(it => it.step.lyric) == word + word + word
  expect closed.problems.is_empty()
}

expect lyrics_in("srgm\n> -nā mṛ-du") == ["nā", "mṛ-", "du", ""]
expect lyrics_in("sr\n> va\ngm\n> -ra") == ["va", "", "ra", ""]
expect lyrics_in("srgm\n> va - ra") == ["va", "", "ra", ""]
expect lyrics_in("srgm\n> va--ra") == ["va-", "", "ra", ""]
expect lyrics_in("srgm\n> va-_-ra") == ["va-", "", "ra", ""]
expect lyrics_in("srgm\n> va,ra|vī") == ["va", "ra", "vī", ""]

test "only a plain hyphen parts syllables, and it skips a note only if it touches none" {
  (line, sung) = each(
    ("va–ra ( vī ) nā", "va–ra/(/vī/)/nā///"),
    ("va |- ra", "va//ra/////"),
    ("va _ -ra", "va-//ra/////"),
  )

  expect lyrics_in("srgm pdns\n> {line}").join("/") == sung
  expect problems_in("srgm pdns\n> {line}").is_empty()
}

// Every line of this many signs. Its syllables are single letters, and a bar stands for the commas.
fn lines_of(size: Int) -> List<Text> {
  if size == 0 { return [""] }
  signs: List<Text> = ["{Char(u8(96 + size))}", "-", "|", "_", " "]
  lines_of(size - 1).flat_map(line => signs.map(it => line + it))
}

fn is_letter(sign: u8?) -> Bool { sign is some('a'..='z') }

// README.md's rules for lyrics, taken a sign at a time.
fn plainly_sung(line: Str) -> List<Text> {
  var sung = List<Text>()
  for at, sign in line.bytes {
    before = line.bytes[..at].last()
    is_touching = is_letter(line.bytes[..at].last_where(it => it != '|'))
      or is_letter(line.bytes[at + 1..].first_where(it => it != '|'))

    match sign {
      'a'..='z' if is_letter(before) => sung[sung.size - 1].push(sign)
      'a'..='z' => sung.push(line[at..at + 1])
      '_' => sung.push("")
      '-' if before == '-' => sung.push("")
      '-' if is_touching => {
        last = sung.find_last_where(it => it != "") else continue
        sung[last] = sung[last].replace("-", "") + "-"
      }
      '-' if before != '_' => sung.push("")
      else => {}
    }
  }

  sung
}

fn as_printed(line: Str) -> List<Text> {
  read_lyrics(line).map(it => if it is :syllable(text) { text } else { "" })
}

test "every short line of lyrics is read as the rules say" {
  set_time_limit(120s)
  mark = each("|", ",", ";")
  for line in lines_of(6) {
    expect (line, as_printed(line.replace("|", mark))) == (line, plainly_sung(line))
  }
}

test "a bar or a comma between a syllable and its hyphen moves nothing" {
  set_time_limit(120s)
  mark = each("|", "||", ",", ";", ",|")
  for line in lines_of(5) {
    for at in 1..line.size {
      (before, after) = (line.bytes[at - 1], line.bytes[at])
      if (is_letter(before) and after == '-') or (before == '-' and is_letter(after)) {
        marked = "{line[..at]}{mark}{line[at..]}"
        expect (marked, read_lyrics(marked)) == (marked, read_lyrics(line))
      }
    }
  }
}
