// Puts a line of lyrics under its notes. The music's and a closing's go by the same rule.
import unicode
import ./step { Step, without_lyrics }

// What a line of lyrics has for one note.
type Sung = syllable(Text) | skip

// A spacer is a comma, a semicolon or a bar, which people copy down to line things up.
type Sign = syllable(Str) | underscore | hyphen | spacer

const marks = ascii_set("_-,;|")

// Whether there's a note for every syllable and every skip.
pub spec fn has_notes_for(lyrics: Str, steps: [Step]) -> Bool {
  read_lyrics(lyrics).size <= steps.count(it => it.sound is :note(_))
}

// Gives each note in turn its syllable. Returns the mistake, if the notes run out.
pub fn sing(edit steps: [Step], lyrics: Str) -> Text? {
  // Lyrics never change the music.
  claim without_lyrics(steps) == without_lyrics(old steps)
  claim (result is none) == has_notes_for(lyrics, old steps)

  sung = read_lyrics(lyrics)
  var notes = 0
  for edit step in steps {
    if step.sound is not :note(_) { continue }
    if sung.get(notes) is some(:syllable(text)) { step.lyric = text }
    notes += 1
  }

  if sung.size <= notes { return none }
  "{(sung.size - notes).with_noun("syllable has", "syllables have")} no note to go under."
}

fn read_lyrics(lyrics: Str) -> List<Sung> {
  var sung = List<Sung>()
  for word in unicode.words(lyrics) {
    signs = signs_in(word)
    for at, sign in signs {
      match sign {
        :syllable(text) => sung.push(:syllable(text))
        :underscore => sung.push(:skip)
        :spacer => {}
        :hyphen => match hyphen_role(signs[..at].last(), touches_syllable(signs, at)) {
          :skips => sung.push(:skip)
          :joins => hyphenate_last(edit sung)
          :idle => {}
        }
      }
    }
  }

  sung
}

type HyphenRole = skips | joins | idle

// What a hyphen does, by the sign directly before it. The first row that fits is the one.
table hyphen_role(follows: Sign?, is_touching: Bool) -> HyphenRole {
  some(:hyphen)     | _     => :skips  // va--ra
  _                 | true  => :joins  // va-ra, vī|-nā
  some(:underscore) | false => :idle   // _- skips just one note.
  _                 | false => :skips  // va - ra
}

// A hyphen touches a syllable across any spacers, but not across a space, which ends the word.
fn touches_syllable(signs: [Sign], at: Size) -> Bool {
  signs[..at].last_where(it => it is not :spacer) is some(:syllable(_))
    or signs[at + 1..].first_where(it => it is not :spacer) is some(:syllable(_))
}

// The hyphen is printed once, after the syllable before it on the line, if there is one.
fn hyphenate_last(edit sung: List<Sung>) {
  last = sung.find_last_where(it => it is :syllable(_)) else return
  if edit sung[last] is :syllable(text) and not text.ends_with("-") { text.add("-") }
}

// Whatever stands between the marks is a syllable, even a bracket or an en dash.
fn signs_in(word: Str) -> List<Sign> {
  var signs = List<Sign>(), rest = word
  while rest.bytes.find_in(marks) is some(at) {
    if at > 0 { signs.push(:syllable(rest[..at])) }
    signs.push(match rest[at] {
      '_' => :underscore
      '-' => :hyphen
      else => :spacer
    })

    rest = rest[at + 1..]
  }

  if not rest.is_empty() { signs.push(:syllable(rest)) }
  signs
}
