// What the notation means, as plainly as it can be said. None of this is built. The reader in
// notation.stet is proved to agree with it.
import unicode
import ./beats { Nadai, Pace, max_speed, usual_nadai }
import ./closing_line { ClosingLine, is_closing }
import ./step { Sound }
import ./tokens { Setting, Token }

// How many brackets are open after these tokens. A ")" that has no "(" is passed over.
pub spec fn depth_after(line: [Token]) -> Int {
  claim result >= 0

  last = line.last() else return 0
  depth = depth_after(line[..line.size - 1])
  match last {
    :faster => depth + 1
    :slower => max(depth - 1, 0)
    else => depth
  }
}

pub spec fn nadai_after(line: [Token], first_nadai: Nadai) -> Nadai {
  last = line.last() else return first_nadai
  if last is :nadai(nadai) { nadai } else { nadai_after(line[..line.size - 1], first_nadai) }
}

// The meaning of a line. Each note, comma and rest is one pulse of the latest nadai, halved for
// each bracket that's open, and nothing else takes any time.
pub spec fn meaning_of_line(line: [Token], first_nadai: Nadai) -> [(Sound, Pace)] {
  last = line.last() else return []
  before = line[..line.size - 1]
  pace = Pace {
    nadai: nadai_after(before, first_nadai),
    speed: min(depth_after(before), max_speed),
  }

  meaning_of_line(before, first_nadai) + match last {
    :note(note) => [(Sound.note(note), pace)]
    :hold => [(Sound.hold, pace)]
    :rest => [(Sound.rest, pace)]
    else => []
  }
}

pub spec fn tokens_of(line: Str, setting: Setting) -> [Token] {
  tokens.scan(line, setting).map(found => found.token)
}

// Headings, lyrics and closings have none of the music's swaras, and nor does a blank line.
spec fn swaras_of(line: Str) -> [Token] {
  trimmed = unicode.trim(line)
  if trimmed.is_empty() or trimmed[0] is '#' | '>' or is_closing(line) {
    []
  } else {
    tokens_of(line, :plain)
  }
}

// A nadai carries on from one line to the next, and a bracket doesn't.
pub spec fn nadai_below(lines: [Str]) -> Nadai {
  last = lines.last() else return usual_nadai
  nadai_after(swaras_of(last), nadai_below(lines[..lines.size - 1]))
}

pub spec fn meaning_of_lines(lines: [Str]) -> [(Sound, Pace)] {
  last = lines.last() else return []
  above = lines[..lines.size - 1]
  meaning_of_lines(above) + meaning_of_line(swaras_of(last), nadai_below(above))
}

// Whether a closing comes from one of these lines, follows just the music above that line, and
// starts from its nadai.
pub spec fn stands_in(closing: ClosingLine, lines: [Str]) -> Bool {
  1 <= closing.span.line <= lines.size
    and is_closing(lines[closing.span.line - 1])
    and closing.steps_above == meaning_of_lines(lines[..closing.span.line - 1]).size
    and closing.nadai == nadai_below(lines[..closing.span.line - 1])
}
