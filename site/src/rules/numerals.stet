// How a person reads a number of beats or pulses. None of this is built. `number_text` and
// `pulses_text` are proved to write what reads back exactly.
import ./beats { Nadai, ticks_per_beat }

// Whether someone who reads this number would take it for exactly this many ticks.
pub spec fn reads_as(text: [u8], ticks: Int) -> Bool {
  if text.strip_suffix("½") is some(whole) { return is_exactly(ticks, whole, 1, 2) }
  if text.strip_suffix("⅓") is some(whole) { return is_exactly(ticks, whole, 1, 3) }
  if text.strip_suffix("⅔") is some(whole) { return is_exactly(ticks, whole, 2, 3) }
  if text.strip_suffix("¼") is some(whole) { return is_exactly(ticks, whole, 1, 4) }
  if text.strip_suffix("¾") is some(whole) { return is_exactly(ticks, whole, 3, 4) }
  (above, some(below)) =
    text.cut('/') else return not text.is_empty() and is_exactly(ticks, text, 0, 1)
  (whole, top) = split_whole(above)
  parsed_int(top) is some(numerator)
    and parsed_int(below) is some(denominator)
    and is_exactly(ticks, whole, numerator, denominator)
}

// The same for a count of pulses, of which a beat has `nadai`.
pub spec fn reads_as_pulses(text: [u8], ticks: Int, nadai: Nadai) -> Bool {
  (text.strip_suffix(" pulse") is some(one) and reads_as(one, ticks * nadai))
    or (text.strip_suffix(" pulses") is some(many) and reads_as(many, ticks * nadai))
}

// A space parts the whole beats, if there are any, from the top of a fraction.
spec fn split_whole(text: [u8]) -> ([u8], [u8]) {
  match text.cut_bytes("\u{a0}") {
    (whole, some(top)) => (whole, top)
    (_, none) => ([], text)
  }
}

spec fn is_exactly(ticks: Int, whole_digits: [u8], numerator: Int, denominator: Int) -> Bool {
  whole =
    (if whole_digits.is_empty() { some(0) } else { parsed_int(whole_digits) }) else return false
  0 <= numerator < denominator
    and (whole * denominator + numerator) * ticks_per_beat == ticks * denominator
}

pub proof fn fraction_reads_back(ticks: Int, whole: Int, numerator: Int, denominator: Int) {
  require 0 <= whole <= Int.max_value() and 0 <= numerator < denominator <= Int.max_value()
  require (whole * denominator + numerator) * ticks_per_beat == ticks * denominator

  spec (w, n, d) = (signed_decimal(whole), signed_decimal(numerator), signed_decimal(denominator))
  claim if whole == 0 { reads_as(n + "/" + d, ticks) }
  claim reads_as(w + "\u{a0}" + n + "/" + d, ticks)

  prove every c in w { c.is_digit() }
  prove every c in n { c.is_digit() }
  prove every c in d { c.is_digit() }
  prove (n + "/" + d).cut('/') == (n, some(d))
  prove split_whole(n) == ([], n)
  prove (w + "\u{a0}" + n + "/" + d).cut('/') == (w + "\u{a0}" + n, some(d))
  prove appears_at(w + "\u{a0}" + n, "\u{a0}", w.size)
  prove every i in 0..w.size { not appears_at(w + "\u{a0}" + n, "\u{a0}", i) }
  prove (w + "\u{a0}" + n).find_bytes("\u{a0}") == some(w.size)
  prove split_whole(w + "\u{a0}" + n) == (w, n)
}
