// Checks the bars that were typed against the tala. They're how a dropped comma gets noticed.
import ./beats { length_text, ticks_per_beat }
import ./notation { Bar }
import ./problem { Problem }
import ./tala { Tala }

// The music begins afresh at each of `closing_ends`, so an earlier slip excuses no bar after one.
pub fn check(bars: [Bar], tala: Tala, closing_ends: [Int] = []) -> List<Problem> {
  var problems = List<Problem>(), drift = 0, passed = 0
  for bar in bars {
    while closing_ends.get(passed) is some(end) and end <= bar.time {
      passed += 1
      drift = 0
    }

    miss = distance(bar.time, bar.is_double, tala)

    // One slip shifts every bar after it, so only a bar that's out by a new amount is reported.
    if miss != 0 and distance(bar.time - drift, bar.is_double, tala) == 0 { continue }
    drift = miss
    if miss != 0 {
      problems.push(Problem { span: bar.span, message: describe(bar, miss) })
    }
  }

  problems
}

// How long it is since the nearest place for such a bar, or minus how long it is until then.
fn distance(time: Int, is_double: Bool, tala: Tala) -> Int {
  var within = time.floor_mod(tala.ticks())
  parts: List<Int> = if is_double { [tala.beats()] } else { tala.angas.map(anga => Int(anga)) }
  for beats in parts {
    size = beats * ticks_per_beat
    if within < size {
      return if 2 * within < size { within } else { within - size }
    }

    within -= size
  }

  panic("the angas add up to the cycle")
}

fn describe(bar: Bar, miss: Int) -> Text {
  (sign, part) = if bar.is_double { ("||", "cycle") } else { ("|", "anga") }
  side = if miss < 0 { "before" } else { "after" }
  "This {sign} comes {length_text(miss.abs())} {side} the {part} ends."
}
