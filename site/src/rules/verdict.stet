// Says in words where a closing begins, and whether it lands.
import ./beats { Nadai, length_text, number_text, pulses_text }
import ./ending { Ending, Unplaced }
import ./placement { Placement }
import ./tala { Tala }

pub data Verdict { lands: Bool, headline: Text, detail: Text }

pub fn judge(ending: Ending, tala: Tala) -> Verdict {
  claim result.lands == (ending is :placed(placement) and placement.outcome is :lands)

  // The words give the way that it misses, and the very distance from its end to the landing.
  claim if ending is :placed(placement) {
    nadai = placement.music_nadai
    result.headline == match placement.outcome {
      :lands => "Begin at {tala.time_text(placement.start)}"
      :short(ticks) => "Falls short by {pulses_text(ticks, nadai)} in nadai {nadai}"
      :over(ticks) => "Overshoots by {pulses_text(ticks, nadai)} in nadai {nadai}"
    }
  }

  // One that lands gives the very time from the end of the music to its start.
  claim if ending is :placed(placement) and placement.outcome is :lands {
    (wait, nadai) = (placement.start - placement.music_end, placement.music_nadai)
    if wait == 0 {
      result.detail.starts_with("Begun there, with no wait, ")
    } else {
      result.detail.starts_with(
        "Begun there, after a wait of {pulses_text(wait, nadai)} in nadai {nadai}, "
      )
    }
  }

  // Whoever misses is told where to begin instead.
  claim if ending is :placed(placement) and placement.outcome is not :lands {
    result.detail.ends_with("To land, begin at {tala.time_text(placement.right_start)}.")
  }

  // A cut is given exactly, with the start that it leads to.
  claim if ending is :placed(placement) and placement.cut(tala) is some(cut) {
    pulses = pulses_text(cut, placement.music_nadai)
    start = tala.time_text(placement.music_end - cut)
    result.detail.ends_with("Or cut {pulses} from the music before it, and begin at {start}.")
  }

  match ending {
    :unplaced(faults) => left_off(faults[0].why)
    :placed(placement) => match placement.outcome {
      :lands => landed(placement, tala)
      :short(ticks) =>
        missed("Falls short by {in_nadai(ticks, placement.music_nadai)}", placement, tala)
      :over(ticks) =>
        missed("Overshoots by {in_nadai(ticks, placement.music_nadai)}", placement, tala)
    }
  }
}

pub fn left_off(why: Unplaced) -> Verdict {
  match why {
    :no_phrase => to_mend("This closing has no phrase", "give it one")
    :no_such_beat(beat) => to_mend("This tala has no beat {beat}", "choose another beat for it")
    :given_twice(label) => to_mend("“{label.word}” is given twice", "take one out")
    :unreadable(label, text) => {
      typed = if text.is_empty() { "{label.word}" } else { "{label.word} {text}" }
      place = "a place such as 5 or 1+1/2, with a denominator from 2 to 9"
      to_mend(
        "“{typed}” can't be read",
        if label is :begin { "write “now”, or {place}" } else { "write {place}" },
      )
    }
  }
}

fn to_mend(headline: Str, cure: Str) -> Verdict {
  Verdict { lands: false, headline, detail: "The closing is left off the sheet until you {cure}." }
}

fn in_nadai(ticks: Int, nadai: Nadai) -> Text { "{pulses_text(ticks, nadai)} in nadai {nadai}" }

fn landed(placement: Placement, tala: Tala) -> Verdict {
  wait = placement.start - placement.music_end
  after = if wait == 0 {
    "with no wait"
  } else {
    "after a wait of {in_nadai(wait, placement.music_nadai)}"
  }

  var detail = "Begun there, {after}, the closing lands on {tala.time_text(placement.end)}."
  if placement.cut(tala) is some(cut) {
    pulses = pulses_text(cut, placement.music_nadai)
    start = tala.time_text(placement.music_end - cut)
    detail.add(" Or cut {pulses} from the music before it, and begin at {start}.")
  }

  Verdict { lands: true, headline: "Begin at {tala.time_text(placement.start)}", detail }
}

fn missed(headline: Str, placement: Placement, tala: Tala) -> Verdict {
  arrival = "The closing arrives at {tala.time_text(placement.end)}"
  aim = "and was meant for {tala.time_text(placement.intended)}"
  cure = "To land, begin at {tala.time_text(placement.right_start)}"
  Verdict { lands: false, headline, detail: "{arrival}, {aim}. {cure}." }
}

// Shows the working, as in "3 × 1¼ + 2 × ½ = 4¾ beats".
pub fn working(placement: Placement) -> Text {
  gaps = if placement.gap == 0 { "" } else { " + 2 × {number_text(placement.gap)}" }
  "3 × {number_text(placement.phrase)}{gaps} = {length_text(placement.end - placement.start)}"
}
