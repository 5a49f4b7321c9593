import ./beats { Nadai, Pace }
import ./step { Step, length }

// What an event belongs to. All but the first are parts of a closing, and the finish is what's
// played on landing.
pub type Part = music | wait | phrase(round: Int) | gap | finish

pub data Event { start: Int, ticks: Int, step: Step, part: Part }

// Everything that's played, in order.
pub type Score { pub readonly events: List<Event> = [], pub readonly end: Int = 0 }
  // Each event begins exactly where the one before it ends.
  claim every i in 0..@events.size {
    @events[i].start >= 0
      and @events[i].ticks > 0
      and @events[i].start + @events[i].ticks
        == if i + 1 < @events.size { @events[i + 1].start } else { @end }
  }
  claim if @events.is_empty() { @end == 0 } else { @events[0].start == 0 and @end > 0 }
  claim every event in @events { event.start + event.ticks <= @end }
  // Whatever was written lasts for just the pulse that it was written as.
  claim every event in @events {
    event.part is :wait or event.ticks == event.step.pace.ticks()
  }

pub fn Score.new() -> Score { Score {} }

// What's played, in order, without its times.
pub spec fn Score.played(self) -> [(Part, Step)] { @events.map(event => (event.part, event.step)) }

// What's played apart from the closings.
pub spec fn Score.music(self) -> [(Part, Step)] { @played().filter(it => it.0 is :music) }

pub spec fn played_as(part: Part, steps: [Step]) -> [(Part, Step)] {
  steps.map(step => (part, step))
}

// A wait is played as one long rest, at the pace that it's counted in.
pub spec fn silence(nadai: Nadai) -> [(Part, Step)] {
  [(Part.wait, Step { sound: :rest, pace: Pace { nadai } })]
}

// Whether the last of this part's events ends at this time.
pub spec fn Score.stops_at(self, part: Part, time: Int) -> Bool {
  (any event in @events { event.part == part and event.start + event.ticks == time })
    and every event in @events { event.part != part or event.start + event.ticks <= time }
}

// Whether this is an earlier score, with more after its end.
pub spec fn Score.extends(self, earlier: Score) -> Bool {
  earlier.end <= @end
    and earlier.events.is_prefix_of(@events)
    and every i in earlier.events.size..@events.size { earlier.end <= @events[i].start }
}

pub fn Score.add(edit self, steps: [Step], part: Part) {
  claim @end == old @end + length(steps)
  claim @played() == old @played() + played_as(part, steps)
  claim @music() == old @music() + (if part is :music { played_as(part, steps) } else { [] })
  claim (old @events).is_prefix_of(@events)
  claim every i in (old @events).size..@events.size {
    @events[i].part == part
      and old @end <= @events[i].start
      and @events[i].start + @events[i].ticks <= @end
  }

  for step in steps {
    ticks = step.pace.ticks()
    @events.push(Event { start: @end, ticks, step, part })
    @end += ticks
  }
}

// Fills the time up to `time` with silence.
pub fn Score.wait_until(edit self, time: Int, nadai: Nadai) {
  require time >= @end
  claim @end == time and @music() == old @music()
  claim @played() == old @played() + (if time > old @end { silence(nadai) } else { [] })

  if time == @end { return }
  step = Step { sound: :rest, pace: Pace { nadai } }
  @events.push(Event { start: @end, ticks: time - @end, step, part: :wait })
  @end = time
}

// When the last closing so far ends. It's 0 if there has been none.
pub fn Score.music_start(self) -> Int {
  claim @has_only_music(result, @end)

  last = @events.last_where(event => event.part is not :music) else return 0
  last.start + last.ticks
}

// Whether there's nothing but music between these times, and the first is where that music begins.
pub spec fn Score.has_only_music(self, from: Int, to: Int) -> Bool {
  0 <= from <= to
    and (every event in @events {
      event.part is :music or event.start + event.ticks <= from or to <= event.start
    })
    and (from == 0 or any event in @events {
      event.part is not :music and event.start + event.ticks == from
    })
}

// The position of the event that's under way at this time.
pub fn Score.event_at(self, time: Int) -> Size? {
  claim (result is none) == (time < 0 or time >= @end)
  claim if result is some(at) {
    at < @events.size and @events[at].start <= time < @events[at].start + @events[at].ticks
  }

  if time < 0 or time >= @end { return none }
  @events.partition_point(event => event.start <= time) - 1
}

// How long an event sounds, counting the holds that follow it.
pub fn Score.held_ticks(self, position: Size) -> Int {
  require position < @events.size
  spec stop = @events[position].start + result

  // It goes on through every hold, and stops as the next note or rest begins.
  claim result >= @events[position].ticks
  claim every i in position + 1..@events.size {
    @events[i].start >= stop or @events[i].step.sound is :hold
  }

  claim stop == @end
    or any event in @events { event.start == stop and event.step.sound is not :hold }

  next = @events[position + 1..].first_where(event => event.step.sound is not :hold)
  (next?.start else @end) - @events[position].start
}

pub fn Score.note_positions(self) -> List<Size> {
  var positions = List<Size>()
  for position, event in @events {
    if event.step.sound is :note(_) { positions.push(position) }
  }

  positions
}
