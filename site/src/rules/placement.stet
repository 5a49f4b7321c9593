// Works out where a closing's three phrases go, and adds them to the score. The moment after the
// third has to fall on the target.
import ./beats { Nadai }
import ./landing { Outcome }
import ./plan { Plan }
import ./score { Event, Part, Score, played_as, silence }
import ./step { Step, length }
import ./tala { Place, Tala }

// `start` and `end` are where the three phrases are. `right_start` is where they'd have to begin in
// order to land. The music before them runs from the last closing, or the sheet's start.
pub data Placement {
  music_start: Int,
  music_end: Int,

  // The nadai that the music ends in. The wait, and any miss or cut, are counted in its pulses.
  music_nadai: Nadai,
  phrase: Int,
  gap: Int,
  start: Int,
  end: Int,
  intended: Int,
  right_start: Int,
  outcome: Outcome,
}

// Whether `intended` is a time that the target comes round after the closing has begun, and no
// other such time is nearer to its end. Of two that are as near, it has to be the later.
spec fn is_nearest_landing(placement: Placement, target: Place, tala: Tala) -> Bool {
  miss = (placement.intended - placement.end).abs()
  placement.intended > placement.start
    and placement.intended % tala.ticks() == target.ticks()
    and every time: Int {
      if time > placement.start and time % tala.ticks() == target.ticks() {
        distance = (time - placement.end).abs()
        miss < distance or (miss == distance and time <= placement.intended)
      }
    }
}

// Whether the placement tells the truth about a closing that's aimed at `target`.
pub spec fn is_truthful(placement: Placement, target: Place, tala: Tala) -> Bool {
  whole = 3 * placement.phrase + 2 * placement.gap
  placement.end == placement.start + whole
    and placement.music_end <= placement.start < placement.music_end + tala.ticks()
    and placement.music_end <= placement.right_start < placement.music_end + tala.ticks()
    and (placement.right_start + whole) % tala.ticks() == target.ticks()
    and is_nearest_landing(placement, target, tala)
    and (placement.outcome is :lands) == (placement.end % tala.ticks() == target.ticks())
    and match placement.outcome {
      :lands => placement.end == placement.intended
      :short(ticks) => ticks > 0 and placement.end + ticks == placement.intended
      :over(ticks) => ticks > 0 and placement.end - ticks == placement.intended
    }
}

// Whether this is a placement of the plan's own notes, which begins where the plan asks.
pub spec fn Placement.carries_out(self, plan: Plan, tala: Tala) -> Bool {
  @phrase == length(plan.phrase)
    and @gap == length(plan.gap)
    and is_truthful(self, plan.target, tala)
    and match plan.begin {
      :calculated => @outcome is :lands and @start == @right_start
      :after_music => @start == @music_end
      :chosen(chosen) => @start % tala.ticks() == chosen.ticks()
    }
}

fn place(
  plan: Plan,
  tala: Tala,
  music_start: Int,
  music_end: Int,
  music_nadai: Nadai,
) -> Placement {
  require music_end >= 0
  proved require not plan.phrase.is_empty() and plan.fits(tala)
  claim result.music_start == music_start
    and result.music_end == music_end
    and result.music_nadai == music_nadai
  claim result.carries_out(plan, tala)

  (phrase, gap) = (length(plan.phrase), length(plan.gap))
  (target, cycle, whole) = (plan.target.ticks(), tala.ticks(), 3 * phrase + 2 * gap)
  right_start = landing.start_for(whole, target, cycle, music_end)
  start = match plan.begin {
    :calculated => right_start
    :after_music => music_end
    :chosen(chosen) => landing.next_time(chosen.ticks(), cycle, music_end)
  }

  end = start + whole
  intended = landing.intended_time(start, end, target, cycle)
  outcome = landing.outcome(end, intended)
  Placement {
    music_start,
    music_end,
    music_nadai,
    phrase,
    gap,
    start,
    end,
    intended,
    right_start,
    outcome,
  }
}

// What's played from the end of the music to the end of the third phrase, in order.
pub spec fn Placement.played(self, plan: Plan) -> [(Part, Step)] {
  gap = played_as(:gap, plan.gap)
  (if @start > @music_end { silence(@music_nadai) } else { [] })
    + played_as(:phrase(1), plan.phrase)
    + gap
    + played_as(:phrase(2), plan.phrase)
    + gap
    + played_as(:phrase(3), plan.phrase)
}

// Whether an event is played within the time that the placement gives to its part.
pub spec fn is_on_time(event: Event, placement: Placement) -> Bool {
  Placement { music_end, phrase, gap, start, end, .. } = placement
  (from, to) = (event.start, event.start + event.ticks)
  match event.part {
    :music => to <= music_end
    :wait => from == music_end and to == start and event.step.pace.nadai == placement.music_nadai
    :phrase(1) => start <= from and to <= start + phrase
    :phrase(2) => start + phrase + gap <= from and to <= end - phrase - gap
    :phrase(round) => round == 3 and end - phrase <= from and to <= end
    :gap => (start + phrase <= from and to <= start + phrase + gap)
      or (end - phrase - gap <= from and to <= end - phrase)
    :finish => end <= from
  }
}

// Whether the placement describes this score. The music before it is all music, nothing but the
// closing is played from then until its end, and that's the moment that a third phrase stops.
pub spec fn is_played_in(placement: Placement, score: Score) -> Bool {
  score.has_only_music(placement.music_start, placement.music_end)
    and placement.music_end < placement.end <= score.end
    and (every event in score.events {
      event.start + event.ticks <= placement.music_end
        or placement.end <= event.start
        or is_on_time(event, placement)
    })
    and any event in score.events {
      event.part == :phrase(3) and event.start + event.ticks == placement.end
    }
}

// Adds the three phrases and their gaps to the end of the score, after any wait that they need.
pub fn add_phrases(edit score: Score, plan: Plan, music_nadai: Nadai, tala: Tala) -> Placement {
  proved require not plan.phrase.is_empty() and plan.fits(tala)
  claim result.music_start == old score.music_start()
    and result.music_end == old score.end
    and result.music_nadai == music_nadai

  // The placement describes the notes that were really added.
  claim result.carries_out(plan, tala) and score.end == result.end

  // They follow the music in the right order, and each is played when the placement says it is.
  claim score.played() == old score.played() + result.played(plan)
    and score.extends(old score)
    and every i in (old score.events).size..score.events.size {
      is_on_time(score.events[i], result)
    }

  // The end that's reported is the very moment that the third phrase stops.
  claim score.stops_at(:phrase(3), result.end)
  claim is_played_in(result, score)
  claim score.music() == old score.music()

  placement = place(plan, tala, score.music_start(), score.end, music_nadai)
  score.wait_until(placement.start, music_nadai)
  score.add(plan.phrase, :phrase(1))
  score.add(plan.gap, :gap)
  score.add(plan.phrase, :phrase(2))
  score.add(plan.gap, :gap)
  score.add(plan.phrase, :phrase(3))
  spec last = score.events.size - 1
  prove score.events[last].part == :phrase(3)
    and score.events[last].start + score.events[last].ticks == placement.end
  prove score.stops_at(:phrase(3), placement.end)
  proof is_played_once_added(placement, old score, score)
  placement
}

proof fn is_played_once_added(placement: Placement, before: Score, after: Score) {
  require before.has_only_music(placement.music_start, before.end) and after.extends(before)
  require before.end == placement.music_end and placement.music_end < placement.end <= after.end
  require every i in before.events.size..after.events.size {
    is_on_time(after.events[i], placement)
  }

  require after.stops_at(:phrase(3), placement.end)
  claim is_played_in(placement, after)
}

// How much to cut from the music, in place of a wait of more than half a cycle.
pub fn Placement.cut(self, tala: Tala) -> Int? {
  wait = @start - @music_end
  cut = tala.ticks() - wait
  if @outcome is :lands and wait > cut and cut <= @music_end - @music_start { cut } else { none }
}

// A cut is taken from this closing's own music, and lands it a cycle sooner with no wait.
pub proof fn a_cut_leaves_no_wait(plan: Plan, tala: Tala, before: Placement, cut: Int) {
  require before.music_start >= 0 and not plan.phrase.is_empty() and plan.fits(tala)
  require before.carries_out(plan, tala)
  require before.cut(tala) returns _ and before.cut(tala) == some(cut)
  claim 0 < cut <= before.music_end - before.music_start
  claim if place(
    plan,
    tala,
    before.music_start,
    before.music_end - cut,
    before.music_nadai,
  ) returns after {
    after.outcome is :lands
      and after.start == after.music_end
      and after.start == before.start - tala.ticks()
  }
}
