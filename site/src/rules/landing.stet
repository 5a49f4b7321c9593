// The arithmetic of landing on a beat. Times and lengths are in ticks, and a target is a distance
// into the cycle.

pub type Outcome = lands | short(ticks: Int) | over(ticks: Int)

// The first time, from `earliest` on, at which the cycle comes round to the target.
pub fn next_time(target: Int, cycle: Int, earliest: Int) -> Int {
  require 0 <= target < cycle and earliest >= 0
  claim result % cycle == target
  claim earliest <= result < earliest + cycle

  in_this_cycle = earliest / cycle * cycle + target
  if in_this_cycle >= earliest { in_this_cycle } else { in_this_cycle + cycle }
}

// Where to begin something of this length, so that it ends on the target.
pub fn start_for(length: Int, target: Int, cycle: Int, earliest: Int) -> Int {
  require 0 <= target < cycle and earliest >= 0 and length >= 0
  claim (result + length) % cycle == target

  // It never begins too early, and never waits a cycle longer than it has to.
  claim earliest <= result < earliest + cycle

  next_time(target, cycle, earliest + length) - length
}

// The landing that something from `start` to `end` was meant for. It's the target's nearest time to
// `end`, and the later one in a tie. One at `start` or before doesn't count, since no trimming
// could reach it.
pub fn intended_time(start: Int, end: Int, target: Int, cycle: Int) -> Int {
  require 0 <= target < cycle and 0 <= start < end
  claim result % cycle == target and result > start
  claim (result == end) == (end % cycle == target)
  claim (result + cycle - end).abs() > (result - end).abs()
  claim result - cycle <= start or (result - cycle - end).abs() >= (result - end).abs()

  later = next_time(target, cycle, end)
  earlier = later - cycle
  if earlier > start and end - earlier < later - end { earlier } else { later }
}

pub fn outcome(end: Int, intended: Int) -> Outcome {
  claim match result {
    :lands => end == intended
    :short(ticks) => ticks > 0 and end + ticks == intended
    :over(ticks) => ticks > 0 and end - ticks == intended
  }

  if end < intended { return :short(intended - end) }
  if end > intended { :over(end - intended) } else { :lands }
}
