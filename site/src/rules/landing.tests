test "the intended landing is the one that a search of every time finds" {
  (cycle, start, size, target) = (each(1..=6), each(0..7), each(1..=9), each(0..6))
  if target >= cycle { return }
  end = start + size
  var best = 1000
  for time in start + 1..40 {
    if time % cycle == target and (time - end).abs() <= (best - end).abs() { best = time }
  }

  expect intended_time(start, end, target, cycle) == best
}
