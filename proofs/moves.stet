part of moves

proof fn repeated_has(starts: [Move], pattern: [Move], start: Move, step: Move) {
  require starts.has(start), pattern.has(step)
  claim repeated(starts, pattern).has(start.plus(step))

  if starts.find(start) is some(i) and pattern.find(step) is some(j) {
    index_splits(i, j, pattern.size)
    unfold repeated(starts, pattern)
    prove repeated(starts, pattern)[i * pattern.size + j] == start.plus(step)
  }
}

// The start and the step of the pattern that a move was made from.
spec fn parts(starts: [Move], pattern: [Move], move: Move) -> (Move, Move) {
  opaque

  require repeated(starts, pattern).has(move)
  claim starts.has(result.0) and pattern.has(result.1) and result.0.plus(result.1) == move

  unfold repeated(starts, pattern)
  n = repeated(starts, pattern).find(move) else 0
  (starts[n / pattern.size], pattern[n % pattern.size])
}

proof fn one_after_another<T: Exact>(
  first: [Move],
  second: [Move],
  both: [Move],
  source: [T],
  before: [T],
  between: [T],
  after: [T],
) {
  require carries_out(first, source, before, between), carries_out(second, source, between, after)
  require both == first + second
  claim carries_out(both, source, before, after)

  unfold carries_out(first, source, before, between)
  unfold carries_out(second, source, between, after)
  unfold carries_out(both, source, before, after)
  prove every to in 0..after.size {
    if has_arrived(second, source, after, to) { has_arrived(both, source, after, to) }
  }

  prove every to in 0..after.size {
    if has_arrived(first, source, between, to) { has_arrived(both, source, after, to) }
  }
}

proof fn one_more_start(starts: [Move], done: Int, pattern: [Move]) {
  require 0 <= done < starts.size
  claim repeated(starts[..done + 1], pattern)
    == repeated(starts[..done], pattern) + repeated([starts[done]], pattern)

  unfold repeated(starts[..done + 1], pattern)
  unfold repeated(starts[..done], pattern)
  unfold repeated([starts[done]], pattern)
}

// A pass of a loop that carries out the pattern from each start in turn.
pub proof fn one_more_piece<T: Exact>(
  starts: [Move],
  done: Int,
  from: Int,
  to: Int,
  pattern: [Move],
  source: [T],
  before: [T],
  between: [T],
  after: [T],
) {
  require 0 <= done < starts.size, starts[done] == Move { source: from, target: to }
  require carries_out(repeated(starts[..done], pattern), source, before, between)
  require carries_out(shifted(from, to, pattern), source, between, after)
  claim carries_out(repeated(starts[..done + 1], pattern), source, before, after)

  one_more_start(starts, done, pattern)
  from_one_start(starts[done], pattern)
  (first, second) = (repeated(starts[..done], pattern), repeated([starts[done]], pattern))
  one_after_another(
    first,
    second,
    repeated(starts[..done + 1], pattern),
    source,
    before,
    between,
    after,
  )
}

// The same, for a pattern that fills one stretch of the target from left to right.
pub proof fn one_more_run<T: Exact>(
  starts: [Move],
  done: Int,
  from: Int,
  to: Int,
  pattern: [Move],
  source: [T],
  before: [T],
  between: [T],
  after: [T],
) {
  require 0 <= done < starts.size, starts[done] == Move { source: from, target: to }
  require carries_out(repeated(starts[..done], pattern), source, before, between)
  require every i in 0..pattern.size { pattern[i].target == i }
  require every at in to..to + pattern.size {
    is_copied(source, from + pattern[at - to].source, after, at)
  }

  require only_changes(to, to + pattern.size, between, after)
  claim carries_out(repeated(starts[..done + 1], pattern), source, before, after)

  run = shifted(from, to, pattern)
  prove every at in to..to + pattern.size { has_arrived(run, source, after, at) } by {
    prove run[at - to].target == at
  }

  unfold carries_out(run, source, between, after)
  one_more_piece(starts, done, from, to, pattern, source, before, between, after)
}

pub proof fn from_one_start(start: Move, pattern: [Move]) {
  claim repeated([start], pattern) == shifted(start.source, start.target, pattern)

  unfold repeated([start], pattern)
}

pub proof fn shifting_the_starts(from: Int, to: Int, starts: [Move], pattern: [Move]) {
  claim repeated(shifted(from, to, starts), pattern) == shifted(from, to, repeated(starts, pattern))

  unfold repeated(shifted(from, to, starts), pattern)
  unfold repeated(starts, pattern)
}
