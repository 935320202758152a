part of moves

pub proof fn repeated_has(starts: [Move], pattern: [Move], start: Move, step: Move) {
  require starts.has(start), pattern.has(step)
  claim repeated(starts, pattern).has(start.plus(step))

  if starts.find(start) is some(i) and pattern.find(step) is some(j) {
    prove repeated(starts, pattern)[i * pattern.size + j] == start.plus(step)
  }
}

// The start and the step of the pattern that a move was made from.
pub spec fn parts(starts: [Move], pattern: [Move], move: Move) -> (Move, Move) {
  opaque

  require repeated(starts, pattern).has(move)
  claim starts.has(result.0) and pattern.has(result.1) and result.0.plus(result.1) == move

  unfold repeated(starts, pattern)
  n = repeated(starts, pattern).find(move) else 0
  (starts[n / pattern.size], pattern[n % pattern.size])
}

pub proof fn one_more_start(starts: [Move], done: Int, pattern: [Move]) {
  require 0 <= done < starts.size
  claim repeated(starts[..done + 1], pattern)
    == repeated(starts[..done], pattern) + repeated([starts[done]], pattern)
}

// A pass of a loop that carries out the pattern from each start in turn.
pub proof fn one_more_piece<T: Exact>(
  starts: [Move],
  done: Int,
  from: Int,
  to: Int,
  pattern: [Move],
  source: [T],
  before: [T],
  between: [T],
  after: [T],
) {
  require 0 <= done < starts.size, starts[done] == Move { source: from, target: to }
  require carries_out(repeated(starts[..done], pattern), source, before, between)
  require carries_out(shifted(from, to, pattern), source, between, after)
  claim carries_out(repeated(starts[..done + 1], pattern), source, before, after)

  one_more_start(starts, done, pattern)
  from_one_start(starts[done], pattern)
}

// The same, for a pattern that fills one stretch of the target from left to right.
pub proof fn one_more_run<T: Exact>(
  starts: [Move],
  done: Int,
  from: Int,
  to: Int,
  pattern: [Move],
  source: [T],
  before: [T],
  between: [T],
  after: [T],
) {
  require 0 <= done < starts.size, starts[done] == Move { source: from, target: to }
  require carries_out(repeated(starts[..done], pattern), source, before, between)
  require every i in 0..pattern.size { pattern[i].target == i }
  require every at in to..to + pattern.size {
    is_copied(source, from + pattern[at - to].source, after, at)
  }

  require only_changes(to, to + pattern.size, between, after)
  claim carries_out(repeated(starts[..done + 1], pattern), source, before, after)

  one_more_piece(starts, done, from, to, pattern, source, before, between, after)
}

pub proof fn from_one_start(start: Move, pattern: [Move]) {
  claim repeated([start], pattern) == shifted(start.source, start.target, pattern)
}

pub proof fn shifting_the_starts(from: Int, to: Int, starts: [Move], pattern: [Move]) {
  claim repeated(shifted(from, to, starts), pattern) == shifted(from, to, repeated(starts, pattern))
}

// The rest is the algebra of `repeated`. Up to `are_same`, it's like addition.

pub proof fn same_moves_are_carried_out<T: Exact>(
  a: [Move],
  b: [Move],
  source: [T],
  before: [T],
  after: [T],
) {
  require are_same(a, b), carries_out(a, source, before, after)
  claim carries_out(b, source, before, after)
}

pub proof fn same_is_transitive(a: [Move], b: [Move], c: [Move]) {
  about are_same(a, b), are_same(b, c)
  claim if are_same(a, b) and are_same(b, c) { are_same(a, c) }
}

pub proof fn same_is_symmetric(a: [Move], b: [Move]) {
  about are_same(a, b)
  claim are_same(a, b) == are_same(b, a)
}

pub proof fn repeating_the_same(
  starts: [Move],
  pattern: [Move],
  other_starts: [Move],
  other_pattern: [Move],
) {
  require are_same(starts, other_starts), are_same(pattern, other_pattern)
  claim are_same(repeated(starts, pattern), repeated(other_starts, other_pattern))

  exchanging_loses_nothing(other_starts, other_pattern, pattern, starts)
}

pub proof fn repeating_commutes(a: [Move], b: [Move]) {
  claim are_same(repeated(a, b), repeated(b, a))

  exchanging_loses_nothing(a, b, b, a)
}

proof fn exchanging_loses_nothing(a: [Move], b: [Move], like_b: [Move], like_a: [Move]) {
  require are_same(a, like_a), are_same(b, like_b)
  claim every move in repeated(a, b) { repeated(like_b, like_a).has(move) } by {
    (x, y) = parts(a, b, move)
    repeated_has(like_b, like_a, y, x)
  }
}

pub proof fn repeating_associates(a: [Move], b: [Move], c: [Move]) {
  spec left = repeated(repeated(a, b), c)
  spec right = repeated(a, repeated(b, c))
  claim are_same(left, right)

  prove every move in left { right.has(move) } by {
    (xy, z) = parts(repeated(a, b), c, move)
    (x, y) = parts(a, b, xy)
    repeated_has(b, c, y, z)
  }

  prove every move in right { left.has(move) } by {
    (x, yz) = parts(a, repeated(b, c), move)
    (y, z) = parts(b, c, yz)
    repeated_has(repeated(a, b), c, x.plus(y), z)
  }
}

pub proof fn outer_two_commute(a: [Move], b: [Move], c: [Move]) {
  claim are_same(repeated(a, repeated(b, c)), repeated(b, repeated(a, c)))

  repeating_associates(a, b, c)
  repeating_commutes(a, b)
  repeating_the_same(repeated(a, b), c, repeated(b, a), c)
  repeating_associates(b, a, c)
}

pub proof fn inner_two_commute(a: [Move], b: [Move], c: [Move]) {
  claim are_same(repeated(repeated(a, b), c), repeated(repeated(a, c), b))

  repeating_associates(a, b, c)
  repeating_commutes(b, c)
  repeating_the_same(a, repeated(b, c), a, repeated(c, b))
  repeating_associates(a, c, b)
}

pub proof fn one_step_adds_nothing(starts: [Move], pattern: [Move]) {
  require pattern == [Move { source: 0, target: 0 }]
  claim repeated(starts, pattern) == starts
}

// If pieces cover each of two axes, then pieces that span both cover the two together.
pub proof fn covering_both(
  outer_starts: [Move],
  outer_piece: [Move],
  outer: [Move],
  inner_starts: [Move],
  inner_piece: [Move],
  inner: [Move],
) {
  spec outer_pieces = repeated(outer_starts, outer_piece)
  spec inner_pieces = repeated(inner_starts, inner_piece)

  require are_same(outer_pieces, outer), are_same(inner_pieces, inner)

  spec piece = repeated(outer_piece, inner_piece)
  claim are_same(repeated(repeated(outer_starts, inner_starts), piece), repeated(outer, inner))

  repeating_associates(outer_starts, inner_starts, piece)
  outer_two_commute(inner_starts, outer_piece, inner_piece)
  repeating_the_same(
    outer_starts,
    repeated(inner_starts, piece),
    outer_starts,
    repeated(outer_piece, inner_pieces),
  )
  repeating_associates(outer_starts, outer_piece, inner_pieces)
}

pub proof fn spaced_in_parts(count: Int, length: Int, source_stride: Int, target_stride: Int) {
  require count >= 1, length >= 1

  spec starts = spaced(count, length * source_stride, length * target_stride)
  spec each = spaced(length, source_stride, target_stride)
  claim repeated(starts, each) == spaced(count * length, source_stride, target_stride)

  // Move n is move n % length of part n / length.
  prove every n in 0..count * length {
    grid(starts, each)[n] == Move { source: n * source_stride, target: n * target_stride }
  }
}

// A piece has been moved if each of its parts has.
pub proof fn parts_make_the_piece<T: Exact>(
  from: Int,
  to: Int,
  starts: [Move],
  each: [Move],
  piece: [Move],
  source: [T],
  before: [T],
  after: [T],
) {
  require are_same(repeated(starts, each), piece)
  require carries_out(repeated(shifted(from, to, starts), each), source, before, after)
  claim carries_out(shifted(from, to, piece), source, before, after)

  origin = Move { source: from, target: to }
  shifting_the_starts(from, to, starts, each)
  from_one_start(origin, repeated(starts, each))
  repeating_the_same([origin], repeated(starts, each), [origin], piece)
  same_moves_are_carried_out(
    shifted(from, to, repeated(starts, each)),
    shifted(from, to, piece),
    source,
    before,
    after,
  )
}

// If no two moves lead to one position, each one's own element is there.
pub proof fn distinct_moves_all_arrive<T: Exact>(
  all: [Move],
  source: [T],
  before: [T],
  after: [T],
) {
  require carries_out(all, source, before, after)
  require every i in 0..all.size {
    every j in 0..i { all[i].target != all[j].target }
  }

  claim every move in all { is_copied(source, move.source, after, move.target) }
  claim every at in 0..after.size {
    identical(after[at], before[at]) or any move in all { move.target == at }
  }
}
