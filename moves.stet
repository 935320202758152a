// The terms in which a copy is proved right. A kernel claims to carry out a list of moves, and a
// route claims that its kernel's moves, taken together, are just those that its view calls for.

part proofs/moves

// An element is copied from this position in the source to this one in the target.
pub spec data Move { source: Int, target: Int }

pub spec fn Move.plus(self, other: Move) -> Move {
  Move { source: @source + other.source, target: @target + other.target }
}

// Evenly spaced moves, which start at position 0 of both arrays.
pub spec fn spaced(length: Int, source_stride: Int, target_stride: Int) -> [Move] {
  range_list(0, length).map(i => Move { source: i * source_stride, target: i * target_stride })
}

pub spec fn shifted(from: Int, to: Int, pattern: [Move]) -> [Move] {
  pattern.map(step => Move { source: from + step.source, target: to + step.target })
}

// The pattern, repeated from each start.
pub spec fn repeated(starts: [Move], pattern: [Move]) -> [Move] {
  opaque

  claim result.size == starts.size * pattern.size

  range_list(0, starts.size * pattern.size)
    .map(n => starts[n / pattern.size].plus(pattern[n % pattern.size]))
}

// The same, for a kernel's proof, which needs to know each move.
pub spec fn grid(starts: [Move], pattern: [Move]) -> [Move] {
  claim every n in 0..result.size {
    result[n] == starts[n / pattern.size].plus(pattern[n % pattern.size])
  }

  unfold repeated(starts, pattern)
  repeated(starts, pattern)
}

// Whether they're the same moves, in any order and any number of times each.
pub spec fn are_same(a: [Move], b: [Move]) -> Bool {
  opaque

  claim if a == b { result }

  (every move in a { b.has(move) }) and every move in b { a.has(move) }
}

// Whether each position that the moves lead to has an element that they bring, and the rest of the
// target is as it was.
pub spec fn carries_out<T: Exact>(moves: [Move], source: [T], before: [T], after: [T]) -> Bool {
  opaque

  claim if result { after.size == before.size }
  claim if moves.is_empty() and identical(after, before) { result }

  after.size == before.size
    and (every move in moves { has_arrived(moves, source, after, move.target) })
    and every to in 0..after.size {
      identical(after[to], before[to]) or has_arrived(moves, source, after, to)
    }
}

pub spec fn has_arrived<T: Exact>(moves: [Move], source: [T], target: [T], to: Int) -> Bool {
  any move in moves {
    move.target == to and is_copied(source, move.source, target, to)
  }
}

pub spec fn is_copied<T: Exact>(source: [T], from: Int, target: [T], to: Int) -> Bool {
  0 <= from < source.size and 0 <= to < target.size and identical(target[to], source[from])
}

// Whether nothing has changed outside start..end.
pub spec fn only_changes<T: Exact>(start: Int, end: Int, before: [T], after: [T]) -> Bool {
  after.size == before.size
    and every to in 0..after.size { start <= to < end or identical(after[to], before[to]) }
}
