// Where each of a view's elements is, if they're counted row by row, and the moves that would copy
// them. Plans and routes make their claims in these terms.

part proofs/positions

import ./arithmetic
import ./layouts { Layout }
import ./moves { Move }
import ./shapes
import ./views { Axis }

// Where element n of the view is in the source, if the view's elements are counted row by row.
pub spec fn position(view: [Axis], n: Int) -> Int {
  inner = view.last() else return 0
  if inner.length == 0 { return 0 }
  position(view[..view.size - 1], n / inner.length) + inner.at(n % inner.length)
}

// Works that out, for an element that the view has.
pub fn find_position(view: [Axis], n: Int) -> Int {
  claim result == position(view, n)

  var found = 0, rest = n
  for k, axis in reverse view {
    // The axes before k add the rest.
    invariant found + position(view[..k], rest) == position(view, n)

    found += axis.first + rest % axis.length * axis.stride
    rest /= axis.length
  }

  found
}

pub spec fn count(view: [Axis]) -> Int {
  claim result >= 0
  claim if every axis in view { axis.length >= 1 } { result >= 1 }

  inner = view.last() else return 1
  count(view[..view.size - 1]) * inner.length
}

// Whether no two of the view's first `n` elements are in one position.
pub spec fn are_distinct(view: [Axis], n: Int) -> Bool {
  every i in 0..n {
    every j in 0..i { position(view, i) != position(view, j) }
  }
}

// The moves that copy the view to a row-major target.
pub spec fn moves_for(view: [Axis]) -> [Move] {
  range_list(0, count(view)).map(n => Move { source: position(view, n), target: n })
}

// The moves that copy it to the positions of another view of the same shape.
pub spec fn moves_between(from: [Axis], to: [Axis]) -> [Move] {
  range_list(0, count(from)).map(n => Move { source: position(from, n), target: position(to, n) })
}

// Whether the target is the view's elements, row by row, and nothing more.
pub spec fn is_result<T: Exact>(view: [Axis], source: [T], target: [T]) -> Bool {
  target.size == count(view)
    and every n in 0..target.size { moves.is_copied(source, position(view, n), target, n) }
}

// Whether two views of the same shape have every element in the same position.
internal fn coincide(a: [Axis], b: [Axis]) -> Bool {
  proved require views.shape_of(a) == views.shape_of(b), every axis in a { axis.length >= 1 }
  claim result == every n in 0..count(a) { position(a, n) == position(b, n) }

  proof equal_strides_keep_the_gap(a, b)
  proof if every n in 0..count(a) { position(a, n) == position(b, n) } {
    equal_positions_have_equal_strides(a, b, 0)
  }

  for k, axis in a {
    if axis.length > 1 and axis.stride != b[k].stride { return false }
  }

  find_position(a, 0) == find_position(b, 0)
}
