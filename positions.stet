// Where each of a view's elements is, if they're counted row by row, and the moves that would copy
// them. Plans and routes make their claims in these terms.

part proofs/positions

import ./arithmetic
import ./layouts { Layout }
import ./moves { Move }
import ./shapes
import ./views { Axis, View }

// Where element n of the view is in its buffer.
pub spec fn position(view: View, n: Int) -> Int { view.start + offset(view.axes, n) }

// How far that is from the start.
pub spec fn offset(axes: [Axis], n: Int) -> Int {
  claim if n == 0 { result == 0 }

  inner = axes.last() else return 0
  if inner.length == 0 { return 0 }
  offset(axes[..axes.size - 1], n / inner.length) + inner.at(n % inner.length)
}

// Works out the position of an element that the view has.
pub fn find_position(view: View, n: Int) -> Int {
  claim result == position(view, n)

  var found = view.start, rest = n
  for k, axis in reverse view.axes {
    // The axes before k add the rest.
    invariant found + offset(view.axes[..k], rest) == position(view, n)

    found += rest % axis.length * axis.stride
    rest /= axis.length
  }

  found
}

pub spec fn count(axes: [Axis]) -> Int {
  claim result >= 0
  claim if every axis in axes { axis.length >= 1 } { result >= 1 }

  inner = axes.last() else return 1
  count(axes[..axes.size - 1]) * inner.length
}

// Whether no two of the view's first `n` elements are in one position.
pub spec fn are_distinct(view: View, n: Int) -> Bool {
  every i in 0..n {
    every j in 0..i { position(view, i) != position(view, j) }
  }
}

// The moves that copy the view to a row-major target.
pub spec fn moves_for(view: View) -> [Move] {
  range_list(0, count(view.axes)).map(n => Move { source: position(view, n), target: n })
}

// The moves that copy it to the positions of another view of the same shape.
pub spec fn moves_between(from: View, to: View) -> [Move] {
  range_list(0, count(from.axes))
    .map(n => Move { source: position(from, n), target: position(to, n) })
}

// Whether the target is the view's elements, row by row, and nothing more.
pub spec fn is_result<T: Exact>(view: View, source: [T], target: [T]) -> Bool {
  target.size == count(view.axes)
    and every n in 0..target.size { moves.is_copied(source, position(view, n), target, n) }
}

// Whether two views of the same shape have every element in the same position.
internal fn coincide(a: View, b: View) -> Bool {
  proved require a.shape() == b.shape(), every axis in a.axes { axis.length >= 1 }
  claim result == every n in 0..count(a.axes) { position(a, n) == position(b, n) }

  proof equal_strides_give_equal_offsets(a.axes, b.axes)
  proof if every n in 0..count(a.axes) { position(a, n) == position(b, n) } {
    prove position(a, 0) == position(b, 0)
    equal_offsets_have_equal_strides(a.axes, b.axes)
  }

  for k, axis in a.axes {
    if axis.length > 1 and axis.stride != b.axes[k].stride { return false }
  }

  a.start == b.start
}
