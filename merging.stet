// Merges the axes of a view that stay adjacent, so that what's left is as few and as long as it can
// be. Chains that differ but have the same effect then end in the same view.

import ./arithmetic
import ./layouts { Layout }
import ./moves { Move }
import ./shapes
import ./views { Axis }

// Where element n of the view is in the source, if the view's elements are counted row by row.
pub spec fn position(view: [Axis], n: Int) -> Int {
  inner = view.last() else return 0
  if inner.length == 0 { return 0 }
  position(view[..view.size - 1], n / inner.length) + inner.at(n % inner.length)
}

// Works that out, for an element that the view has.
pub fn find_position(view: [Axis], n: Int) -> Int {
  claim result == position(view, n)

  var found = 0, rest = n
  for k, axis in reverse view {
    // The axes before k add the rest.
    invariant found + position(view[..k], rest) == position(view, n)

    found += axis.first + rest % axis.length * axis.stride
    rest /= axis.length
  }

  found
}

pub spec fn count(view: [Axis]) -> Int {
  claim result >= 0
  claim if every axis in view { axis.length >= 1 } { result >= 1 }

  inner = view.last() else return 1
  count(view[..view.size - 1]) * inner.length
}

// Whether no two of the view's first `n` elements are in one position.
pub spec fn are_distinct(view: [Axis], n: Int) -> Bool {
  every i in 0..n {
    every j in 0..i { position(view, i) != position(view, j) }
  }
}

// The moves that copy the view to a row-major target.
pub spec fn moves_for(view: [Axis]) -> [Move] {
  range_list(0, count(view)).map(n => Move { source: position(view, n), target: n })
}

// The moves that copy it to the positions of another view of the same shape.
pub spec fn moves_between(from: [Axis], to: [Axis]) -> [Move] {
  range_list(0, count(from)).map(n => Move { source: position(from, n), target: position(to, n) })
}

// Whether the target is the view's elements, row by row, and nothing more.
pub spec fn is_result<T: Exact>(view: [Axis], source: [T], target: [T]) -> Bool {
  target.size == count(view)
    and every n in 0..target.size { moves.is_copied(source, position(view, n), target, n) }
}

// The result has at least one axis, and one of length 1 only if that's all there is.
internal fn merge(view: [Axis]) -> List<Axis> {
  proved require every axis in view { axis.length >= 1 }
  claim is_merged(result)
  claim count(result) == count(view)
  claim every n in 0..count(view) { position(result, n) == position(view, n) }

  var merged: List<Axis> = [Axis { length: 1, stride: 1 }]
  for done, inner in view {
    // The merged axes stand for the ones that are done.
    invariant is_merged(merged) and count(merged) == count(view[..done])
    invariant every n in 0..count(merged) { position(merged, n) == position(view[..done], n) }

    spec before = merged
    proof appending_keeps_positions(before, view[..done], inner)
    last = merged.size - 1
    if join(merged[last], inner) is some(joined) {
      proof joining_keeps_positions(before[..last], before[last], inner, joined)
      merged[last] = joined
    } else {
      merged.push(inner)
    }
  }

  merged
}

// Returns one axis that visits the same positions as these two, in the same order, if there is one.
fn join(outer: Axis, inner: Axis) -> Axis? {
  first = outer.first + inner.first
  if inner.length == 1 { return Axis { ..outer, first } }
  if outer.length == 1 or inner.stride.checked_mul(inner.length) == outer.stride {
    return Axis { length: outer.length * inner.length, first, stride: inner.stride }
  }

  none
}

// Whether the view is the whole of a source with this many elements, in the source's own order.
internal fn is_identity(view: [Axis], source_count: Int) -> Bool {
  require source_count >= 1
  proved require is_merged(view)
  claim result
    == (count(view) == source_count and every n in 0..source_count { position(view, n) == n })

  proof if every n in 0..count(view) { position(view, n) == n } { identity_is_one_axis(view) }
  view == [Axis { length: source_count, first: 0, stride: 1 }]
}

// Whether two views of the same shape have every element in the same position.
internal fn coincide(a: [Axis], b: [Axis]) -> Bool {
  proved require views.shape_of(a) == views.shape_of(b), every axis in a { axis.length >= 1 }
  claim result == every n in 0..count(a) { position(a, n) == position(b, n) }

  proof equal_strides_keep_the_gap(a, b)
  proof if every n in 0..count(a) { position(a, n) == position(b, n) } {
    equal_positions_have_equal_strides(a, b, 0)
  }

  for k, axis in a {
    if axis.length > 1 and axis.stride != b[k].stride { return false }
  }

  find_position(a, 0) == find_position(b, 0)
}

pub spec fn is_merged(view: [Axis]) -> Bool {
  view.size >= 1
    and (every axis in view {
      axis.length >= 2 or (view.size == 1 and axis.length == 1 and axis.stride == 1)
    })
    and are_apart(view)
}

// Whether no axis carries on from where the next one ends.
pub spec fn are_apart(view: [Axis]) -> Bool {
  every k in 1..view.size { view[k - 1].stride != view[k].stride * view[k].length }
}

pub proof fn count_is_product(view: [Axis]) {
  claim count(view) == shapes.product(views.shape_of(view))

  last = view.size - 1
  if last >= 0 { count_is_product(view[..last]) }
}

// `position` starts from the innermost axis, and this says the same from the outermost.
pub proof fn outer_axis_comes_first(view: [Axis], n: Int) {
  require view.size >= 1
  decreases view.size

  spec slab = count(view[1..])
  claim count(view) == view[0].length * slab
  claim if 0 <= n < count(view) and slab >= 1 {
    position(view, n) == view[0].at(n / slab) + position(view[1..], n % slab)
  }

  rest = view[..view.size - 1]
  length = view[rest.size].length
  if rest.size >= 1 {
    outer_axis_comes_first(rest, n / max(length, 1))
    rows = count(rest[1..])
    if 0 <= n < count(view) and slab >= 1 {
      quotient_bound(n, length, count(rest))
      row = n / length % rows
      division_is_unique(n, slab, n / length / rows, row * length + n % length)
    }
  }
}

pub proof fn positions_follow_chain(
  view: [Axis],
  shape: [Int],
  layout: Layout?,
  steps: [views.Step],
) {
  require views.stands_for(view, shape, layout, steps), every axis in view { axis.length >= 1 }
  claim every n in 0..count(view) {
    (layout?.start else 0) + position(view, n) == arithmetic.source_index(shape, layout, steps, n)
  } by {
    position_locates_nth_index(view, n)
  }

  claim if layout is some(given) {
    every n in 0..count(view) { given.covers(shape, given.start + position(view, n)) }
  }
}

proof fn position_locates_nth_index(view: [Axis], n: Int) {
  require every axis in view { axis.length >= 1 }
  decreases view.size

  spec index = arithmetic.nth_index(views.shape_of(view), n)
  claim position(view, n) == views.locate(view, index)

  last = view.size - 1
  if last >= 0 {
    views.last_axis_adds_its_share(view, index)
    position_locates_nth_index(view[..last], n / view[last].length)
  }
}

proof fn appending_keeps_positions(a: [Axis], b: [Axis], inner: Axis) {
  require inner.length >= 1, count(a) == count(b)
  require every n in 0..count(a) { position(a, n) == position(b, n) }
  claim count(a + [inner]) == count(b + [inner])
  claim every n in 0..count(a + [inner]) { position(a + [inner], n) == position(b + [inner], n) }
}

proof fn joining_keeps_positions(rest: [Axis], outer: Axis, inner: Axis, joined: Axis) {
  require outer.length >= 1, inner.length >= 1
  require joined.length == outer.length * inner.length, joined.first == outer.first + inner.first
  require inner.length == 1 or joined.stride == inner.stride
  require outer.length == 1 or joined.stride * inner.length == outer.stride

  spec one = rest + [joined]
  spec two = rest + [outer] + [inner]
  claim count(one) == count(two)
  claim every n in 0..count(two) { position(one, n) == position(two, n) }

  prove every n in 0..count(two) { position(one, n) == position(two, n) } by {
    spec i = n / inner.length % outer.length
    spec j = n % inner.length
    spec above = n / inner.length / outer.length
    division_is_unique(n, joined.length, above, i * inner.length + j)
    prove joined.at(i * inner.length + j) == outer.at(i) + inner.at(j)
  }
}

// A merged view that leaves every element in its place has only one form.
proof fn identity_is_one_axis(view: [Axis]) {
  require is_merged(view), every n in 0..count(view) { position(view, n) == n }
  claim view.size == 1 and view[0].first == 0 and view[0].stride == 1

  rest = view[..view.size - 1]
  inner = view[view.size - 1]
  if inner.length >= 2 { stride_is_first_gap(view) }
  if rest.size >= 1 {
    // The axis before would have a stride of inner.length, and so would have been merged.
    stride_is_first_gap(rest)
    prove inner.length < count(view)
    prove position(view, inner.length) == position(rest, 1) + inner.first
  }
}

proof fn stride_is_first_gap(view: [Axis]) {
  require view.size >= 1, every axis in view { axis.length >= 2 }
  claim count(view) >= 2
  claim position(view, 1) - position(view, 0) == view[view.size - 1].stride
}

pub spec fn have_equal_strides(a: [Axis], b: [Axis]) -> Bool {
  a.size == b.size and every k, axis in a { axis.length == 1 or axis.stride == b[k].stride }
}

pub proof fn equal_strides_keep_the_gap(a: [Axis], b: [Axis]) {
  require views.shape_of(a) == views.shape_of(b), every axis in a { axis.length >= 1 }
  decreases a.size
  claim if have_equal_strides(a, b) {
    every n in 0..count(a) {
      position(a, n) - position(b, n) == position(a, 0) - position(b, 0)
    }
  }

  last = a.size - 1
  if last >= 0 and have_equal_strides(a, b) {
    equal_strides_keep_the_gap(a[..last], b[..last])
    prove a[last].length == b[last].length
  }
}

proof fn equal_positions_have_equal_strides(a: [Axis], b: [Axis], gap: Int) {
  require views.shape_of(a) == views.shape_of(b), every axis in a { axis.length >= 1 }
  require every n in 0..count(a) { position(a, n) - position(b, n) == gap }
  decreases a.size
  claim have_equal_strides(a, b)

  last = a.size - 1
  if last >= 0 {
    length = a[last].length
    outer_gap = gap - a[last].first + b[last].first
    prove every row in 0..count(a[..last]) {
      position(a[..last], row) - position(b[..last], row) == outer_gap
    } by {
      prove position(a, row * length) - position(b, row * length) == gap
    }

    equal_positions_have_equal_strides(a[..last], b[..last], outer_gap)
    if length > 1 { prove position(a, 1) - position(b, 1) == gap }
  }
}

pub proof fn moves_give_the_result<T: Exact>(view: [Axis], source: [T], before: [T], after: [T]) {
  require moves.carries_out(moves_for(view), source, before, after), after.size == count(view)
  claim is_result(view, source, after)

  all = moves_for(view)
  moves.distinct_moves_all_arrive(all, source, before, after)
}
