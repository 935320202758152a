part of positions

pub proof fn count_is_product(view: [Axis]) {
  claim count(view) == shapes.product(views.shape_of(view))

  last = view.size - 1
  if last >= 0 { count_is_product(view[..last]) }
}

// `position` starts from the innermost axis, and this says the same from the outermost.
pub proof fn outer_axis_comes_first(view: [Axis], n: Int) {
  require view.size >= 1
  decreases view.size

  spec slab = count(view[1..])
  claim count(view) == view[0].length * slab
  claim if 0 <= n < count(view) and slab >= 1 {
    position(view, n) == view[0].at(n / slab) + position(view[1..], n % slab)
  }

  rest = view[..view.size - 1]
  length = view[rest.size].length
  if rest.size >= 1 {
    outer_axis_comes_first(rest, n / max(length, 1))
    rows = count(rest[1..])
    if 0 <= n < count(view) and slab >= 1 {
      quotient_bound(n, length, count(rest))
      row = n / length % rows
      division_is_unique(n, slab, n / length / rows, row * length + n % length)
    }
  }
}

pub proof fn positions_follow_chain(
  view: [Axis],
  shape: [Int],
  layout: Layout?,
  steps: [views.Step],
) {
  require views.stands_for(view, shape, layout, steps), every axis in view { axis.length >= 1 }
  claim every n in 0..count(view) {
    (layout?.start else 0) + position(view, n) == arithmetic.source_index(shape, layout, steps, n)
  } by {
    position_locates_nth_index(view, n)
  }

  claim if layout is some(given) {
    every n in 0..count(view) { given.covers(shape, given.start + position(view, n)) }
  }
}

proof fn position_locates_nth_index(view: [Axis], n: Int) {
  require every axis in view { axis.length >= 1 }
  decreases view.size

  spec index = arithmetic.nth_index(views.shape_of(view), n)
  claim position(view, n) == views.locate(view, index)

  last = view.size - 1
  if last >= 0 {
    views.last_axis_adds_its_share(view, index)
    position_locates_nth_index(view[..last], n / view[last].length)
  }
}

pub spec fn have_equal_strides(a: [Axis], b: [Axis]) -> Bool {
  a.size == b.size and every k, axis in a { axis.length == 1 or axis.stride == b[k].stride }
}

pub proof fn equal_strides_keep_the_gap(a: [Axis], b: [Axis]) {
  require views.shape_of(a) == views.shape_of(b), every axis in a { axis.length >= 1 }
  decreases a.size
  claim if have_equal_strides(a, b) {
    every n in 0..count(a) {
      position(a, n) - position(b, n) == position(a, 0) - position(b, 0)
    }
  }

  last = a.size - 1
  if last >= 0 and have_equal_strides(a, b) {
    equal_strides_keep_the_gap(a[..last], b[..last])
    prove a[last].length == b[last].length
  }
}

proof fn equal_positions_have_equal_strides(a: [Axis], b: [Axis], gap: Int) {
  require views.shape_of(a) == views.shape_of(b), every axis in a { axis.length >= 1 }
  require every n in 0..count(a) { position(a, n) - position(b, n) == gap }
  decreases a.size
  claim have_equal_strides(a, b)

  last = a.size - 1
  if last >= 0 {
    length = a[last].length
    outer_gap = gap - a[last].first + b[last].first
    prove every row in 0..count(a[..last]) {
      position(a[..last], row) - position(b[..last], row) == outer_gap
    } by {
      prove position(a, row * length) - position(b, row * length) == gap
    }

    equal_positions_have_equal_strides(a[..last], b[..last], outer_gap)
    if length > 1 { prove position(a, 1) - position(b, 1) == gap }
  }
}

pub proof fn moves_give_the_result<T: Exact>(view: [Axis], source: [T], before: [T], after: [T]) {
  require moves.carries_out(moves_for(view), source, before, after), after.size == count(view)
  claim is_result(view, source, after)

  all = moves_for(view)
  moves.distinct_moves_all_arrive(all, source, before, after)
}
