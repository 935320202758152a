part of positions

pub proof fn count_is_product(axes: [Axis]) {
  claim count(axes) == shapes.product(views.shape_of(axes))

  last = axes.size - 1
  if last >= 0 { count_is_product(axes[..last]) }
}

// `offset` starts from the innermost axis, and this says the same from the outermost.
pub proof fn outer_axis_comes_first(axes: [Axis], n: Int) {
  require axes.size >= 1
  decreases axes.size

  spec slab = count(axes[1..])
  claim count(axes) == axes[0].length * slab
  claim if 0 <= n < count(axes) and slab >= 1 {
    offset(axes, n) == axes[0].at(n / slab) + offset(axes[1..], n % slab)
  }

  rest = axes[..axes.size - 1]
  length = axes[rest.size].length
  if rest.size >= 1 {
    outer_axis_comes_first(rest, n / max(length, 1))
    rows = count(rest[1..])
    if 0 <= n < count(axes) and slab >= 1 {
      quotient_bound(n, length, count(rest))
      row = n / length % rows
      division_is_unique(n, slab, n / length / rows, row * length + n % length)
    }
  }
}

pub proof fn positions_follow_chain(
  view: View,
  shape: [Int],
  layout: Layout?,
  steps: [views.Step],
) {
  require views.stands_for(view, shape, layout, steps), every axis in view.axes { axis.length >= 1 }
  claim every n in 0..count(view.axes) {
    position(view, n) == arithmetic.source_index(shape, layout, steps, n)
  } by {
    offset_locates_nth_index(view.axes, n)
  }

  claim if layout is some(given) {
    every n in 0..count(view.axes) { given.covers(shape, position(view, n)) }
  }
}

proof fn offset_locates_nth_index(axes: [Axis], n: Int) {
  require every axis in axes { axis.length >= 1 }
  decreases axes.size

  spec index = arithmetic.nth_index(views.shape_of(axes), n)
  claim offset(axes, n) == views.locate(axes, index)

  last = axes.size - 1
  if last >= 0 {
    views.last_axis_adds_its_share(axes, index)
    offset_locates_nth_index(axes[..last], n / axes[last].length)
  }
}

pub spec fn have_equal_strides(a: [Axis], b: [Axis]) -> Bool {
  a.size == b.size and every k, axis in a { axis.length == 1 or axis.stride == b[k].stride }
}

pub proof fn equal_strides_give_equal_offsets(a: [Axis], b: [Axis]) {
  require views.shape_of(a) == views.shape_of(b), every axis in a { axis.length >= 1 }
  decreases a.size
  claim if have_equal_strides(a, b) {
    every n in 0..count(a) { offset(a, n) == offset(b, n) }
  }

  last = a.size - 1
  if last >= 0 and have_equal_strides(a, b) {
    equal_strides_give_equal_offsets(a[..last], b[..last])
  }
}

proof fn equal_offsets_have_equal_strides(a: [Axis], b: [Axis]) {
  require views.shape_of(a) == views.shape_of(b), every axis in a { axis.length >= 1 }
  require every n in 0..count(a) { offset(a, n) == offset(b, n) }
  decreases a.size
  claim have_equal_strides(a, b)

  last = a.size - 1
  if last >= 0 {
    length = a[last].length
    prove every row in 0..count(a[..last]) { offset(a[..last], row) == offset(b[..last], row) } by {
      prove offset(a, row * length) == offset(b, row * length)
    }

    equal_offsets_have_equal_strides(a[..last], b[..last])
    if length > 1 { prove offset(a, 1) == offset(b, 1) }
  }
}

pub proof fn moves_give_the_result<T: Exact>(view: View, source: [T], before: [T], after: [T]) {
  require moves.carries_out(moves_for(view), source, before, after), after.size == count(view.axes)
  claim is_result(view, source, after)

  // No two of the moves lead to one position, so none is overwritten.
  moves.distinct_moves_all_arrive(moves_for(view), source, before, after)
}
