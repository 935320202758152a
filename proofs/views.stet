part of views

// Each axis steps over the whole of the next, and the last one's stride is `unit`.
spec fn is_dense(view: [Axis], unit: Int) -> Bool {
  every k, axis in view {
    axis.first == 0
      and axis.stride
        == if k + 1 < view.size { view[k + 1].stride * view[k + 1].length } else { unit }
  }
}

proof fn dense_stands_for_no_steps(view: [Axis], shape: [Int], unit: Int) {
  require is_dense(view, unit), shape_of(view) == shape, unit == 1 or shape.has(0)
  claim stands_for(view, shape, none, [])

  prove every index: Index {
    if is_inside(shape, index.along) {
      locate(view, index.along) == arithmetic.flat(shape, index.along)
    }
  } by {
    dense_is_row_major(view, unit, index.along)
  }
}

pub proof fn layout_stands_for_no_steps(view: [Axis], shape: [Int], layout: Layout) {
  require shape_of(view) == shape
  require every k, axis in view {
    axis.first == 0 and (axis.stride == layout.stride(k) or shape[k] == 1 or shape.has(0))
  }

  claim stands_for(view, shape, layout, [])

  prove every index: Index {
    if is_inside(shape, index.along) {
      layout.start + locate(view, index.along) == layout.position(index.along)
        and layout.covers(shape, layout.position(index.along))
    }
  } by {
    sum_same(
      range_list(0, view.size),
      k => share(view, index.along, k),
      k => layout.share(index.along, k),
    )
    layouts.positions_are_covered(shape, layout, index.along)
  }
}

proof fn dense_is_row_major(view: [Axis], unit: Int, index: [Int]) {
  require is_dense(view, unit), index.size == view.size
  decreases view.size
  claim locate(view, index) == unit * arithmetic.flat(shape_of(view), index)

  last = view.size - 1
  if last >= 0 {
    last_axis_adds_its_share(view, index)
    prove shape_of(view)[..last] == shape_of(view[..last])
    dense_is_row_major(view[..last], unit * view[last].length, index[..last])
  }
}

pub proof fn last_axis_adds_its_share(view: [Axis], index: [Int]) {
  require index.size == view.size, view.size >= 1

  spec last = view.size - 1
  claim locate(view, index) == locate(view[..last], index[..last]) + view[last].at(index[last])

  sum_same(
    range_list(0, last),
    k => share(view, index, k),
    k => share(view[..last], index[..last], k),
  )
}

pub proof fn step_extends_chain(
  shape: [Int],
  layout: Layout?,
  steps: [Step],
  step: Step,
  before: [Axis],
  after: [Axis],
) {
  require stands_for(before, shape, layout, steps), follows(step, before, after)
  claim stands_for(after, shape, layout, steps + [step])

  prove every index: Index {
    if is_inside(shape_of(after), index.along) {
      position = (layout?.start else 0) + locate(after, index.along)
      position == arithmetic.followed_back(shape, layout, steps + [step], index.along)
        and (layout is not some(given) or given.covers(shape, position))
    }
  } by {
    step_keeps_location(step, before, after, index.along)
  }
}

proof fn step_keeps_location(step: Step, before: [Axis], after: [Axis], index: [Int]) {
  require follows(step, before, after), is_inside(shape_of(after), index)

  spec earlier = index_before(step, shape_of(before), index)
  claim is_inside(shape_of(before), earlier)
  claim locate(after, index) == locate(before, earlier)

  unfold index_before(step, shape_of(before), index)
  axes = range_list(0, index.size)
  was = axes.map(k => share(before, earlier, k))
  now = axes.map(k => share(after, index, k))
  prove locate(before, earlier) == was.sum() and locate(after, index) == now.sum()
  if step is :permute(order) {
    pigeonhole_in_range(order, axis => axis, 0, order.size)
    prove every k, axis in order { earlier[axis] == index[k] }
    reordering_is_permutation(order, was, now)
  } else {
    if step is :swap(a, b) {
      prove now == was.with_item_at(a, was[b]).with_item_at(b, was[a])
    } else {
      prove now == was
    }
  }
}

pub proof fn step_adds_no_elements(step: Step, shape: [Int]) {
  require fits(step, shape), every length in shape { length >= 0 }
  claim shapes.product(shape_after(step, shape)) <= shapes.product(shape)

  after = shape_after(step, shape)
  if step is :swap(_, _) { shapes.order_keeps_product(after, shape) }
  if step is :permute(order) { reordering_is_permutation(order, shape, after) }

  // These only shorten an axis.
  if step is :slice(axis, _, _) | :every_nth(axis, _) {
    shapes.shortening_lowers_product(shape, axis, after[axis])
  }
}

proof fn reordering_is_permutation(order: [Int], before: [Int], after: [Int]) {
  require lists_each_axis_once(order, before.size), after.size == before.size
  require every k, axis in order { after[k] == before[axis] }
  claim is_permutation(after, before)

  axes = range_list(0, before.size)
  order_is_permutation(order)
  permutation_map(order, axes, axis => before.get(axis) else 0)
  prove order.map(axis => before.get(axis) else 0) == after
}

proof fn order_is_permutation(order: [Int]) {
  require lists_each_axis_once(order, order.size)
  claim is_permutation(order, range_list(0, order.size))

  axes = range_list(0, order.size)
  pigeonhole_in_range(order, axis => axis, 0, order.size)
  prove every axis in order + axes { order.count_of(axis) == axes.count_of(axis) } by {
    prove 0 <= axis < order.size and axes[axis] == axis
  }
}
