part of views

// Each axis steps over the whole of the next, and the last one's stride is `unit`.
spec fn is_dense(axes: [Axis], unit: Int) -> Bool {
  every k, axis in axes {
    axis.stride == if k + 1 < axes.size { axes[k + 1].stride * axes[k + 1].length } else { unit }
  }
}

proof fn dense_stands_for_no_steps(view: View, shape: [Int], unit: Int) {
  require view.start == 0, is_dense(view.axes, unit)
  require view.shape() == shape, unit == 1 or shape.has(0)
  claim stands_for(view, shape, none, [])

  prove every index: Index {
    if is_inside(shape, index.along) {
      locate(view.axes, index.along) == arithmetic.flat(shape, index.along)
    }
  } by {
    dense_is_row_major(view.axes, unit, index.along)
  }
}

pub proof fn layout_stands_for_no_steps(view: View, shape: [Int], layout: Layout) {
  require view.shape() == shape, view.start == layout.start
  require every k, axis in view.axes {
    axis.stride == layout.stride(k) or shape[k] == 1 or shape.has(0)
  }

  claim stands_for(view, shape, layout, [])

  prove every index: Index {
    if is_inside(shape, index.along) {
      layout.start + locate(view.axes, index.along) == layout.position(index.along)
        and layout.covers(shape, layout.position(index.along))
    }
  } by {
    sum_same(
      range_list(0, view.axes.size),
      k => share(view.axes, index.along, k),
      k => layout.share(index.along, k),
    )
    layouts.positions_are_covered(shape, layout, index.along)
  }
}

proof fn dense_is_row_major(axes: [Axis], unit: Int, index: [Int]) {
  require is_dense(axes, unit), index.size == axes.size
  decreases axes.size
  claim locate(axes, index) == unit * arithmetic.flat(shape_of(axes), index)

  last = axes.size - 1
  if last >= 0 {
    last_axis_adds_its_share(axes, index)
    prove shape_of(axes)[..last] == shape_of(axes[..last])
    dense_is_row_major(axes[..last], unit * axes[last].length, index[..last])
  }
}

pub proof fn last_axis_adds_its_share(axes: [Axis], index: [Int]) {
  require index.size == axes.size, axes.size >= 1

  spec last = axes.size - 1
  claim locate(axes, index) == locate(axes[..last], index[..last]) + axes[last].at(index[last])

  sum_same(
    range_list(0, last),
    k => share(axes, index, k),
    k => share(axes[..last], index[..last], k),
  )
}

pub proof fn step_extends_chain(
  shape: [Int],
  layout: Layout?,
  steps: [Step],
  step: Step,
  before: View,
  after: View,
) {
  require stands_for(before, shape, layout, steps), follows(step, before, after)
  claim stands_for(after, shape, layout, steps + [step])

  prove every index: Index {
    if is_inside(after.shape(), index.along) {
      position = after.start + locate(after.axes, index.along)
      position == arithmetic.followed_back(shape, layout, steps + [step], index.along)
        and (layout is not some(given) or given.covers(shape, position))
    }
  } by {
    step_keeps_location(step, before, after, index.along)
  }
}

proof fn step_keeps_location(step: Step, before: View, after: View, index: [Int]) {
  require follows(step, before, after), is_inside(after.shape(), index)

  spec earlier = index_before(step, before.shape(), index)
  claim is_inside(before.shape(), earlier)
  claim after.start + locate(after.axes, index) == before.start + locate(before.axes, earlier)

  unfold index_before(step, before.shape(), index)
  axes = range_list(0, index.size)
  was = axes.map(k => share(before.axes, earlier, k))
  now = axes.map(k => share(after.axes, index, k))
  prove locate(before.axes, earlier) == was.sum() and locate(after.axes, index) == now.sum()
  if step is :permute(order) {
    pigeonhole_in_range(order, axis => axis, 0, order.size)
    prove every k, axis in order { earlier[axis] == index[k] }
    reordering_is_permutation(order, was, now)
  } else {
    if step is :swap(a, b) {
      prove now == was.with_item_at(a, was[b]).with_item_at(b, was[a])
    } else if step is :reverse(axis) | :slice(axis, _, _) {
      prove now == was.with_item_at(axis, was[axis] + before.start - after.start)
    } else {
      prove now == was
    }
  }
}

pub proof fn step_adds_no_elements(step: Step, shape: [Int]) {
  require fits(step, shape), every length in shape { length >= 0 }
  claim shapes.product(shape_after(step, shape)) <= shapes.product(shape)

  after = shape_after(step, shape)
  if step is :swap(_, _) { shapes.order_keeps_product(after, shape) }
  if step is :permute(order) { reordering_is_permutation(order, shape, after) }

  // These only shorten an axis.
  if step is :slice(axis, _, _) | :every_nth(axis, _) {
    shapes.shortening_lowers_product(shape, axis, after[axis])
  }
}

proof fn reordering_is_permutation(order: [Int], before: [Int], after: [Int]) {
  require lists_each_axis_once(order, before.size), after.size == before.size
  require every k, axis in order { after[k] == before[axis] }
  claim is_permutation(after, before)

  axes = range_list(0, before.size)
  order_is_permutation(order)
  permutation_map(order, axes, axis => before.get(axis) else 0)
  prove order.map(axis => before.get(axis) else 0) == after
}

proof fn order_is_permutation(order: [Int]) {
  require lists_each_axis_once(order, order.size)
  claim is_permutation(order, range_list(0, order.size))

  axes = range_list(0, order.size)
  pigeonhole_in_range(order, axis => axis, 0, order.size)
  prove every axis in order + axes { order.count_of(axis) == axes.count_of(axis) } by {
    prove 0 <= axis < order.size and axes[axis] == axis
  }
}
