part of views

pub proof fn step_gives_its_shape(step: Step, before: [Axis], after: [Axis]) {
  require follows(step, before, after)
  claim shape_of(after) == shape_after(step, shape_of(before))

  unfold shape_after(step, shape_of(before))
  if step is :every_nth(axis, n) {
    (was, now) = (before[axis].length, after[axis].length)
    division_is_unique(was + n - 1, n, now, was + n - 1 - now * n)
  }
}

pub proof fn step_adds_no_elements(step: Step, shape: [Int]) {
  require fits(step, shape), every length in shape { length >= 0 }
  claim shapes.product(shape_after(step, shape)) <= shapes.product(shape)

  after = shape_after(step, shape)
  unfold shape_after(step, shape)
  if step is :swap(_, _) { shapes.order_keeps_product(after, shape) }
  if step is :permute(order) {
    axes = range_list(0, shape.size)
    order_is_permutation(order)
    permutation_map(order, axes, axis => shape.get(axis) else 0)
    prove axes.map(axis => shape.get(axis) else 0) == shape
    prove order.map(axis => shape.get(axis) else 0) == after
    shapes.order_keeps_product(after, shape)
  }

  if step is :slice(axis, _, _) | :every_nth(axis, _) {
    shapes.shortening_lowers_product(shape, axis, after[axis])
  }
}

proof fn order_is_permutation(order: [Int]) {
  require lists_each_axis_once(order, order.size)
  claim is_permutation(order, range_list(0, order.size))

  axes = range_list(0, order.size)
  pigeonhole_in_range(order, axis => axis, 0, order.size)
  prove every axis in order + axes { order.count_of(axis) == axes.count_of(axis) } by {
    prove 0 <= axis < order.size and axes[axis] == axis
    counted_once(order, axis)
    counted_once(axes, axis)
  }
}

proof fn counted_once(order: [Int], axis: Int) {
  require order.all_distinct(k => k)
  claim order.count_of(axis) == if order.has(axis) { 1 } else { 0 }

  if order.size > 0 { counted_once(order[..order.size - 1], axis) }
}
