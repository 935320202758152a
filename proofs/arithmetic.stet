part of arithmetic

// No chain takes one element of a dense source twice.
pub proof fn dense_sources_differ(shape: [Int], steps: [Step], i: Int, j: Int) {
  require all_fit(shape, steps), every length in result_shape(shape, steps) { length >= 1 }
  require 0 <= j < i < shapes.product(result_shape(shape, steps))
  claim source_index(shape, none, steps, i) != source_index(shape, none, steps, j)

  after = result_shape(shape, steps)
  flat_undoes_nth_index(after, i)
  flat_undoes_nth_index(after, j)  // So the two elements' indexes differ.
  chain_keeps_indexes_apart(shape, steps, nth_index(after, i), nth_index(after, j))
}

proof fn chain_keeps_indexes_apart(shape: [Int], steps: [Step], a: [Int], b: [Int]) {
  require all_fit(shape, steps), a != b
  require is_inside(result_shape(shape, steps), a), is_inside(result_shape(shape, steps), b)
  decreases steps.size
  claim followed_back(shape, none, steps, a) != followed_back(shape, none, steps, b)

  if steps.last() is some(last) {
    earlier = steps[..steps.size - 1]
    before = result_shape(shape, earlier)
    step_keeps_indexes_apart(last, before, a, b)
    chain_keeps_indexes_apart(
      shape,
      earlier,
      index_before(last, before, a),
      index_before(last, before, b),
    )
  } else {
    flat_keeps_indexes_apart(shape, a, b)
  }
}

proof fn step_keeps_indexes_apart(step: Step, shape: [Int], a: [Int], b: [Int]) {
  require fits(step, shape), a != b
  require is_inside(shape_after(step, shape), a), is_inside(shape_after(step, shape), b)

  spec (x, y) = (index_before(step, shape, a), index_before(step, shape, b))
  claim is_inside(shape, x) and is_inside(shape, y) and x != y

  if step is :permute(order) {
    pigeonhole_in_range(order, axis => axis, 0, order.size)
    prove every k, axis in order { x[axis] == a[k] and y[axis] == b[k] }
  }
}

proof fn flat_keeps_indexes_apart(shape: [Int], a: [Int], b: [Int]) {
  require is_inside(shape, a), is_inside(shape, b)
  decreases shape.size
  claim flat(shape, a) != flat(shape, b) or a == b

  last = shape.size - 1
  if last >= 0 {
    flat_keeps_indexes_apart(shape[..last], a[..last], b[..last])
  }
}
