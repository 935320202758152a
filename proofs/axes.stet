part of axes

proof fn targets_follow_layout(to: View, shape: [Int], layout: Layout) {
  require views.stands_for(to, shape, layout, []), layout.target_problem(shape) is none
  require every length in shape { length >= 1 }

  spec count = shapes.product(shape)
  claim every i in 0..count {
    positions.position(to, i) == layout.position(arithmetic.nth_index(shape, i))
      and 0 <= positions.position(to, i) < layout.size_needed(shape)
  }

  claim every i in 0..count {
    every j in 0..i { positions.position(to, i) != positions.position(to, j) }
  }

  positions.count_is_product(to.axes)
  positions.positions_follow_chain(to, shape, layout, [])
  prove every i in 0..count {
    positions.position(to, i) == layout.position(arithmetic.nth_index(shape, i))
  }

  prove every i in 0..count {
    every j in 0..i { positions.position(to, i) != positions.position(to, j) }
  } by {
    arithmetic.flat_undoes_nth_index(shape, i)
    arithmetic.flat_undoes_nth_index(shape, j)  // So the two elements' indexes differ.
    layouts.spread_out_positions_differ(
      shape,
      layout,
      arithmetic.nth_index(shape, i),
      arithmetic.nth_index(shape, j),
    )
  }
}

proof fn dense_positions_count_up(to: View, shape: [Int]) {
  require views.stands_for(to, shape, none, []), every length in shape { length >= 1 }
  claim every i in 0..shapes.product(shape) { positions.position(to, i) == i }

  positions.count_is_product(to.axes)
  positions.positions_follow_chain(to, shape, none, [])
  prove every i in 0..shapes.product(shape) { positions.position(to, i) == i } by {
    arithmetic.flat_undoes_nth_index(shape, i)
  }
}

proof fn dense_view_is_distinct(view: View, shape: [Int], steps: [Step]) {
  spec count = shapes.product(result_shape(shape, steps))

  require all_fit(shape, steps), every length in result_shape(shape, steps) { length >= 1 }
  require every i in 0..count {
    positions.position(view, i) == arithmetic.source_index(shape, none, steps, i)
  }

  claim positions.are_distinct(view, count)

  prove every i in 0..count {
    every j in 0..i { positions.position(view, i) != positions.position(view, j) }
  } by {
    arithmetic.dense_sources_differ(shape, steps, i, j)
  }
}

proof fn spread_out_view_is_distinct(view: View, shape: [Int], layout: Layout) {
  require view.shape() == shape, every length in shape { length >= 1 }
  require layout.target_problem(shape) is none
  require layout.start == view.start,
    every k, stride in layout.strides { stride == view.axes[k].stride }
  claim positions.are_distinct(view, shapes.product(shape))

  views.layout_stands_for_no_steps(view, shape, layout)
  targets_follow_layout(view, shape, layout)
}
