part of axes

proof fn targets_follow_layout(window: [Axis], to: [Axis], shape: [Int], layout: Layout) {
  require views.stands_for(window, shape, layout, []), layout.target_problem(shape) is none
  require every length in shape { length >= 1 }
  require to.size == window.size + 1, to[..window.size] == window
  require to[window.size].length == 1, to[window.size].first == layout.start

  spec count = shapes.product(shape)
  claim every i in 0..count {
    positions.position(to, i) == layout.position(arithmetic.nth_index(shape, i))
      and 0 <= positions.position(to, i) < layout.size_needed(shape)
  }

  claim every i in 0..count {
    every j in 0..i { positions.position(to, i) != positions.position(to, j) }
  }

  positions.count_is_product(window)
  positions.positions_follow_chain(window, shape, layout, [])
  prove every i in 0..count {
    positions.position(to, i) == layout.start + positions.position(window, i)
  }

  prove every i in 0..count {
    positions.position(to, i) == layout.position(arithmetic.nth_index(shape, i))
  }

  prove every i in 0..count {
    every j in 0..i { positions.position(to, i) != positions.position(to, j) }
  } by {
    arithmetic.flat_undoes_nth_index(shape, i)
    arithmetic.flat_undoes_nth_index(shape, j)
    layouts.spread_out_positions_differ(
      shape,
      layout,
      arithmetic.nth_index(shape, i),
      arithmetic.nth_index(shape, j),
    )
  }
}

proof fn dense_positions_count_up(packed: [Axis], to: [Axis], shape: [Int]) {
  require views.stands_for(packed, shape, none, []), every length in shape { length >= 1 }
  require to.size == packed.size + 1, to[..packed.size] == packed
  require to[packed.size].length == 1, to[packed.size].first == 0
  claim every i in 0..shapes.product(shape) { positions.position(to, i) == i }

  positions.count_is_product(packed)
  positions.positions_follow_chain(packed, shape, none, [])
  prove every i in 0..shapes.product(shape) { positions.position(to, i) == i } by {
    arithmetic.flat_undoes_nth_index(shape, i)
    prove positions.position(to, i) == positions.position(packed, i)
  }
}

proof fn dense_view_is_distinct(view: [Axis], shape: [Int], steps: [Step]) {
  spec count = shapes.product(result_shape(shape, steps))

  require all_fit(shape, steps), every length in result_shape(shape, steps) { length >= 1 }
  require every i in 0..count {
    positions.position(view, i) == arithmetic.source_index(shape, none, steps, i)
  }

  claim positions.are_distinct(view, count)

  prove every i in 0..count {
    every j in 0..i { positions.position(view, i) != positions.position(view, j) }
  } by {
    arithmetic.dense_sources_differ(shape, steps, i, j)
  }
}

// The view's positions are those of a target with its strides, all moved by the same amount.
proof fn spread_out_view_is_distinct(view: [Axis], shape: [Int], layout: Layout) {
  require views.shape_of(view) == shape + [1], every length in shape { length >= 1 }
  require layout.target_problem(shape) is none
  require every k, stride in layout.strides { stride == view[k].stride }
  claim positions.are_distinct(view, shapes.product(shape))

  window = range_list(0, shape.size).map(k => {
    Axis { length: shape[k], stride: if shape[k] == 1 { 0 } else { layout.strides[k] } }
  })

  to = window + [views.starting_at(layout.start)]
  views.layout_stands_for_no_steps(window, shape, layout)
  targets_follow_layout(window, to, shape, layout)
  positions.count_is_product(view)
  positions.equal_strides_keep_the_gap(view, to)
}
