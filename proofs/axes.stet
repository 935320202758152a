part of axes

proof fn targets_follow_layout(window: [Axis], to: [Axis], shape: [Int], layout: Layout) {
  require views.stands_for(window, shape, layout, []), layout.target_problem(shape) is none
  require every length in shape { length >= 1 }
  require to.size == window.size + 1, to[..window.size] == window
  require to[window.size].length == 1, to[window.size].first == layout.start

  spec count = shapes.product(shape)
  claim every i in 0..count {
    merging.position(to, i) == layout.position(arithmetic.nth_index(shape, i))
      and 0 <= merging.position(to, i) < layout.size_needed(shape)
  }

  claim every i in 0..count {
    every j in 0..i { merging.position(to, i) != merging.position(to, j) }
  }

  merging.count_is_product(window)
  merging.positions_follow_chain(window, shape, layout, [])
  prove every i in 0..count {
    merging.position(to, i) == layout.start + merging.position(window, i)
  }

  prove every i in 0..count {
    merging.position(to, i) == layout.position(arithmetic.nth_index(shape, i))
  }

  prove every i in 0..count {
    every j in 0..i { merging.position(to, i) != merging.position(to, j) }
  } by {
    arithmetic.flat_undoes_nth_index(shape, i)
    arithmetic.flat_undoes_nth_index(shape, j)
    layouts.spread_out_positions_differ(
      shape,
      layout,
      arithmetic.nth_index(shape, i),
      arithmetic.nth_index(shape, j),
    )
  }
}
