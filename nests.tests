import ./layouts

// The origin, and each loop's length and strides, once they follow the target.
fn followed(shape: [Int], from: [Int], to: [Int]) -> (Offsets, List<(Int, Int, Int)>) {
  var nest = Nest.between(
    views.laid_out(shape, layouts.Layout { strides: from }),
    views.laid_out(shape, layouts.Layout { strides: to }),
  )
  nest.follow_target()
  (nest.origin, nest.loops.map(axis => (axis.length, axis.source_stride, axis.target_stride)))
}

test "loops take the target's order, and run forward there" {
  expect followed([4, 5], [5, 1], [1, 6]).1 == [(5, 1, 6), (4, 5, 1)]
  expect followed([4, 5], [5, 1], [-6, 1])
    == (Offsets { source: 15, target: -18 }, [(4, -5, 6), (5, 1, 1)])
}

test "loops are merged only if they're adjacent in both arrays" {
  expect followed([4, 1, 5], [1, 9, 4], [-1, 9, -4]).1 == [(20, -1, 1)]
  expect followed([4, 5, 3], [15, 3, 1], [16, 3, 1]).1 == [(4, 15, 16), (15, 1, 1)]
  expect followed([4, 5, 3], [16, 3, 1], [15, 3, 1]).1 == [(4, 16, 15), (15, 1, 1)]
  expect followed([1, 1], [7, 8], [9, 9]).1 == [(1, 1, 1)]
}
