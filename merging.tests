import ./views { Step }

fn merged(shape: [Int], steps: [Step]) -> List<(Int, Int)> {
  var view = views.dense(shape)
  for step in steps { view.apply(step) }
  merge(view).axes.map(axis => (axis.length, axis.stride))
}

test "axes that stay adjacent become one" {
  expect merged([4, 5, 3], []) == [(60, 1)]
  expect merged([4, 5, 3], [:permute([2, 0, 1])]) == [(3, 1), (20, 3)]
  expect merged([4, 5, 3], [:slice(0, 1, 3)]) == [(30, 1)]
  expect merged([4, 5, 3], [:reverse(0), :reverse(1), :reverse(2)]) == [(60, -1)]
  expect merged([4, 6], [:every_nth(1, 2)]) == [(12, 2)]
}

test "a gap or a change of direction keeps axes apart" {
  expect merged([4, 5, 3], [:slice(1, 0, 4)]) == [(4, 15), (12, 1)]
  expect merged([4, 5, 3], [:reverse(1)]) == [(4, 15), (5, -3), (3, 1)]
  expect merged([4, 5], [:every_nth(1, 2)]) == [(4, 5), (3, 2)]
}

test "axes of length 1 disappear" {
  expect merged([1, 4, 1, 5], [:swap(0, 2)]) == [(20, 1)]
  expect merged([4, 5, 3], [:slice(2, 1, 2)]) == [(20, 3)]
  expect merged([], []) == [(1, 1)]
}
