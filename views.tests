fn after(shape: [Int], steps: [Step]) -> View {
  var view = dense(shape)
  for step in steps { view.apply(step) }
  view
}

expect dense([4, 5, 3]).axes.map(axis => axis.stride) == [15, 3, 1]
expect dense([0, 1 << 62, 1 << 62]).axes.map(axis => axis.length) == [0, 1 << 62, 1 << 62]

expect after([4, 5, 3], [:swap(0, 2)]).axes.map(axis => axis.stride) == [1, 3, 15]
expect after([4, 5, 3], [:permute([2, 0, 1])]).axes.map(axis => axis.stride) == [1, 15, 3]

test "each step works on what the ones before it made" {
  view = after([10], [:slice(0, 1, 9), :reverse(0), :every_nth(0, 3)])
  expect view == View { start: 8, axes: [Axis { length: 3, stride: -3 }] }
}

test "a step that doesn't fit is refused" {
  expect after([2, 3], [:swap(0, each(-1, 2))]) fails StepProblem.no_such_axis
  expect after([], [:reverse(0)]) fails StepProblem.no_such_axis
  expect after([2, 3], [:permute([1, 1])]) fails StepProblem.not_a_permutation
  expect after([2, 3], [:permute([0])]) fails StepProblem.not_a_permutation
  expect after([2, 3], [:permute([0, 2])]) fails StepProblem.not_a_permutation
  expect after([2, 3], [:slice(0, 0, 3)]) fails StepProblem.bad_range
  expect after([2, 3], [:slice(0, 2, 1)]) fails StepProblem.bad_range
  expect after([2, 3], [:slice(0, -1, 1)]) fails StepProblem.bad_range
  expect after([2, 3], [:every_nth(0, 0)]) fails StepProblem.bad_interval
}

test "steps don't overflow at the edge of the largest array" {
  half = Int.max_value() / 2
  expect after([2, half], [:every_nth(0, Int.max_value())]).axes[0].length == 1
  expect after([Int.max_value()], [:every_nth(0, half), :slice(0, 3, 3)]).axes[0].length == 0
  expect after([Int.max_value()], [:reverse(0)]).start == Int.max_value() - 1
}
