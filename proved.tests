expect rearranged([2, 3], [:swap(0, 1)], [0, 1, 2, 3, 4, 5]) == [0, 3, 1, 4, 2, 5]
expect every_use_agrees(axes.plan([3], [:reverse(0)]), [1, 2, 3], [7, 8, 9])
expect color_first(480, 640, 3, 1, 2, 1) == 1927
expect counting_down(10, 1, 9, 3, 2) == 2

test "an array is placed" {
  var target = List.filled(5, 9)
  placed(
    [2],
    Layout { strides: [2] },
    [:reverse(0)],
    Layout { start: 1, strides: [3] },
    [0, 1, 2],
    edit target,
  )
  expect target == [9, 2, 9, 9, 0]
}
