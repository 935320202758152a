expect rearranged([2, 3], [:swap(0, 1)], [0, 1, 2, 3, 4, 5]) == [0, 3, 1, 4, 2, 5]
expect every_use_agrees(axes.plan([3], [:reverse(0)]), [1, 2, 3], [7, 8, 9])
expect color_first(480, 640, 3, 1, 2, 1) == 1927
expect counting_down(10, 1, 9, 3, 2) == 2
expect dense_way_back([7], [:every_nth(0, 3)]).target_index(2) == 6

test "an array is placed" {
  var target = List.filled(5, 9)
  placed(
    [2],
    Layout { strides: [2] },
    [:reverse(0)],
    Layout { start: 1, strides: [3] },
    [0, 1, 2],
    edit target,
  )
  expect target == [9, 2, 9, 9, 0]
}

test "a result is put back" {
  plan = axes.plan([3], [:slice(0, 1, 3), :reverse(0)])
  var source: List<Int> = [4, 5, 6], target = List.filled(2, 9)
  there_and_back(plan, edit source, edit target)
  expect source == [4, 5, 6] and target == [6, 5]
  into_layout_and_back(
    plan.with_target(Layout { start: 1, strides: [-1] }),
    edit source,
    edit target,
  )
  expect source == [4, 5, 6] and target == [5, 6]
  put_back([2], Layout { strides: [2] }, [:reverse(0)], [7, 8], edit source)
  expect source == [8, 5, 7]
}
