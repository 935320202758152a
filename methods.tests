import ./axes
import ./layouts { Layout }
import ./merging
import ./test/helpers { at }
import ./test/model
import ./test/requests
import ./views { Step }

// Checks a plan's result against the model, and returns the name of the method that it used.
fn checked_method(shape: [Int], steps: [Step]) -> Text {
  plan = axes.plan(shape, steps)
  var target = List.filled(plan.count, -1)
  source = List.filled_by(plan.source_count, i => i)
  plan.apply_into(source, edit target)
  expect target == model.source_indexes(shape, steps)
  expect plan.apply_to_copy(source) == target

  heading = "{plan}".cut('\n').0
  heading.cut_text(": ").1 else panic("a plan's first line names its method")
}

test "blocks of every length are copied" {
  length = each(2..70)
  expect checked_method([3, 2, length], [:swap(0, 1), :reverse(0)]) == "copy blocks of {length}"
  expect checked_method([length + 2], [:slice(0, 2, length + 2)]) == "copy blocks of {length}"
}

test "blocks of every length are reversed" {
  length = each(2..100)
  expect checked_method([3, length], [:reverse(1)]) == "reverse blocks of {length}"
}

test "a single element is a block" {
  expect checked_method([3, 3], [:slice(0, 2, 3), :reverse(1), :every_nth(1, 3)])
    == "copy blocks of 1"
}

test "tiles cover sizes that they don't divide" {
  rows = each(4, 5, 7, 8, 9, 15, 16, 17, 31, 33)
  columns = each(5, 8, 15, 16, 17, 32, 35)
  shorter = min(rows, columns)
  side = if shorter >= 16 { 16 } else if shorter >= 8 { 8 } else { 4 }
  method = if rows < 16 and columns >= 32 {
    "join {rows} channels"
  } else if columns < 16 and rows >= 32 {
    "split {columns} channels"
  } else {
    "transpose tiles of {side}x{side}"
  }

  expect checked_method([rows, columns], [:swap(0, 1)]) == method
}

test "tiles follow reversals and slices of either axis, and an axis between them" {
  var steps: List<Step> = [:slice(0, 1, 19), :slice(2, 2, 19), :swap(0, 2)]
  for axis in 0..3 {
    if each(false, true) { steps.push(:reverse(axis)) }
  }

  expect checked_method([19, 2, 20], steps) == "transpose tiles of 16x16"
}

test "spaced elements are gathered, in either direction" {
  gap = each(2..=9)
  length = each(8, 32, 33, 100)
  var steps: List<Step> = [:slice(1, gap - 1, gap)]
  if each(false, true) { steps.push(:reverse(0)) }
  expect checked_method([length, gap], steps) == "gather runs of {length}"
}

test "pixels are split into channels" {
  channels = each(2..=15)
  var steps: List<Step> = [:permute([2, 0, 1])]
  if each(false, true) { steps.push(:reverse(0)) }
  if each(false, true) { steps.push(:reverse(1)) }
  expect checked_method([2, each(32, 33, 70), channels], steps) == "split {channels} channels"
}

test "an image is split into channels, mirrored or not" {
  channels = each(2..=4)
  shape = [3, each(32, 33, 683), channels]
  expect checked_method(shape, [:permute([2, 0, 1])]) == "split {channels} channels"
  expect checked_method(shape, [:reverse(1), :permute([2, 0, 1])])
    == "mirror and split {channels} channels"
}

test "some of an image's channels are split off by gathering, a part at a time" {
  expect checked_method([3, 683, each(3, 4)], [:slice(2, 0, 2), :permute([2, 0, 1])])
    == "gather runs of 1025"
  expect checked_method([40, 4], [:slice(1, 0, 3), :reverse(1), :swap(0, 1)]) == "gather runs of 40"
}

test "short axes that suit nothing else are moved an element at a time" {
  expect checked_method([50, 3, 3], [:swap(1, 2), :reverse(1)]) == "move single elements"
  expect checked_method([6, 30], [:every_nth(1, 5), :swap(0, 1)]) == "move single elements"
  backward = List.filled_by(11, k => 10 - k)
  expect checked_method(List.filled(11, 2), [:permute(backward)]) == "move single elements"
}

test "channels are joined into pixels" {
  channels = each(2..=15)
  var steps: List<Step> = [:permute([1, 2, 0])]
  if each(false, true) { steps.push(:reverse(2)) }
  if each(false, true) { steps.push(:reverse(0)) }
  expect checked_method([channels, 2, each(32, 33, 70)], steps) == "join {channels} channels"
}

test "pixels are mirrored, or have their channels reversed" {
  channels = each(2..=4)
  shape = [2, each(32, 33, 70), channels]
  expect checked_method(shape, [:reverse(1)]) == "mirror pixels of {channels} channels"
  expect checked_method(shape, [:reverse(2)]) == "reverse the {channels} channels of each pixel"
}

test "pixels with many channels, or a gap between them, are moved as blocks" {
  expect checked_method([40, 4], [:slice(1, 0, 3), :reverse(0)]) == "copy blocks of 3"
  expect checked_method([40, 4], [:slice(1, 1, 4), :reverse(1)]) == "reverse blocks of 3"
  expect checked_method([40, 5], [:reverse(0)]) == "copy blocks of 5"
}

test "an image is halved, whether or not its last pixel is kept" {
  channels = each(2..=4)
  shape = [3, each(63, 64, 65, 131), channels]
  expect checked_method(shape, [:every_nth(0, 2), :every_nth(1, 2)])
    == "keep every second pixel of {channels} channels"
}

test "an image is rotated either way, or flipped over either diagonal" {
  channels = each(2..=4)
  var steps: List<Step> = [:swap(0, 1)]
  for axis in 0..2 {
    if each(false, true) { steps.push(:reverse(axis)) }
  }

  expect checked_method([each(8, 19), each(8, 9, 33), channels], steps)
    == "transpose pixels of {channels} channels"
}

test "a list of small matrices has each one transposed" {
  side = each(2..=4)
  expect checked_method([each(16, 17, 50), side, side], [:swap(1, 2)])
    == "transpose matrices of {side}x{side}"
}

// A new method won't compile until it has a number here. Raise the count to make room for it.
fn number_of(method: Method) -> Int {
  match method {
    :copy_block(_) => 0
    :reverse_block(_) => 1
    :transpose(_) => 2
    :transpose_matrices(_) => 3
    :join_channels(_) => 4
    :split_channels(_) => 5
    :split_mirrored(_) => 6
    :reverse_pixels(_) => 7
    :halve_pixels(_) => 8
    :transpose_pixels(_) => 9
    :gather(_) => 10
    :move_element => method_count - 1
  }
}

const method_count = 12

fn method_for(request: requests.Request) -> Method {
  var view = views.dense(request.shape)
  for step in request.steps { view.apply(step) }
  Route(merging.merge(view)).method
}

test "the table of requests has one for every method" {
  expect Set.of(requests.all.map(request => number_of(method_for(request)))).size == method_count
}

// A kernel holds its rows on the stack. That takes the most room in an unoptimized build like this.
test "every kernel has room for elements of 32 KB" {
  for request in requests.all {
    plan = axes.plan(request.shape, request.steps)
    expect "{plan}".contains(": {request.method}")
    moved = plan.apply_to_copy(List.filled_by(plan.source_count, i => [i; 4096]))
    expect moved == model.source_indexes(request.shape, request.steps).map(i => [i; 4096])
  }
}

// Targets that have a layout.

// Checks the route between two layouts against the model, in a target that has room to spare, and
// returns the name of its method.
fn method_between(shape: [Int], from: Layout, to: Layout) -> Text {
  route = Route.between(views.laid_out(shape, from), views.laid_out(shape, to))
  var target = List.filled(model.size_needed(shape, to) + 20, -1)
  expected = model.written(target, model.positions(shape, from), model.positions(shape, to), i => i)
  route.run(List.filled_by(model.size_needed(shape, from), i => i), edit target)
  expect target == expected
  "{route.method}"
}

test "padded, bottom-up and column-major arrays get blocks and tiles, on either side" {
  row_major = each(at(0, [35, 1]), at(0, [40, 1]), at(680, [-40, 1]), at(205, [100, 1]))
  (other, method) = each(
    (at(3, [36, 1]), "copy blocks of 35"),
    (at(612, [-36, 1]), "copy blocks of 35"),
    (at(34, [36, -1]), "reverse blocks of 35"),
    (at(0, [1, 18]), "transpose tiles of 16x16"),
    (at(20, [-1, 21]), "transpose tiles of 16x16"),
  )
  expect method_between([18, 35], row_major, other) == method
  expect method_between([18, 35], other, row_major) == method
}

test "two column-major arrays are copied as blocks" {
  expect method_between([18, 35], at(0, [1, 18]), at(0, [1, 20])) == "copy blocks of 18"
  expect method_between([18, 35], at(0, [1, 18]), at(5, [1, 18])) == "copy blocks of 630"
}

test "the methods for pixels write into a window, but not into pixels that have gaps" {
  (from, method, with_gaps) = each(
    (at(0, [3, 30, 1]), "transpose pixels of 3 channels", "copy blocks of 3"),
    (at(96, [99, -3, 1]), "mirror pixels of 3 channels", "copy blocks of 3"),
    (at(2, [99, 3, -1]), "reverse the 3 channels of each pixel", "reverse blocks of 3"),
    (at(0, [200, 6, 1]), "keep every second pixel of 3 channels", "copy blocks of 3"),
    (at(0, [33, 1, 400]), "join 3 channels", "move single elements"),
    (at(0, [33, 1, 0]), "join 3 channels", "move single elements"),
  )
  expect method_between([9, 33, 3], from, at(7, [120, 3, 1])) == method
  expect method_between([9, 33, 3], from, at(7, [140, 4, 1])) == with_gaps
}

test "pixels are split into padded planes" {
  channels = each(2..=15)
  expect method_between([2, 33, channels], at(0, [500, channels, 1]), at(1, [35, 1, 75]))
    == "split {channels} channels"
}

test "the kernel that writes past its pixels is kept out of a target that has a layout" {
  channels = each(2..=15)
  to = each(at(0, [channels, 1]), at(5, [channels, 1]))
  expect method_between([33, channels], at(0, [1, 33]), to)
    == if channels <= 8 { "join {channels} channels" } else { "transpose tiles of 8x8" }
}

test "small matrices are only transposed in groups if the target has no gaps" {
  from = at(0, [9, 1, 3])
  expect method_between([17, 3, 3], from, at(2, [9, 3, 1])) == "transpose matrices of 3x3"
  expect method_between([17, 3, 3], from, each(at(0, [10, 3, 1]), at(0, [12, 4, 1])))
    == "move single elements"
}

test "a target with no adjacent elements is written one at a time" {
  expect method_between([20, 40], at(0, [40, 1]), at(1, [130, 3])) == "move single elements"
}
