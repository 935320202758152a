import cores
import random
import tasks
import ./test/chains { small_lengths }
import ./test/helpers { at, numbered }
import ./test/model
import ./test/requests

test "a plan agrees with plain index arithmetic" (seed: u64) {
  var rng = random.new(seed)
  shape = chains.any_shape(edit rng, small_lengths, 300)
  steps = chains.any_chain(edit rng, shape)
  made = plan(shape, steps)
  expected = model.source_indexes(shape, steps)

  expect made.shape == model.shapes_along(shape, steps)[steps.size]
  expect List.filled_by(made.count, i => made.source_index(i)) == expected
  expect made.moves_nothing == (expected == List.filled_by(model.count(shape), i => i))
}

test "nothing overflows in planning an array whose count only just fits" (seed: u64) {
  var rng = random.new(seed)
  var shape = chains.any_shape(edit rng, [1, 2, 3, 7, 1 << 16, (1 << 31) - 1], Int.max_value())
  shape.insert(rng.below(shape.size + 1), Int.max_value() / model.count(shape))
  steps = chains.any_chain(edit rng, shape)
  made = plan(shape, steps)
  shapes = model.shapes_along(shape, steps)

  expect made.shape == shapes[steps.size]
  expect "{made}".starts_with("{shape} -> {made.shape}: ")
  if made.count == 0 { return }
  for i in [0, rng.below(made.count), made.count - 1] {
    expect made.source_index(i) == model.source_index(shapes, steps, i)
  }
}

test "a chain that cancels itself out is recognized" {
  shape = [4, 5, 6]
  expect plan(shape, []).moves_nothing
  expect plan(shape, [:swap(0, 2), :reverse(0), :swap(2, 0), :reverse(2)]).moves_nothing
  expect plan(shape, [:permute([1, 2, 0]), :permute([1, 2, 0]), :permute([1, 2, 0])]).moves_nothing
  expect plan(shape, [:slice(1, 0, 5), :every_nth(2, 1)]).moves_nothing
  expect plan([1, 9, 1], [:swap(0, 1), :reverse(2)]).moves_nothing
}

test "a chain that only comes back to the same shape, or keeps a prefix, isn't mistaken for one" {
  expect not plan([4, 4], [:swap(0, 1)]).moves_nothing
  expect not plan([4, 4], [:reverse(0), :swap(0, 1), :reverse(0), :swap(0, 1)]).moves_nothing
  expect not plan([4, 4], [:slice(0, 0, 3)]).moves_nothing
  expect not plan([4, 4], [:slice(0, 0, 0)]).moves_nothing
}

test "a shape that overflows is refused, even if the chain keeps little of it" {
  expect plan([1 << 32, 1 << 32], [:slice(0, 0, 1)]) fails ShapeError.too_many_elements
  expect plan([3, -1], []) fails ShapeError.negative_length(1)
  expect plan([1 << 62, 0, 1 << 62], [:swap(0, 1), :reverse(2)]).count == 0
}

test "a refusal names the step and the shape that it met" {
  message = "{plan([2, 9], [:swap(0, 1), :slice(1, 0, 9)])}" catch e { "{e}" }
  expect message
    == "step 1, slice(1, 0, 9), doesn't fit the shape [9, 2]: it needs 0 <= start <= end <= the axis's length"
}

test "a plan prints its method and its merged axes" {
  expect "{plan([4, 5, 3], [:permute([2, 0, 1]), :reverse(0)])}" == """
    [4, 5, 3] -> [3, 4, 5]: gather runs of 20
      start at element 2
      axis of 3, stride -1
      axis of 20, stride 3
    """
  expect "{plan([4, 5], [:reverse(0), :reverse(0)])}" == "[4, 5] -> [4, 5]: nothing to move"
  expect "{plan([4, 5], [:slice(1, 2, 2)])}" == "[4, 5] -> [4, 0]: nothing is kept"
}

test "each way of applying a plan puts every element where the model does" (seed: u64) {
  var rng = random.new(seed)
  shape = chains.any_shape(edit rng, small_lengths, 300)
  steps = chains.any_chain(edit rng, shape)
  made = plan(shape, steps)
  expected = model.source_indexes(shape, steps)

  var array = List.filled_by(made.source_count, i => i), target = List.filled(made.count, -1)
  expect made.apply_to_copy(array) == expected
  made.apply_into(array, edit target)
  expect target == expected
  made.apply(edit array)
  expect array == expected
}

data Complex { re: F64, im: F64 }

test "one plan serves many arrays, of any plain type" {
  made = plan([2, 3], [:swap(0, 1)])
  expect made.apply_to_copy("abcdef".bytes) == "adbecf".bytes
  expect made.apply_to_copy("uvwxyz".bytes) == "uxvywz".bytes
  numbers = List.filled_by(6, i => Complex { re: F64(i), im: -1.0 })
  expect made.apply_to_copy(numbers).map(n => n.re) == [0.0, 3.0, 1.0, 4.0, 2.0, 5.0]
}

test "a buffer of the wrong size is refused, and nothing is written" {
  made = plan([2, 2], [:reverse(1), :slice(0, 0, 1)])
  var three: List<Int> = [7, 8, 9]
  expect made.apply(edit three) fails SizeError { buffer: :source, size: 3, expected: 4 }
  expect made.apply_to_copy([1, 2, 3, 4, 5]) fails SizeError { buffer: :source, size: 5, .. }
  expect made.apply_into([1, 2, 3, 4], edit three) fails SizeError {
    buffer: :target,
    expected: 2,
    ..,
  }

  expect plan([2], []).apply(edit three) fails SizeError { buffer: :source, .. }
  expect three == [7, 8, 9]
}

fn refusal(shape: [Int], steps: [Step], source: [Int]) -> Text {
  "{plan(shape, steps).apply_to_copy(source)}" catch e { "{e}" }
}

test "each refusal says what's wrong" {
  expect refusal([2, -1], [], []) == "axis 1 has a negative length"
  expect refusal([2], [:reverse(1)], []).ends_with(": there's no such axis")
  expect refusal([2], [:permute([0, 0])], []).ends_with(": it has to list each axis once")
  expect refusal([2], [:every_nth(0, -1)], []).ends_with(": its interval has to be at least 1")
  expect refusal([2], [], [7]) == "the source has 1 elements, but the plan needs 2"
}

// Why a plan for six elements refuses these buffers.
fn size_refusal(source_size: Size, edit target: [Int]) -> Text {
  plan([2, 3], [:swap(0, 1)]).apply_into(numbered(source_size), edit target) catch e {
    return "{e}"
  }

  ""
}

test "a wrong source is reported before a wrong target" {
  var target = List.filled(7, 9)
  expect size_refusal(5, edit target) == "the source has 5 elements, but the plan needs 6"
  expect size_refusal(6, edit target) == "the target has 7 elements, but the plan needs 6"
  expect target == List.filled(7, 9)
}

test "any chain followed by its opposite moves nothing" (seed: u64) {
  var rng = random.new(seed)
  shape = chains.any_shape(edit rng, [1, 2, 3, 17, 1000], Int.max_value())
  var there = List<Step>(), back = List<Step>()
  for step in chains.any_chain(edit rng, shape) {
    match step {
      :swap(_, _) | :reverse(_) => back.push(step)
      :permute(order) => back.push(:permute(order.sorted_indexes((a, b) => a < b)))
      :slice(_, _, _) | :every_nth(_, _) => continue
    }

    there.push(step)
  }

  expect plan(shape, there + back.reversed()).moves_nothing
}

test "steps made of any numbers are planned or refused, and never panic" (
  shape: List<Int>,
  steps: List<Step>,
) {
  made = plan(shape, steps) catch _ { return }
  expect made.shape == model.shapes_along(shape, steps)[steps.size]
}

// A claim says nothing of a call that panics, so the next few tests look for one.

// Plans the steps for the largest array that has these axes after its first.
fn check_largest(inner: [Int], steps: [Step], method: Str) {
  shape = [Int.max_value() / model.count(inner)] + inner
  made = plan(shape, steps)
  expect "{made}".contains(": {method}")
  for i in [0, made.count - 1] {
    expect made.source_index(i) == model.source_index(model.shapes_along(shape, steps), steps, i)
  }
}

test "every method can be planned for the largest array that suits it" {
  for request in requests.all {
    check_largest(request.shape[1..], request.steps, request.method)
  }

  check_largest([], [:every_nth(0, 1 << 40), :reverse(0)], "gather runs")
}

test "an empty array can be rearranged, however long its other axes are" (seed: u64) {
  var rng = random.new(seed)
  var shape: List<Int> = [0, 3, Int.max_value(), Int.max_value()]
  rng.shuffle(edit shape)
  steps = chains.any_chain(edit rng, shape)
  made = plan(shape, steps)
  expect made.shape == model.shapes_along(shape, steps)[steps.size]
  expect made.moves_nothing and made.apply_to_copy(List<Int>()).is_empty()
}

test "there's no limit on the number of axes or steps" {
  shape = [2] + List.filled(5000, 1) + [3]
  made = plan(shape, List.filled(20_001, Step.swap(0, 5001)))
  expect made.apply_to_copy([0, 1, 2, 3, 4, 5]) == [0, 3, 1, 4, 2, 5]
}

test "a list that's large enough is rearranged a part at a time" {
  made = plan([67, 25, 40], [:swap(1, 2)])
  var array = List.filled_by(made.count, i => i)
  made.apply(edit array)
  expect array == List.filled_by(made.count, i => i / 1000 * 1000 + i % 25 * 40 + i % 1000 / 25)
}

// Applies the steps to a list of bytes, and is stopped if that takes half as much memory again.
fn apply_in_little_memory(shape: [Int], steps: [Step]) {
  made = plan(shape, steps)
  tasks.isolated(limits: tasks.Limits { memory: made.source_count * 3 / 2 }, () => {
    var array = List.filled(made.source_count, u8(7))
    made.apply(edit array)
  })
}

test "a chain that cancels itself out needs no second list" {
  apply_in_little_memory([100, 100, 200], [:swap(0, 2), :swap(0, 2)])
}

test "a large list needs no second one, if its outermost axis that's longer than 1 stays" {
  apply_in_little_memory([100, 100, 200], [:swap(1, 2)])
  apply_in_little_memory([1, 100, 100, 200], [:swap(2, 3)])
  apply_in_little_memory([1000, 700, 3], [:reverse(2)])
}

test "several cores can use one plan at once" {
  made = plan([17, 19], [:swap(0, 1)])
  expected = model.source_indexes([17, 19], [:swap(0, 1)])
  firsts: List<Int> = [0, 1000, 2000]
  results = simulate(only: [], () => {
    cores.map(firsts, first => made.apply_to_copy(List.filled_by(made.count, i => first + i)))
  })

  expect results == firsts.map(first => expected.map(i => first + i))
}

// Sources that have a layout.

test "padded rows are read from a buffer that reaches the last element" {
  made = plan_with_source([2, 3], at(0, [4, 1]), [:swap(0, 1)])
  expect (made.source_size, made.target_size) == (7, 6)
  expect made.apply_to_copy(numbered(each(7, 8))) == [0, 4, 1, 5, 2, 6]

  var array = numbered(8)
  made.apply(edit array)
  expect array == [0, 4, 1, 5, 2, 6]
  expect made.apply(edit array) fails SizeError { buffer: :source, size: 6, expected: 7 }
  expect made.apply_to_copy(array) fails SizeError { buffer: :source, size: 6, expected: 7 }

  var target = List.filled(7, 9)
  expect made.apply_into(numbered(7), edit target) fails SizeError {
    buffer: :target,
    size: 7,
    expected: 6,
  }

  expect array == [0, 4, 1, 5, 2, 6] and target == List.filled(7, 9)
}

test "whether a plan moves nothing goes by positions, and not by its chain" {
  columns = plan_with_source([2, 3], at(0, [1, 2]), [])
  expect not columns.moves_nothing and columns.apply_to_copy(numbered(6)) == [0, 2, 4, 1, 3, 5]

  swapped = plan_with_source([2, 3], at(0, [1, 2]), [:swap(0, 1)])
  var array = numbered(7)
  swapped.apply(edit array)
  expect swapped.moves_nothing and array == [0, 1, 2, 3, 4, 5]

  padded = plan_with_source([2, 3], at(0, [4, 1]), [:swap(0, 1), :swap(0, 1)])
  expect not padded.moves_nothing and padded.apply_to_copy(numbered(7)) == [0, 1, 2, 4, 5, 6]
  expect not plan_with_source([2, 3], at(0, [4, 1]), [:slice(0, 0, 1)]).moves_nothing
  expect not plan_with_source([2, 3], at(1, [3, 1]), []).moves_nothing
}

test "a source's elements may share positions" {
  sliding = plan_with_source([3, 3], at(0, [1, 1]), [])
  expect sliding.source_size == 5
  expect sliding.apply_to_copy(numbered(5)) == [0, 1, 2, 1, 2, 3, 2, 3, 4]

  repeated = plan_with_source([3, 3], at(0, [0, 1]), [:swap(0, 1)])
  expect repeated.source_size == 3
  expect repeated.apply_to_copy(numbered(3)) == [0, 0, 0, 1, 1, 1, 2, 2, 2]
}

test "a source's layout and buffer are judged whole, however little the chain keeps" {
  kept = Step.slice(0, 0, each(0, 1))
  expect plan_with_source([2, 3], at(3, [-4, 1]), [kept]) fails LayoutError {
    buffer: :source,
    problem: :out_of_range,
  }

  expect plan_with_source([2, 3], at(0, [4, 1]), [kept])
    .apply_to_copy(numbered(6)) fails SizeError { expected: 7, .. }
}

test "the shape is checked before the source's layout, and that before the steps" {
  expect plan_with_source([2, -3], at(0, [1]), [:reverse(2)]) fails ShapeError.negative_length(1)
  expect plan_with_source([1 << 32, 1 << 32], at(0, [0, 0]), []) fails ShapeError.too_many_elements
  expect plan_with_source([2, 3], at(0, [1]), [:reverse(2)]) fails LayoutError {
    buffer: :source,
    problem: :wrong_stride_count,
  }

  expect plan_with_source([2, 3], at(0, [3, 1]), [:reverse(2)]) fails StepError { position: 0, .. }
}

test "a source's layout can reach the limit, and have any stride on an axis of length 1" {
  most = Int.max_value()
  expect plan_with_source([2], at(0, [most - 1]), []).source_size == most
  expect plan_with_source([2], at(0, [most]), []) fails LayoutError { problem: :out_of_range, .. }
  expect plan_with_source([1, 3], at(0, [Int.min_value(), 1]), [:reverse(0)]).moves_nothing
}

test "an empty source takes any buffer, and a replaced list ends empty" {
  made = plan_with_source([0, 3], at(-5, [0, each(0, Int.min_value())]), [:reverse(1)])
  var array = numbered(each(0, 4))
  made.apply(edit array)
  expect made.moves_nothing and made.source_size == 0 and array.is_empty()
}

test "a plan prints its source's layout, and a refusal says what's wrong with one" {
  expect "{plan_with_source([2, 3], at(4, [-4, 1]), [])}" == """
    [2, 3] -> [2, 3]: copy blocks of 3
      source layout: start 4, strides [-4, 1]
      start at element 4
      axis of 2, stride -4
      axis of 3, stride 1
    """
  expect "{plan_with_source([3], at(0, [1]), [])}" == """
    [3] -> [3]: nothing to move
      source layout: start 0, strides [1]
    """
  expect "{LayoutError { buffer: :source, problem: :wrong_stride_count }}"
    == "the source's layout is refused: it needs one stride for each axis"
}

test "a source that runs back past its buffer's start is told which positions there are" {
  message = "{plan_with_source([3], at(1, [-1]), [])}" catch e { "{e}" }
  expect message
    == "the source's layout is refused: its positions have to be from 0 to 9223372036854775806"
}

test "a single element is read from its layout's start, whatever the strides" {
  made = plan_with_source([1, 1], at(4, [7, 9]), [])
  var array: List<Int> = [10, 11, 12, 13, 14, 15]
  made.apply(edit array)
  expect array == [14]
  expect "{made}" == """
    [1, 1] -> [1, 1]: copy blocks of 1
      source layout: start 4, strides [7, 9]
      start at element 4
      axis of 1, stride 1
    """
}

test "each way of applying a plan reads its source's layout as the model does" (seed: u64) {
  var rng = random.new(seed)
  shape = chains.any_shape(edit rng, small_lengths, 300)
  layout = chains.any_source_layout(edit rng, shape)
  steps = chains.any_chain(edit rng, shape)
  made = plan_with_source(shape, layout, steps)
  expected = model.read_positions(shape, layout, steps)

  expect made.source_size == model.size_needed(shape, layout)
  expect List.filled_by(made.count, i => made.source_index(i)) == expected
  expect List.filled_by(made.count, i => made.target_index(i)) == numbered(made.target_size)
  expect made.moves_nothing == (expected == numbered(model.count(shape)))

  var array = numbered(made.source_size + rng.below(3)), target = List.filled(made.count, -1)
  expect made.apply_to_copy(array) == expected
  made.apply_into(array, edit target)
  expect target == expected
  made.apply(edit array)
  expect array == expected
}

test "a list that's rearranged a part at a time may have a layout" {
  layout = each(at(0, [1000, 1, 25]), at(7, [1000, 3, 1]), at(39, [1000, 0, -1]), at(0, [0, 40, 1]))
  made = plan_with_source([67, 25, 40], layout, [])
  var array = numbered(made.count)
  made.apply(edit array)
  expect array == model.positions([67, 25, 40], layout)
}
