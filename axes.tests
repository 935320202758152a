import cores
import random
import tasks
import ./test/chains
import ./test/model

const small_lengths = [0, 1, 1, 2, 2, 2, 3, 3, 3, 4, 4, 5, 6]

test "a plan agrees with plain index arithmetic" (seed: u64) {
  var rng = random.new(seed)
  shape = chains.any_shape(edit rng, small_lengths, 300)
  steps = chains.any_chain(edit rng, shape)
  made = plan(shape, steps)
  expected = model.source_indexes(shape, steps)

  expect made.shape == model.shapes_along(shape, steps)[steps.size]
  expect List.filled_by(made.count, i => made.source_index(i)) == expected
  expect made.moves_nothing == (expected == List.filled_by(model.count(shape), i => i))
}

test "nothing overflows in planning an array whose count only just fits" (seed: u64) {
  var rng = random.new(seed)
  var shape = chains.any_shape(edit rng, [1, 2, 3, 7, 1 << 16, (1 << 31) - 1], Int.max_value())
  shape.insert(rng.below(shape.size + 1), Int.max_value() / model.count(shape))
  steps = chains.any_chain(edit rng, shape)
  made = plan(shape, steps)
  shapes = model.shapes_along(shape, steps)

  expect made.shape == shapes[steps.size]
  expect "{made}".starts_with("{shape} -> {made.shape}: ")
  if made.count == 0 { return }
  for i in [0, rng.below(made.count), made.count - 1] {
    expect made.source_index(i) == model.source_index(shapes, steps, i)
  }
}

test "a chain that cancels itself out is recognized" {
  shape = [4, 5, 6]
  expect plan(shape, []).moves_nothing
  expect plan(shape, [:swap(0, 2), :reverse(0), :swap(2, 0), :reverse(2)]).moves_nothing
  expect plan(shape, [:permute([1, 2, 0]), :permute([1, 2, 0]), :permute([1, 2, 0])]).moves_nothing
  expect plan(shape, [:slice(1, 0, 5), :every_nth(2, 1)]).moves_nothing
  expect plan([1, 9, 1], [:swap(0, 1), :reverse(2)]).moves_nothing
}

test "a chain that only comes back to the same shape, or keeps a prefix, isn't mistaken for one" {
  expect not plan([4, 4], [:swap(0, 1)]).moves_nothing
  expect not plan([4, 4], [:reverse(0), :swap(0, 1), :reverse(0), :swap(0, 1)]).moves_nothing
  expect not plan([4, 4], [:slice(0, 0, 3)]).moves_nothing
  expect not plan([4, 4], [:slice(0, 0, 0)]).moves_nothing
}

test "a shape that overflows is refused, even if the chain keeps little of it" {
  expect plan([1 << 32, 1 << 32], [:slice(0, 0, 1)]) fails ShapeError.too_many_elements
  expect plan([3, -1], []) fails ShapeError.negative_length(1)
  expect plan([1 << 62, 0, 1 << 62], [:swap(0, 1), :reverse(2)]).count == 0
}

test "a refusal names the step and the shape that it met" {
  message = "{plan([2, 9], [:swap(0, 1), :slice(1, 0, 9)])}" catch e { "{e}" }
  expect message
    == "step 1, slice(1, 0, 9), doesn't fit the shape [9, 2]: it needs 0 <= start <= end <= the axis's length"
}

test "a plan prints its method and its merged axes" {
  expect "{plan([4, 5, 3], [:permute([2, 0, 1]), :reverse(0)])}" == """
    [4, 5, 3] -> [3, 4, 5]: gather runs of 20
      start at element 2
      axis of 3, stride -1
      axis of 20, stride 3
    """
  expect "{plan([4, 5], [:reverse(0), :reverse(0)])}" == "[4, 5] -> [4, 5]: nothing to move"
  expect "{plan([4, 5], [:slice(1, 2, 2)])}" == "[4, 5] -> [4, 0]: nothing is kept"
}

test "each way of applying a plan puts every element where the model does" (seed: u64) {
  var rng = random.new(seed)
  shape = chains.any_shape(edit rng, small_lengths, 300)
  steps = chains.any_chain(edit rng, shape)
  made = plan(shape, steps)
  expected = model.source_indexes(shape, steps)

  var array = List.filled_by(made.source_count, i => i), target = List.filled(made.count, -1)
  expect made.apply_to_copy(array) == expected
  made.apply_into(array, edit target)
  expect target == expected
  made.apply(edit array)
  expect array == expected
}

data Complex { re: F64, im: F64 }

test "one plan serves many arrays, of any plain type" {
  made = plan([2, 3], [:swap(0, 1)])
  expect made.apply_to_copy("abcdef".bytes) == "adbecf".bytes
  expect made.apply_to_copy("uvwxyz".bytes) == "uxvywz".bytes
  numbers = List.filled_by(6, i => Complex { re: F64(i), im: -1.0 })
  expect made.apply_to_copy(numbers).map(n => n.re) == [0.0, 3.0, 1.0, 4.0, 2.0, 5.0]
}

test "a buffer of the wrong size is refused, and nothing is written" {
  made = plan([2, 2], [:reverse(1), :slice(0, 0, 1)])
  var three: List<Int> = [7, 8, 9]
  expect made.apply(edit three) fails SizeError { buffer: :source, size: 3, expected: 4 }
  expect made.apply_to_copy([1, 2, 3, 4, 5]) fails SizeError { buffer: :source, size: 5, .. }
  expect made.apply_into([1, 2, 3, 4], edit three) fails SizeError {
    buffer: :target,
    expected: 2,
    ..,
  }

  expect plan([2], []).apply(edit three) fails SizeError { buffer: :source, .. }
  expect three == [7, 8, 9]
}

fn refusal(shape: [Int], steps: [Step], source: [Int]) -> Text {
  "{plan(shape, steps).apply_to_copy(source)}" catch e { "{e}" }
}

test "each refusal says what's wrong" {
  expect refusal([2, -1], [], []) == "axis 1 has a negative length"
  expect refusal([2], [:reverse(1)], []).ends_with(": there's no such axis")
  expect refusal([2], [:permute([0, 0])], []).ends_with(": it has to list each axis once")
  expect refusal([2], [:every_nth(0, -1)], []).ends_with(": its interval has to be at least 1")
  expect refusal([2], [], [7]) == "the source has 1 elements, but the plan needs 2"
}

test "any chain followed by its opposite moves nothing" (seed: u64) {
  var rng = random.new(seed)
  shape = chains.any_shape(edit rng, [1, 2, 3, 17, 1000], Int.max_value())
  var there = List<Step>(), back = List<Step>()
  for step in chains.any_chain(edit rng, shape) {
    match step {
      :swap(_, _) | :reverse(_) => back.push(step)
      :permute(order) => back.push(:permute(order.sorted_indexes((a, b) => a < b)))
      :slice(_, _, _) | :every_nth(_, _) => continue
    }

    there.push(step)
  }

  expect plan(shape, there + back.reversed()).moves_nothing
}

test "steps made of any numbers are planned or refused, and never panic" (
  shape: List<Int>,
  steps: List<Step>,
) {
  made = plan(shape, steps) catch _ { return }
  expect made.shape == model.shapes_along(shape, steps)[steps.size]
}

// A claim says nothing of a call that panics, so the next few tests look for one.

test "every method can be planned for the largest array that suits it" {
  cases: List<(List<Int>, List<Step>, Text)> = [
    ([300], [:reverse(0)], "copy blocks"),
    ([300], [:reverse(1)], "reverse blocks"),
    ([17], [:swap(0, 1), :reverse(0)], "transpose tiles"),
    ([3, 3], [:swap(1, 2)], "transpose matrices"),
    ([13, 33], [:swap(1, 2)], "join 13"),
    ([7], [:swap(0, 1), :reverse(0)], "split 7"),
    ([3], [:reverse(0), :swap(0, 1)], "mirror and split"),
    ([3], [:reverse(0)], "mirror pixels"),
    ([3], [:reverse(1)], "reverse the 3"),
    ([3], [:every_nth(0, 2)], "keep every second pixel"),
    ([9, 3], [:swap(0, 1), :reverse(0)], "transpose pixels"),
    ([], [:every_nth(0, 7)], "gather runs"),
    ([], [:every_nth(0, 1 << 40), :reverse(0)], "gather runs"),
    ([2, 3], [:swap(1, 2)], "move single elements"),
  ]

  for (inner, steps, method) in cases {
    shape = [Int.max_value() / model.count(inner)] + inner
    made = plan(shape, steps)
    expect "{made}".contains(": {method}")
    for i in [0, made.count - 1] {
      expect made.source_index(i) == model.source_index(model.shapes_along(shape, steps), steps, i)
    }
  }
}

test "an empty array can be rearranged, however long its other axes are" (seed: u64) {
  var rng = random.new(seed)
  var shape: List<Int> = [0, 3, Int.max_value(), Int.max_value()]
  rng.shuffle(edit shape)
  steps = chains.any_chain(edit rng, shape)
  made = plan(shape, steps)
  expect made.shape == model.shapes_along(shape, steps)[steps.size]
  expect made.moves_nothing and made.apply_to_copy(List<Int>()).is_empty()
}

test "there's no limit on the number of axes or steps" {
  shape = [2] + List.filled(5000, 1) + [3]
  made = plan(shape, List.filled(20_001, Step.swap(0, 5001)))
  expect made.apply_to_copy([0, 1, 2, 3, 4, 5]) == [0, 3, 1, 4, 2, 5]
}

test "a list that's large enough is rearranged a part at a time" {
  made = plan([67, 25, 40], [:swap(1, 2)])
  var array = List.filled_by(made.count, i => i)
  made.apply(edit array)
  expect array == List.filled_by(made.count, i => i / 1000 * 1000 + i % 25 * 40 + i % 1000 / 25)
}

// Applies the steps to a list of bytes, and is stopped if that takes half as much memory again.
fn apply_in_little_memory(shape: [Int], steps: [Step]) {
  made = plan(shape, steps)
  tasks.isolated(limits: tasks.Limits { memory: made.source_count * 3 / 2 }, () => {
    var array = List.filled(made.source_count, u8(7))
    made.apply(edit array)
  })
}

test "a chain that cancels itself out needs no second list" {
  apply_in_little_memory([100, 100, 200], [:swap(0, 2), :swap(0, 2)])
}

test "a large list needs no second one, if its outermost axis that's longer than 1 stays" {
  apply_in_little_memory([100, 100, 200], [:swap(1, 2)])
  apply_in_little_memory([1, 100, 100, 200], [:swap(2, 3)])
  apply_in_little_memory([1000, 700, 3], [:reverse(2)])
}

test "several cores can use one plan at once" {
  made = plan([17, 19], [:swap(0, 1)])
  expected = model.source_indexes([17, 19], [:swap(0, 1)])
  firsts: List<Int> = [0, 1000, 2000]
  results = simulate(only: [], () => {
    cores.map(firsts, first => made.apply_to_copy(List.filled_by(made.count, i => first + i)))
  })

  expect results == firsts.map(first => expected.map(i => first + i))
}

// Sources that have a layout.

fn at(start: Int, strides: [Int]) -> Layout { Layout { start, strides } }

// A buffer that holds its own positions.
fn numbered(size: Int) -> List<Int> { List.filled_by(size, i => i) }

test "padded rows are read from a buffer that reaches the last element" {
  made = plan_with_source([2, 3], at(0, [4, 1]), [:swap(0, 1)])
  expect (made.source_size, made.target_size) == (7, 6)
  expect made.apply_to_copy(numbered(each(7, 8))) == [0, 4, 1, 5, 2, 6]

  var array = numbered(8)
  made.apply(edit array)
  expect array == [0, 4, 1, 5, 2, 6]
  expect made.apply(edit array) fails SizeError { buffer: :source, size: 6, expected: 7 }
  expect made.apply_to_copy(array) fails SizeError { buffer: :source, size: 6, expected: 7 }

  var target = List.filled(7, 9)
  expect made.apply_into(numbered(7), edit target) fails SizeError {
    buffer: :target,
    size: 7,
    expected: 6,
  }

  expect array == [0, 4, 1, 5, 2, 6] and target == List.filled(7, 9)
}

test "whether a plan moves nothing goes by positions, and not by its chain" {
  columns = plan_with_source([2, 3], at(0, [1, 2]), [])
  expect not columns.moves_nothing and columns.apply_to_copy(numbered(6)) == [0, 2, 4, 1, 3, 5]

  swapped = plan_with_source([2, 3], at(0, [1, 2]), [:swap(0, 1)])
  var array = numbered(7)
  swapped.apply(edit array)
  expect swapped.moves_nothing and array == [0, 1, 2, 3, 4, 5]

  padded = plan_with_source([2, 3], at(0, [4, 1]), [:swap(0, 1), :swap(0, 1)])
  expect not padded.moves_nothing and padded.apply_to_copy(numbered(7)) == [0, 1, 2, 4, 5, 6]
  expect not plan_with_source([2, 3], at(0, [4, 1]), [:slice(0, 0, 1)]).moves_nothing
  expect not plan_with_source([2, 3], at(1, [3, 1]), []).moves_nothing
}

test "a source's elements may share positions" {
  sliding = plan_with_source([3, 3], at(0, [1, 1]), [])
  expect sliding.source_size == 5
  expect sliding.apply_to_copy(numbered(5)) == [0, 1, 2, 1, 2, 3, 2, 3, 4]

  repeated = plan_with_source([3, 3], at(0, [0, 1]), [:swap(0, 1)])
  expect repeated.source_size == 3
  expect repeated.apply_to_copy(numbered(3)) == [0, 0, 0, 1, 1, 1, 2, 2, 2]
}

test "a source's layout and buffer are judged whole, however little the chain keeps" {
  kept = Step.slice(0, 0, each(0, 1))
  expect plan_with_source([2, 3], at(3, [-4, 1]), [kept]) fails LayoutError {
    buffer: :source,
    problem: :out_of_range,
  }

  expect plan_with_source([2, 3], at(0, [4, 1]), [kept])
    .apply_to_copy(numbered(6)) fails SizeError { expected: 7, .. }
}

test "the shape is checked before the source's layout, and that before the steps" {
  expect plan_with_source([2, -3], at(0, [1]), [:reverse(2)]) fails ShapeError.negative_length(1)
  expect plan_with_source([1 << 32, 1 << 32], at(0, [0, 0]), []) fails ShapeError.too_many_elements
  expect plan_with_source([2, 3], at(0, [1]), [:reverse(2)]) fails LayoutError {
    buffer: :source,
    problem: :wrong_stride_count,
  }

  expect plan_with_source([2, 3], at(0, [3, 1]), [:reverse(2)]) fails StepError { position: 0, .. }
}

test "a source's layout can reach the limit, and have any stride on an axis of length 1" {
  most = Int.max_value()
  expect plan_with_source([2], at(0, [most - 1]), []).source_size == most
  expect plan_with_source([2], at(0, [most]), []) fails LayoutError { problem: :out_of_range, .. }
  expect plan_with_source([1, 3], at(0, [Int.min_value(), 1]), [:reverse(0)]).moves_nothing
}

test "an empty source takes any buffer, and a replaced list ends empty" {
  made = plan_with_source([0, 3], at(-5, [0, each(0, Int.min_value())]), [:reverse(1)])
  var array = numbered(each(0, 4))
  made.apply(edit array)
  expect made.moves_nothing and made.source_size == 0 and array.is_empty()
}

test "a plan prints its source's layout, and a refusal says what's wrong with one" {
  expect "{plan_with_source([2, 3], at(4, [-4, 1]), [])}" == """
    [2, 3] -> [2, 3]: copy blocks of 3
      source layout: start 4, strides [-4, 1]
      start at element 4
      axis of 2, stride -4
      axis of 3, stride 1
    """
  expect "{plan_with_source([3], at(0, [1]), [])}" == """
    [3] -> [3]: nothing to move
      source layout: start 0, strides [1]
    """
  expect "{LayoutError { buffer: :source, problem: :wrong_stride_count }}"
    == "the source's layout is refused: it needs one stride for each axis"
}

test "each way of applying a plan reads its source's layout as the model does" (seed: u64) {
  var rng = random.new(seed)
  shape = chains.any_shape(edit rng, small_lengths, 300)
  layout = chains.any_source_layout(edit rng, shape)
  steps = chains.any_chain(edit rng, shape)
  made = plan_with_source(shape, layout, steps)
  expected = model.read_positions(shape, layout, steps)

  expect made.source_size == model.size_needed(shape, layout)
  expect List.filled_by(made.count, i => made.source_index(i)) == expected
  expect List.filled_by(made.count, i => made.target_index(i)) == numbered(made.target_size)
  expect made.moves_nothing == (expected == numbered(model.count(shape)))

  var array = numbered(made.source_size + rng.below(3)), target = List.filled(made.count, -1)
  expect made.apply_to_copy(array) == expected
  made.apply_into(array, edit target)
  expect target == expected
  made.apply(edit array)
  expect array == expected
}

test "a list that's rearranged a part at a time may have a layout" {
  layout = each(at(0, [1000, 1, 25]), at(7, [1000, 3, 1]), at(39, [1000, 0, -1]), at(0, [0, 40, 1]))
  made = plan_with_source([67, 25, 40], layout, [])
  var array = numbered(made.count)
  made.apply(edit array)
  expect array == model.positions([67, 25, 40], layout)
}

// Targets that have a layout.

// A target of 9s, after the plan has written into it from a source that holds its own positions.
fn nines_after(made: TargetPlan, size: Int) -> List<Int> {
  var target = List.filled(size, 9)
  made.apply_into(numbered(made.source_size), edit target)
  target
}

test "a bottom-up array is written into a window" {
  made = plan_with_source([2, 3], at(4, [-4, 1]), [:reverse(1)]).with_target(at(6, [5, 1]))
  expect (made.source_size, made.target_size) == (7, 14)
  expect (made.source_index(3), made.target_index(3)) == (2, 11)
  expect nines_after(made, 20) == [9, 9, 9, 9, 9, 9, 6, 5, 4, 9, 9, 2, 1, 0, 9, 9, 9, 9, 9, 9]

  var target = List.filled(13, 9)
  expect made.apply_into(numbered(7), edit target) fails SizeError {
    buffer: :target,
    size: 13,
    expected: 14,
  }

  expect made.apply_into(numbered(6), edit target) fails SizeError {
    buffer: :source,
    size: 6,
    expected: 7,
  }

  expect target == List.filled(13, 9)
}

test "a source with no layout still needs its exact size" {
  var target = List.filled(20, 9)
  made = plan([2, 3], []).with_target(at(0, [4, 1]))
  expect made.apply_into(numbered(each(5, 7)), edit target) fails SizeError {
    buffer: :source,
    expected: 6,
    ..,
  }

  expect target == List.filled(20, 9)
}

test "a plan that writes each element where it's read moves nothing, but still fills its target" {
  padded = plan_with_source([2, 3], at(0, [4, 1]), [:swap(0, 1), :swap(0, 1)])
  made = padded.with_target(at(0, [4, 1]))
  expect made.moves_nothing and nines_after(made, 7) == [0, 1, 2, 9, 4, 5, 6]

  expect plan([2, 3], [:swap(0, 1), :reverse(0)]).with_target(at(2, [-1, 3])).moves_nothing
  expect not padded.with_target(each(at(1, [4, 1]), at(0, [5, 1]))).moves_nothing
  expect not plan([2, 3], []).with_target(at(0, [4, 1])).moves_nothing
  expect not plan([2, 3], [:slice(1, 0, each(0, 2))]).with_target(at(0, [3, 1])).moves_nothing
}

test "a target is refused if it could overlap" {
  overlap = LayoutError { buffer: :target, problem: :could_overlap }
  expect plan([3, 3], []).with_target(at(0, [each(1, 0), 1])) fails overlap
  expect plan([2, 3], []).with_target(at(0, [3, 2])) fails overlap

  spread = plan([2, 3], []).with_target(at(0, [5, 2]))
  expect spread.target_size == 10 and nines_after(spread, 10) == [0, 9, 1, 9, 2, 3, 9, 4, 9, 5]
  expect nines_after(plan([2, 3], []).with_target(at(1, [-1, 2])), 6) == [3, 0, 4, 1, 5, 2]
}

test "a target's layout is checked after the steps, against the result's shape" {
  message = "{plan([2, 3], [:reverse(2)]).with_target(at(0, [1]))}" catch e { "{e}" }
  expect message.starts_with("step 0, reverse(2), doesn't fit")
  expect plan([2, 3], []).with_target(at(0, [1])) fails LayoutError {
    buffer: :target,
    problem: :wrong_stride_count,
  }

  expect plan([2, 3], [:swap(0, 1)]).with_target(at(0, [2, 1])).target_size == 6
  expect plan([2, 3], [:slice(0, 0, 0)]).with_target(at(-5, [0, 0])).target_size == 0
}

test "an empty array takes buffers of any size, and changes none" {
  made = plan_with_source([0, 3], at(-5, [0, 0]), []).with_target(at(-5, [0, 0]))
  size = each(0, 4)
  var target = List.filled(size, 9)
  made.apply_into(numbered(each(0, 5)), edit target)
  expect made.moves_nothing and target == List.filled(size, 9)
}

test "an array with no axes is at its layout's start" {
  made = plan_with_source([], at(2, []), []).with_target(at(1, []))
  expect (made.source_size, made.target_size) == (3, 2)
  expect nines_after(made, 3) == [9, 2, 9]
}

// stress/checks.stet applies this one.
test "a frame is rotated into a canvas" {
  made = plan_with_source([1080, 1920, 3], at(0, [5824, 3, 1]), [:swap(0, 1), :reverse(1)])
    .with_target(at(1_152_600, [11_520, 3, 1]))
  last = made.count - 1
  expect (made.source_size, made.target_size) == (6_289_856, 23_262_720)
  expect (made.source_index(0), made.target_index(0)) == (6_284_096, 1_152_600)
  expect (made.source_index(last), made.target_index(last)) == (5759, 23_262_719)
  expect "{made}" == """
    [1080, 1920, 3] -> [1920, 1080, 3]: transpose pixels of 3 channels
      source layout: start 0, strides [5824, 3, 1]
      target layout: start 1152600, strides [11520, 3, 1]
      start at element 6284096 -> 1152600
      axis of 1920, stride 3 -> 11520
      axis of 1080, stride -5824 -> 3
      axis of 3, stride 1 -> 1
    """
}

test "a plan with nothing to do still prints its target's layout" {
  expect "{plan([3], []).with_target(at(0, [1]))}"
    == "[3] -> [3]: nothing to move\n  target layout: start 0, strides [1]"
  expect "{plan([3], [:slice(0, 1, 1)]).with_target(at(4, [2]))}"
    == "[3] -> [0]: nothing is kept\n  target layout: start 4, strides [2]"
}

test "a plan writes where the model does, and nowhere else" (seed: u64) {
  var rng = random.new(seed)
  shape = chains.any_shape(edit rng, small_lengths, 300)
  from = if rng.below(4) == 0 { none } else { some(chains.any_source_layout(edit rng, shape)) }
  steps = chains.any_chain(edit rng, shape)
  dense = if from is some(layout) {
    plan_with_source(shape, layout, steps)
  } else {
    plan(shape, steps)
  }

  to = chains.any_target_layout(edit rng, dense.shape)
  made = dense.with_target(to)
  (reads, writes) = (model.read_positions(shape, from, steps), model.positions(made.shape, to))

  expect made.source_size == model.size_needed(shape, from)
  expect made.target_size == model.size_needed(made.shape, to)
  expect List.filled_by(made.count, i => made.source_index(i)) == reads
  expect List.filled_by(made.count, i => made.target_index(i)) == writes
  expect made.moves_nothing == (reads.size == model.count(shape) and reads == writes)

  var target = List.filled(made.target_size + rng.below(3), -1)
  expected = model.written(target, reads, writes, i => i)
  made.apply_into(numbered(made.source_size), edit target)
  expect target == expected
}

test "layouts made of any numbers are planned or refused, and never panic" (seed: u64) {
  var rng = random.new(seed)
  shape = chains.any_shape(edit rng, [0, 1, 1, 2, 2, 2, 2, 3, 3, 3, 4, 5], 60)
  from = chains.any_numbers(edit rng, shape)
  dense = plan_with_source(shape, from, chains.any_chain(edit rng, shape)) catch LayoutError(e) {
    expect model.layout_problem(shape, from, is_target: false) == e.problem
    return
  }

  to = chains.any_numbers(edit rng, dense.shape)
  made = dense.with_target(to) catch e {
    expect model.layout_problem(dense.shape, to, is_target: true) == e.problem
    return
  }

  expect "{made}".contains("target layout: {to}")
}

// The same layout with its positions spread out, so that the highest only just fits.
fn stretched(shape: [Int], layout: Layout, edit rng: random.Rng) -> Layout {
  highest = max(layouts.source_size(shape, layout) - 1, 1)
  factor = if rng.below(2) == 0 { 1 } else { (Int.max_value() - 1) / highest }
  Layout {
    start: layout.start * factor + (Int.max_value() - 1 - highest * factor),
    strides: List.filled_by(
      shape.size,
      k => layout.strides[k] * if shape[k] > 1 { factor } else { 1 },
    ),
  }
}

test "nothing overflows in planning layouts whose positions only just fit" (seed: u64) {
  var rng = random.new(seed)
  shape = chains.any_shape(edit rng, [1, 2, 3, 4, 17, 33, 1 << 16, (1 << 31) - 1], 1 << 52)
  from = stretched(shape, chains.any_source_layout(edit rng, shape), edit rng)
  steps = chains.any_chain(edit rng, shape)
  dense = plan_with_source(shape, from, steps)
  if dense.count == 0 { return }
  to = stretched(dense.shape, chains.any_target_layout(edit rng, dense.shape), edit rng)
  made = dense.with_target(to)

  expect "{made}".starts_with("{shape} -> {made.shape}: ")
  for i in [0, rng.below(made.count), made.count - 1] {
    n = model.source_index(model.shapes_along(shape, steps), steps, i)
    expect made.source_index(i) == model.position(shape, from, n)
    expect dense.source_index(i) == made.source_index(i)
    expect made.target_index(i) == model.position(made.shape, to, i)
  }
}

test "several cores can write with one plan at once" {
  made = plan([17, 19], [:swap(0, 1)]).with_target(at(3, [20, 1]))
  sizes: List<Int> = [380, 400, 420]
  results = simulate(only: [], () => cores.map(sizes, size => nines_after(made, size)))
  expect results == sizes.map(size => nines_after(made, size))
}

// Ways back.

fn put_back(back: WayBack, source: [Int], take target: List<Int>) -> List<Int> {
  back.apply_into(source, edit target)
  target
}

test "color is put first, and back" {
  back = plan([2, 2, 3], [:permute([2, 0, 1])]).way_back()
  expect back.source_shape == [3, 2, 2] and back.shape == [3, 2, 2]
  expect put_back(back, numbered(12).map(i => 100 + i), List.filled(12, 9))
    == [100, 104, 108, 101, 105, 109, 102, 106, 110, 103, 107, 111]
  expect (back.source_index(1), back.target_index(1)) == (1, 3)
}

test "a mirrored crop is put back, between buffers of exact sizes" {
  back = plan([3, 4], [:slice(0, 1, 3), :slice(1, 1, 3), :reverse(1)]).way_back()
  expect put_back(back, [20, 21, 22, 23], numbered(12)) == [0, 1, 2, 3, 4, 21, 20, 7, 8, 23, 22, 11]

  size = each(11, 13)
  var target = numbered(size)
  wrong_target = SizeError { buffer: :target, size, expected: 12 }
  wrong_source = SizeError { buffer: :source, size: 5, expected: 4 }
  expect back.apply_into([20, 21, 22, 23], edit target) fails wrong_target
  expect back.apply_into(numbered(5), edit target) fails wrong_source
  expect put_back(back, numbered(5), numbered(12)) fails wrong_source
  expect target == numbered(size)
}

test "what was thinned away keeps what it held" {
  back = plan([7], [:reverse(0), :every_nth(0, 3)]).way_back()
  expect put_back(back, [20, 21, 22], List.filled(7, 9)) == [22, 9, 9, 21, 9, 9, 20]
}

test "a way back goes from the target's layout to the source's" {
  first = plan_with_source([2, 3], at(4, [-4, 1]), [:reverse(1)]).with_target(at(6, [5, 1]))
  back = first.way_back()
  expect (back.source_size, back.target_size) == (14, 7)
  expect put_back(back, numbered(20), List.filled(8, 99)) == [13, 12, 11, 99, 8, 7, 6, 99]
  expect (back.source_index(3), back.target_index(3)) == (11, 2)
  expect put_back(back, numbered(13), numbered(7)) fails SizeError {
    buffer: :source,
    size: 13,
    expected: 14,
  }
}

test "the way back of a first row moves nothing, but needs the whole buffer and fills its part" {
  first = plan_with_source([2, 3], at(0, [4, 1]), [:slice(0, 0, 1)])
  back = first.way_back()
  expect back.moves_nothing and not first.moves_nothing
  expect put_back(back, [20, 21, 22], List.filled(7, 9)) == [20, 21, 22, 9, 9, 9, 9]
  expect put_back(back, [20, 21, 22], List.filled(6, 9)) fails SizeError {
    buffer: :target,
    size: 6,
    expected: 7,
  }
}

test "the way back of no elements still judges its buffers" {
  back = plan([2, 3], [:slice(1, 0, 0)]).way_back()
  expect back.source_shape == [2, 0] and back.shape == [2, 0] and back.moves_nothing
  expect put_back(back, [], numbered(6)) == numbered(6)
  expect put_back(back, [], numbered(each(0, 5, 7))) fails SizeError {
    buffer: :target,
    expected: 6,
    ..,
  }

  expect put_back(back, [1], numbered(6)) fails SizeError { buffer: :source, expected: 0, .. }
}

expect put_back(plan([], []).way_back(), [5], [9]) == [5]

// stress/checks.stet applies this one.
test "a frame is rotated back out of a canvas" {
  back = plan_with_source([1080, 1920, 3], at(0, [5824, 3, 1]), [:swap(0, 1), :reverse(1)])
    .with_target(at(1_152_600, [11_520, 3, 1]))
    .way_back()
  last = back.count - 1
  expect (back.source_size, back.target_size) == (23_262_720, 6_289_856)
  expect (back.source_index(0), back.target_index(0)) == (1_152_600, 6_284_096)
  expect (back.source_index(last), back.target_index(last)) == (23_262_719, 5759)
  expect "{back}" == """
    [1920, 1080, 3] -> [1920, 1080, 3]: transpose pixels of 3 channels
      source layout: start 1152600, strides [11520, 3, 1]
      target layout: start 6284096, strides [3, -5824, 1]
      start at element 1155837 -> 0
      axis of 1080, stride -3 -> 5824
      axis of 1920, stride 11520 -> 3
      axis of 3, stride 1 -> 1
    """
}

test "a way back prints no layout for a buffer that had none" {
  expect "{plan([7], [:reverse(0), :every_nth(0, 3)]).way_back()}" == """
    [3] -> [3]: move single elements
      start at element 2 -> 0
      axis of 3, stride -1 -> 3
    """
  expect "{plan([2, 3], [:slice(1, 0, each(0, 3))]).way_back()}".ends_with("]: nothing to move")
}

test "there's no way back if two elements were read from one position" {
  first = plan_with_source([3, 3], at(0, [each(0, 1, 2), 1]), [])
  expect first.way_back() fails WayBackError.shared_position
  expect first.with_target(at(0, [4, 1])).way_back() fails WayBackError.shared_position
}

// Why there's no way back from a plan with this source, or "" if there is one.
fn way_back_refusal(shape: [Int], layout: Layout, steps: [Step] = []) -> Text {
  _ = plan_with_source(shape, layout, steps).way_back() catch e { return "{e}" }
  ""
}

const sharing = "there's no way back: two elements of the result are read from one position"

test "overlapping frames and repeated rows are told why they have no way back" {
  expect way_back_refusal([1_000_000, 2048], at(0, [512, 1])) == sharing
  expect way_back_refusal([2, 3], at(0, [0, 1])) == sharing
  expect way_back_refusal([1_000_000, 2048], at(0, [512, 1]), [:every_nth(0, 4)]) == ""
}

test "a source that shares positions has a way back, if the chain keeps each only once" {
  windows = plan_with_source([3, 2], at(0, [1, 1]), [:every_nth(0, 2)])
  expect put_back(windows.way_back(), [20, 21, 22, 23], numbered(4)) == [20, 21, 22, 23]

  one_row = plan_with_source([3, 2], at(1, [0, 1]), [:slice(0, 2, 3)])
  expect put_back(one_row.way_back(), [20, 21], numbered(3)) == [0, 20, 21]
  expect plan_with_source([3, 2], at(0, [0, 0]), [:slice(1, 0, 0)]).way_back().moves_nothing
}

test "axes that interleave and never meet have a way back, though a target can't be given them" {
  back = plan_with_source([2, 3], at(0, [3, 2]), []).way_back()
  expect put_back(back, numbered(6), List.filled(8, 9)) == [0, 9, 1, 3, 2, 4, 9, 5]

  across = plan_with_source([3, 2], at(0, [2, 3]), []).way_back()
  expect put_back(across, [20, 21, 22, 23, 24, 25], List.filled(8, 9))
    == [20, 9, 22, 21, 24, 23, 9, 25]
  message = "{plan([3, 2], []).with_target(at(0, [2, 3]))}" catch e { "{e}" }
  expect message == "the target's layout is refused: its elements could overlap"
}

// test/tangles.sh has more of these, in an optimized build.
test "axes that are too tangled to check are refused, unless the chain keeps few of them" {
  set_time_limit(120s)
  (shape, layout) = (List.filled(22, 2), at(0, List.filled_by(22, i => (1 << 22) + (1 << i))))
  expect plan_with_source(shape, layout, []).way_back() fails WayBackError.too_long_to_check
  expect way_back_refusal(shape, layout, List.filled_by(10, axis => Step.slice(axis, 0, 1))) == ""
}

test "a window that would do for a target is never too large to check" {
  shape = List.filled(62, 2)
  expect plan(shape, [:swap(0, 61)]).way_back().count == 1 << 62
  expect way_back_refusal(shape, at(0, List.filled_by(62, i => 1 << i))) == ""
  expect way_back_refusal([1 << 40, 1 << 20], at(0, [1, 1]), [:every_nth(0, 1 << 20)]) == ""
}

// Checks a way back against the positions that the model says the first plan reads and writes.
fn check_way_back(back: WayBack, reads: [Int], writes: [Int], source_size: Int, target_size: Int) {
  expect List.filled_by(back.count, i => back.source_index(i)) == writes
  expect List.filled_by(back.count, i => back.target_index(i)) == reads
  expect back.moves_nothing == (reads == writes)
  expect back.target_layout is not some(window) or model.positions(back.shape, window) == reads

  target = List.filled(target_size, -1)
  expect put_back(back, numbered(source_size), target)
    == model.written(target, writes, reads, i => i)
}

test "a way back writes where the model says its plan reads, and restores the source" (seed: u64) {
  var rng = random.new(seed)
  shape = chains.any_shape(edit rng, small_lengths, 300)
  from = match rng.below(3) {
    0 => none
    1 => some(chains.any_source_layout(edit rng, shape))
    else => some(chains.any_tangled_layout(edit rng, shape))
  }

  steps = chains.any_chain(edit rng, shape)
  dense = if from is some(layout) {
    plan_with_source(shape, layout, steps)
  } else {
    plan(shape, steps)
  }

  to = chains.any_target_layout(edit rng, dense.shape)
  placed = dense.with_target(to)
  reads = model.read_positions(shape, from, steps)
  if model.has_repeats(reads) {
    expect dense.way_back() fails WayBackError.shared_position
    expect placed.way_back() fails WayBackError.shared_position
    return
  }

  source = numbered(dense.source_size + if from is none { 0 } else { rng.below(3) })
  var canvas = List.filled(placed.target_size + rng.below(3), -1)
  placed.apply_into(source, edit canvas)
  expect put_back(placed.way_back(), canvas, source) == source
  expect put_back(dense.way_back(), dense.apply_to_copy(source), source) == source

  check_way_back(dense.way_back(), reads, numbered(dense.count), dense.count, source.size)
  check_way_back(
    placed.way_back(),
    reads,
    model.positions(dense.shape, to),
    canvas.size,
    source.size,
  )
}

test "a way back uses the method of a plan that's given the same positions by layouts" (seed: u64) {
  var rng = random.new(seed)
  shape = chains.any_shape(edit rng, [1, 2, 3, 4, 12, 17, 33, 100], 1 << 20)
  from = chains.any_target_layout(edit rng, shape)
  dense = plan_with_source(shape, from, chains.any_chain(edit rng, shape))
  to = chains.any_target_layout(edit rng, dense.shape)
  back = dense.with_target(to).way_back()
  window = back.target_layout else panic("the source had a layout")
  expect "{back}" == "{plan_with_source(dense.shape, to, []).with_target(window)}"
}

test "a way back doesn't use the kernel that writes past its pixels, even with no layouts" {
  channels = each(9..=15)
  back = plan([35, channels], [:slice(0, 1, 34), :swap(0, 1)]).way_back()
  expect "{back}".contains(": transpose tiles of 8x8")
}

test "nothing overflows in planning a way back whose count or positions only just fit" (seed: u64) {
  var rng = random.new(seed)
  var shape = chains.any_shape(edit rng, [1, 2, 3, 4, 17, 33, 1 << 16, (1 << 31) - 1], 1 << 52)
  from = stretched(shape, chains.any_source_layout(edit rng, shape), edit rng)
  first = if rng.below(2) == 0 {
    plan_with_source(shape, from, chains.any_chain(edit rng, shape))
  } else {
    shape.insert(rng.below(shape.size + 1), Int.max_value() / model.count(shape))
    plan(shape, chains.any_chain(edit rng, shape))
  }

  back = first.way_back() catch _ {
    // A source that would do as a target has no position twice.
    expect first.source_layout is not none
    expect layouts.target_size(shape, from) fails :could_overlap
    return
  }

  expect "{back}".starts_with("{first.shape} -> {first.shape}: ")
  if back.count == 0 { return }
  for i in [0, rng.below(back.count), back.count - 1] {
    expect (back.source_index(i), back.target_index(i)) == (i, first.source_index(i))
  }
}

test "an empty array has a way back, however long its other axes are" {
  (shape, least) = ([Int.max_value(), 0, Int.max_value()], Int.min_value())
  back = plan_with_source(shape, at(least, [least, 0, 1]), [:reverse(0)]).way_back()
  expect back.moves_nothing and put_back(back, [], numbered(4)) == numbered(4)
  expect put_back(plan(shape, [:reverse(2)]).way_back(), [], []).is_empty()
}

test "a way back has no limit on the number of axes" {
  back = plan([2] + List.filled(5000, 1) + [3], [:swap(0, 5001)]).way_back()
  expect put_back(back, [0, 3, 1, 4, 2, 5], List.filled(6, 9)) == numbered(6)
}

test "several cores can use one way back at once" {
  first = plan([17, 19], [:swap(0, 1)])
  back = first.way_back()
  sources = [0, 1000, 2000].map(start => numbered(first.count).map(i => start + i))
  results = simulate(only: [], () => {
    cores.map(sources, source => put_back(back, first.apply_to_copy(source), List.filled(323, 9)))
  })

  expect results == sources
}
