import cores
import random
import ./test/chains { small_lengths }
import ./test/helpers { at, numbered }
import ./test/model

// A target of 9s, after the plan has written into it from a source that holds its own positions.
fn nines_after(made: TargetPlan, size: Int) -> List<Int> {
  var target = List.filled(size, 9)
  made.apply_into(numbered(made.source_size), edit target)
  target
}

test "a bottom-up array is written into a window" {
  made = plan_with_source([2, 3], at(4, [-4, 1]), [:reverse(1)]).with_target(at(6, [5, 1]))
  expect (made.source_size, made.target_size) == (7, 14)
  expect (made.source_index(3), made.target_index(3)) == (2, 11)
  expect nines_after(made, 20) == [9, 9, 9, 9, 9, 9, 6, 5, 4, 9, 9, 2, 1, 0, 9, 9, 9, 9, 9, 9]

  var target = List.filled(13, 9)
  expect made.apply_into(numbered(7), edit target) fails SizeError {
    buffer: :target,
    size: 13,
    expected: 14,
  }

  expect made.apply_into(numbered(6), edit target) fails SizeError {
    buffer: :source,
    size: 6,
    expected: 7,
  }

  expect target == List.filled(13, 9)
}

test "a source with no layout still needs its exact size" {
  var target = List.filled(20, 9)
  made = plan([2, 3], []).with_target(at(0, [4, 1]))
  expect made.apply_into(numbered(each(5, 7)), edit target) fails SizeError {
    buffer: :source,
    expected: 6,
    ..,
  }

  expect target == List.filled(20, 9)
}

test "a plan that writes each element where it's read moves nothing, but still fills its target" {
  padded = plan_with_source([2, 3], at(0, [4, 1]), [:swap(0, 1), :swap(0, 1)])
  made = padded.with_target(at(0, [4, 1]))
  expect made.moves_nothing and nines_after(made, 7) == [0, 1, 2, 9, 4, 5, 6]

  expect plan([2, 3], [:swap(0, 1), :reverse(0)]).with_target(at(2, [-1, 3])).moves_nothing
  expect not padded.with_target(each(at(1, [4, 1]), at(0, [5, 1]))).moves_nothing
  expect not plan([2, 3], []).with_target(at(0, [4, 1])).moves_nothing
  expect not plan([2, 3], [:slice(1, 0, each(0, 2))]).with_target(at(0, [3, 1])).moves_nothing
}

test "a target is refused if it could overlap" {
  overlap = LayoutError { buffer: :target, problem: :could_overlap }
  expect plan([3, 3], []).with_target(at(0, [each(1, 0), 1])) fails overlap
  expect plan([2, 3], []).with_target(at(0, [3, 2])) fails overlap

  spread = plan([2, 3], []).with_target(at(0, [5, 2]))
  expect spread.target_size == 10 and nines_after(spread, 10) == [0, 9, 1, 9, 2, 3, 9, 4, 9, 5]
  expect nines_after(plan([2, 3], []).with_target(at(1, [-1, 2])), 6) == [3, 0, 4, 1, 5, 2]
}

test "a target's layout is checked after the steps, against the result's shape" {
  message = "{plan([2, 3], [:reverse(2)]).with_target(at(0, [1]))}" catch e { "{e}" }
  expect message.starts_with("step 0, reverse(2), doesn't fit")
  expect plan([2, 3], []).with_target(at(0, [1])) fails LayoutError {
    buffer: :target,
    problem: :wrong_stride_count,
  }

  expect plan([2, 3], [:swap(0, 1)]).with_target(at(0, [2, 1])).target_size == 6
  expect plan([2, 3], [:slice(0, 0, 0)]).with_target(at(-5, [0, 0])).target_size == 0
}

test "an empty array takes buffers of any size, and changes none" {
  made = plan_with_source([0, 3], at(-5, [0, 0]), []).with_target(at(-5, [0, 0]))
  size = each(0, 4)
  var target = List.filled(size, 9)
  made.apply_into(numbered(each(0, 5)), edit target)
  expect made.moves_nothing and target == List.filled(size, 9)
}

test "an array with no axes is at its layout's start" {
  made = plan_with_source([], at(2, []), []).with_target(at(1, []))
  expect (made.source_size, made.target_size) == (3, 2)
  expect nines_after(made, 3) == [9, 2, 9]
}

// stress/checks.stet applies this one.
test "a frame is rotated into a canvas" {
  made = plan_with_source([1080, 1920, 3], at(0, [5824, 3, 1]), [:swap(0, 1), :reverse(1)])
    .with_target(at(1_152_600, [11_520, 3, 1]))
  last = made.count - 1
  expect (made.source_size, made.target_size) == (6_289_856, 23_262_720)
  expect (made.source_index(0), made.target_index(0)) == (6_284_096, 1_152_600)
  expect (made.source_index(last), made.target_index(last)) == (5759, 23_262_719)
  expect "{made}" == """
    [1080, 1920, 3] -> [1920, 1080, 3]: transpose pixels of 3 channels
      source layout: start 0, strides [5824, 3, 1]
      target layout: start 1152600, strides [11520, 3, 1]
      start at element 6284096 -> 1152600
      axis of 1920, stride 3 -> 11520
      axis of 1080, stride -5824 -> 3
      axis of 3, stride 1 -> 1
    """
}

test "a target that runs backward is written and printed from its lowest position" {
  made = plan([2, 3], []).with_target(at(5, [-3, -1]))
  expect nines_after(made, 6) == [5, 4, 3, 2, 1, 0]
  expect "{made}" == """
    [2, 3] -> [2, 3]: reverse blocks of 6
      target layout: start 5, strides [-3, -1]
      start at element 5 -> 0
      axis of 6, stride -1 -> 1
    """
}

test "a plan with nothing to do still prints its target's layout" {
  expect "{plan([3], []).with_target(at(0, [1]))}"
    == "[3] -> [3]: nothing to move\n  target layout: start 0, strides [1]"
  expect "{plan([3], [:slice(0, 1, 1)]).with_target(at(4, [2]))}"
    == "[3] -> [0]: nothing is kept\n  target layout: start 4, strides [2]"
}

test "a plan writes where the model does, and nowhere else" (seed: u64) {
  var rng = random.new(seed)
  shape = chains.any_shape(edit rng, small_lengths, 300)
  from = if rng.below(4) == 0 { none } else { some(chains.any_source_layout(edit rng, shape)) }
  steps = chains.any_chain(edit rng, shape)
  dense = if from is some(layout) {
    plan_with_source(shape, layout, steps)
  } else {
    plan(shape, steps)
  }

  to = chains.any_target_layout(edit rng, dense.shape)
  made = dense.with_target(to)
  (reads, writes) = (model.read_positions(shape, from, steps), model.positions(made.shape, to))

  expect made.source_size == model.size_needed(shape, from)
  expect made.target_size == model.size_needed(made.shape, to)
  expect List.filled_by(made.count, i => made.source_index(i)) == reads
  expect List.filled_by(made.count, i => made.target_index(i)) == writes
  expect made.moves_nothing == (reads.size == model.count(shape) and reads == writes)

  var target = List.filled(made.target_size + rng.below(3), -1)
  expected = model.written(target, reads, writes, i => i)
  made.apply_into(numbered(made.source_size), edit target)
  expect target == expected
}

test "layouts made of any numbers are planned or refused, and never panic" (seed: u64) {
  var rng = random.new(seed)
  shape = chains.any_shape(edit rng, [0, 1, 1, 2, 2, 2, 2, 3, 3, 3, 4, 5], 60)
  from = chains.any_numbers(edit rng, shape)
  dense = plan_with_source(shape, from, chains.any_chain(edit rng, shape)) catch LayoutError(e) {
    expect model.layout_problem(shape, from, is_target: false) == e.problem
    return
  }

  to = chains.any_numbers(edit rng, dense.shape)
  made = dense.with_target(to) catch e {
    expect model.layout_problem(dense.shape, to, is_target: true) == e.problem
    return
  }

  expect "{made}".contains("target layout: {to}")
}

test "nothing overflows in planning layouts whose positions only just fit" (seed: u64) {
  var rng = random.new(seed)
  shape = chains.any_shape(edit rng, [1, 2, 3, 4, 17, 33, 1 << 16, (1 << 31) - 1], 1 << 52)
  from = chains.stretched(edit rng, shape, chains.any_source_layout(edit rng, shape))
  steps = chains.any_chain(edit rng, shape)
  dense = plan_with_source(shape, from, steps)
  if dense.count == 0 { return }
  to = chains.stretched(edit rng, dense.shape, chains.any_target_layout(edit rng, dense.shape))
  made = dense.with_target(to)

  expect "{made}".starts_with("{shape} -> {made.shape}: ")
  for i in [0, rng.below(made.count), made.count - 1] {
    n = model.source_index(model.shapes_along(shape, steps), steps, i)
    expect made.source_index(i) == model.position(shape, from, n)
    expect dense.source_index(i) == made.source_index(i)
    expect made.target_index(i) == model.position(made.shape, to, i)
  }
}

test "several cores can write with one plan at once" {
  made = plan([17, 19], [:swap(0, 1)]).with_target(at(3, [20, 1]))
  sizes: List<Int> = [380, 400, 420]
  results = simulate(only: [], () => cores.map(sizes, size => nines_after(made, size)))
  expect results == sizes.map(size => nines_after(made, size))
}
