import cores
import random
import ./test/chains { small_lengths }
import ./test/helpers { at, numbered }
import ./test/model

fn put_back(back: WayBack, source: [Int], take target: List<Int>) -> List<Int> {
  back.apply_into(source, edit target)
  target
}

test "color is put first, and back" {
  back = plan([2, 2, 3], [:permute([2, 0, 1])]).way_back()
  expect back.source_shape == [3, 2, 2] and back.shape == [3, 2, 2]
  expect put_back(back, numbered(12).map(i => 100 + i), List.filled(12, 9))
    == [100, 104, 108, 101, 105, 109, 102, 106, 110, 103, 107, 111]
  expect (back.source_index(1), back.target_index(1)) == (1, 3)
}

test "a mirrored crop is put back, between buffers of exact sizes" {
  back = plan([3, 4], [:slice(0, 1, 3), :slice(1, 1, 3), :reverse(1)]).way_back()
  expect put_back(back, [20, 21, 22, 23], numbered(12)) == [0, 1, 2, 3, 4, 21, 20, 7, 8, 23, 22, 11]

  size = each(11, 13)
  var target = numbered(size)
  wrong_target = SizeError { buffer: :target, size, expected: 12 }
  wrong_source = SizeError { buffer: :source, size: 5, expected: 4 }
  expect back.apply_into([20, 21, 22, 23], edit target) fails wrong_target
  expect back.apply_into(numbered(5), edit target) fails wrong_source
  expect put_back(back, numbered(5), numbered(12)) fails wrong_source
  expect target == numbered(size)
}

test "what was thinned away keeps what it held" {
  back = plan([7], [:reverse(0), :every_nth(0, 3)]).way_back()
  expect put_back(back, [20, 21, 22], List.filled(7, 9)) == [22, 9, 9, 21, 9, 9, 20]
}

test "a way back goes from the target's layout to the source's" {
  first = plan_with_source([2, 3], at(4, [-4, 1]), [:reverse(1)]).with_target(at(6, [5, 1]))
  back = first.way_back()
  expect (back.source_size, back.target_size) == (14, 7)
  expect put_back(back, numbered(20), List.filled(8, 99)) == [13, 12, 11, 99, 8, 7, 6, 99]
  expect (back.source_index(3), back.target_index(3)) == (11, 2)
  expect put_back(back, numbered(13), numbered(7)) fails SizeError {
    buffer: :source,
    size: 13,
    expected: 14,
  }
}

test "the way back of a first row moves nothing, but needs the whole buffer and fills its part" {
  first = plan_with_source([2, 3], at(0, [4, 1]), [:slice(0, 0, 1)])
  back = first.way_back()
  expect back.moves_nothing and not first.moves_nothing
  expect put_back(back, [20, 21, 22], List.filled(7, 9)) == [20, 21, 22, 9, 9, 9, 9]
  expect put_back(back, [20, 21, 22], List.filled(6, 9)) fails SizeError {
    buffer: :target,
    size: 6,
    expected: 7,
  }
}

test "the way back of no elements still judges its buffers" {
  back = plan([2, 3], [:slice(1, 0, 0)]).way_back()
  expect back.source_shape == [2, 0] and back.shape == [2, 0] and back.moves_nothing
  expect put_back(back, [], numbered(6)) == numbered(6)
  expect put_back(back, [], numbered(each(0, 5, 7))) fails SizeError {
    buffer: :target,
    expected: 6,
    ..,
  }

  expect put_back(back, [1], numbered(6)) fails SizeError { buffer: :source, expected: 0, .. }
}

expect put_back(plan([], []).way_back(), [5], [9]) == [5]

// stress/checks.stet applies this one.
test "a frame is rotated back out of a canvas" {
  back = plan_with_source([1080, 1920, 3], at(0, [5824, 3, 1]), [:swap(0, 1), :reverse(1)])
    .with_target(at(1_152_600, [11_520, 3, 1]))
    .way_back()
  last = back.count - 1
  expect (back.source_size, back.target_size) == (23_262_720, 6_289_856)
  expect (back.source_index(0), back.target_index(0)) == (1_152_600, 6_284_096)
  expect (back.source_index(last), back.target_index(last)) == (23_262_719, 5759)
  expect "{back}" == """
    [1920, 1080, 3] -> [1920, 1080, 3]: transpose pixels of 3 channels
      source layout: start 1152600, strides [11520, 3, 1]
      target layout: start 6284096, strides [3, -5824, 1]
      start at element 1155837 -> 0
      axis of 1080, stride -3 -> 5824
      axis of 1920, stride 11520 -> 3
      axis of 3, stride 1 -> 1
    """
}

test "a way back prints no layout for a buffer that had none" {
  expect "{plan([7], [:reverse(0), :every_nth(0, 3)]).way_back()}" == """
    [3] -> [3]: move single elements
      start at element 2 -> 0
      axis of 3, stride -1 -> 3
    """
  expect "{plan([2, 3], [:slice(1, 0, each(0, 3))]).way_back()}".ends_with("]: nothing to move")
}

test "a way back from a layout to a dense source needs that source's exact size" {
  back = plan([2, 3], [:slice(0, 1, 2)]).with_target(at(2, [100, 2])).way_back()
  source = [10, 11, 12, 13, 14, 15, 16, 17]
  expect (back.source_size, back.target_size) == (7, 6) and back.target_layout is none
  expect put_back(back, source, List.filled(6, 9)) == [9, 9, 9, 12, 14, 16]

  message = "{put_back(back, source, List.filled(7, 9))}" catch e { "{e}" }
  expect message == "the target has 7 elements, but the plan needs 6"
  expect "{back}" == """
    [1, 3] -> [1, 3]: move single elements
      source layout: start 2, strides [100, 2]
      start at element 2 -> 3
      axis of 3, stride 2 -> 1
    """
}

test "the way back of no elements still prints both layouts" {
  first = plan_with_source([2, 3], at(1, [4, 1]), [:slice(1, 0, 0)]).with_target(at(3, [5, 1]))
  back = first.way_back()
  expect (back.source_size, back.target_size) == (0, 8)
  expect "{back}" == """
    [2, 0] -> [2, 0]: nothing to move
      source layout: start 3, strides [5, 1]
      target layout: start 1, strides [4, 1]
    """
}

test "there's no way back if two elements were read from one position" {
  first = plan_with_source([3, 3], at(0, [each(0, 1, 2), 1]), [])
  expect first.way_back() fails WayBackError.shared_position
  expect first.with_target(at(0, [4, 1])).way_back() fails WayBackError.shared_position
}

// Why there's no way back from a plan with this source, or "" if there is one.
fn way_back_refusal(shape: [Int], layout: Layout, steps: [Step] = []) -> Text {
  _ = plan_with_source(shape, layout, steps).way_back() catch e { return "{e}" }
  ""
}

const sharing = "there's no way back: two elements of the result are read from one position"

test "overlapping frames and repeated rows are told why they have no way back" {
  expect way_back_refusal([1_000_000, 2048], at(0, [512, 1])) == sharing
  expect way_back_refusal([2, 3], at(0, [0, 1])) == sharing
  expect way_back_refusal([1_000_000, 2048], at(0, [512, 1]), [:every_nth(0, 4)]) == ""
}

test "a source that shares positions has a way back, if the chain keeps each only once" {
  windows = plan_with_source([3, 2], at(0, [1, 1]), [:every_nth(0, 2)])
  expect put_back(windows.way_back(), [20, 21, 22, 23], numbered(4)) == [20, 21, 22, 23]

  one_row = plan_with_source([3, 2], at(1, [0, 1]), [:slice(0, 2, 3)])
  expect put_back(one_row.way_back(), [20, 21], numbered(3)) == [0, 20, 21]
  expect plan_with_source([3, 2], at(0, [0, 0]), [:slice(1, 0, 0)]).way_back().moves_nothing
}

test "axes that interleave and never meet have a way back, though a target can't be given them" {
  back = plan_with_source([2, 3], at(0, [3, 2]), []).way_back()
  expect put_back(back, numbered(6), List.filled(8, 9)) == [0, 9, 1, 3, 2, 4, 9, 5]

  across = plan_with_source([3, 2], at(0, [2, 3]), []).way_back()
  expect put_back(across, [20, 21, 22, 23, 24, 25], List.filled(8, 9))
    == [20, 9, 22, 21, 24, 23, 9, 25]
  message = "{plan([3, 2], []).with_target(at(0, [2, 3]))}" catch e { "{e}" }
  expect message == "the target's layout is refused: its elements could overlap"
}

// test/tangles.sh has more of these, in an optimized build.
test "axes that are too tangled to check are refused, unless the chain keeps few of them" {
  set_time_limit(120s)
  (shape, layout) = (List.filled(22, 2), at(0, List.filled_by(22, i => (1 << 22) + (1 << i))))
  expect plan_with_source(shape, layout, []).way_back() fails WayBackError.too_long_to_check
  expect way_back_refusal(shape, layout, List.filled_by(10, axis => Step.slice(axis, 0, 1))) == ""
}

test "axes that are too tangled to check can be given a target, but still have no way back" {
  set_time_limit(120s)
  (shape, layout) = (List.filled(22, 2), at(0, List.filled_by(22, i => (1 << 22) + (1 << i))))
  placed = plan_with_source(shape, layout, []).with_target(at(0, List.filled_by(22, i => 1 << i)))
  expect placed.target_size == 4_194_304
  expect placed.way_back() fails WayBackError.too_long_to_check
}

test "a window that would do for a target is never too large to check" {
  shape = List.filled(62, 2)
  expect plan(shape, [:swap(0, 61)]).way_back().count == 1 << 62
  expect way_back_refusal(shape, at(0, List.filled_by(62, i => 1 << i))) == ""
  expect way_back_refusal([1 << 40, 1 << 20], at(0, [1, 1]), [:every_nth(0, 1 << 20)]) == ""
}

// Checks a way back against the positions that the model says the first plan reads and writes.
fn check_way_back(back: WayBack, reads: [Int], writes: [Int], source_size: Int, target_size: Int) {
  expect List.filled_by(back.count, i => back.source_index(i)) == writes
  expect List.filled_by(back.count, i => back.target_index(i)) == reads
  expect back.moves_nothing == (reads == writes)
  expect back.target_layout is not some(window) or model.positions(back.shape, window) == reads

  target = List.filled(target_size, -1)
  expect put_back(back, numbered(source_size), target)
    == model.written(target, writes, reads, i => i)
}

test "a way back writes where the model says its plan reads, and restores the source" (seed: u64) {
  var rng = random.new(seed)
  shape = chains.any_shape(edit rng, small_lengths, 300)
  from = match rng.below(3) {
    0 => none
    1 => some(chains.any_source_layout(edit rng, shape))
    else => some(chains.any_tangled_layout(edit rng, shape))
  }

  steps = chains.any_chain(edit rng, shape)
  dense = if from is some(layout) {
    plan_with_source(shape, layout, steps)
  } else {
    plan(shape, steps)
  }

  to = chains.any_target_layout(edit rng, dense.shape)
  placed = dense.with_target(to)
  reads = model.read_positions(shape, from, steps)
  if model.has_repeats(reads) {
    expect dense.way_back() fails WayBackError.shared_position
    expect placed.way_back() fails WayBackError.shared_position
    return
  }

  source = numbered(dense.source_size + if from is none { 0 } else { rng.below(3) })
  var canvas = List.filled(placed.target_size + rng.below(3), -1)
  placed.apply_into(source, edit canvas)
  expect put_back(placed.way_back(), canvas, source) == source
  expect put_back(dense.way_back(), dense.apply_to_copy(source), source) == source

  check_way_back(dense.way_back(), reads, numbered(dense.count), dense.count, source.size)
  check_way_back(
    placed.way_back(),
    reads,
    model.positions(dense.shape, to),
    canvas.size,
    source.size,
  )
}

test "a way back uses the method of a plan that's given the same positions by layouts" (seed: u64) {
  var rng = random.new(seed)
  shape = chains.any_shape(edit rng, [1, 2, 3, 4, 12, 17, 33, 100], 1 << 20)
  from = chains.any_target_layout(edit rng, shape)
  dense = plan_with_source(shape, from, chains.any_chain(edit rng, shape))
  to = chains.any_target_layout(edit rng, dense.shape)
  back = dense.with_target(to).way_back()
  window = back.target_layout else panic("the source had a layout")
  expect "{back}" == "{plan_with_source(dense.shape, to, []).with_target(window)}"
}

test "a way back doesn't use the kernel that writes past its pixels, even with no layouts" {
  channels = each(9..=15)
  back = plan([35, channels], [:slice(0, 1, 34), :swap(0, 1)]).way_back()
  expect "{back}".contains(": transpose tiles of 8x8")
}

test "nothing overflows in planning a way back whose count or positions only just fit" (seed: u64) {
  var rng = random.new(seed)
  var shape = chains.any_shape(edit rng, [1, 2, 3, 4, 17, 33, 1 << 16, (1 << 31) - 1], 1 << 52)
  from = chains.stretched(edit rng, shape, chains.any_source_layout(edit rng, shape))
  first = if rng.below(2) == 0 {
    plan_with_source(shape, from, chains.any_chain(edit rng, shape))
  } else {
    shape.insert(rng.below(shape.size + 1), Int.max_value() / model.count(shape))
    plan(shape, chains.any_chain(edit rng, shape))
  }

  back = first.way_back() catch _ {
    // A source that would do as a target has no position twice.
    expect first.source_layout is not none
    expect layouts.target_size(shape, from) fails :could_overlap
    return
  }

  expect "{back}".starts_with("{first.shape} -> {first.shape}: ")
  if back.count == 0 { return }
  for i in [0, rng.below(back.count), back.count - 1] {
    expect (back.source_index(i), back.target_index(i)) == (i, first.source_index(i))
  }
}

test "an empty array has a way back, however long its other axes are" {
  (shape, least) = ([Int.max_value(), 0, Int.max_value()], Int.min_value())
  back = plan_with_source(shape, at(least, [least, 0, 1]), [:reverse(0)]).way_back()
  expect back.moves_nothing and put_back(back, [], numbered(4)) == numbered(4)
  expect put_back(plan(shape, [:reverse(2)]).way_back(), [], []).is_empty()
}

test "a way back has no limit on the number of axes" {
  back = plan([2] + List.filled(5000, 1) + [3], [:swap(0, 5001)]).way_back()
  expect put_back(back, [0, 3, 1, 4, 2, 5], List.filled(6, 9)) == numbered(6)
}

test "several cores can use one way back at once" {
  first = plan([17, 19], [:swap(0, 1)])
  back = first.way_back()
  sources = [0, 1000, 2000].map(start => numbered(first.count).map(i => start + i))
  results = simulate(only: [], () => {
    cores.map(sources, source => put_back(back, first.apply_to_copy(source), List.filled(323, 9)))
  })

  expect results == sources
}
