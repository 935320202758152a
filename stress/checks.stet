// The other tests run vector code a lane at a time, on small arrays. These are built as a user's
// program would be, so they check the real instructions, on arrays that take many batches.

import axes { Layout, Plan, SizeError, Step }
import random
import ../test/chains
import ../test/model

const lengths = [1, 2, 2, 3, 3, 4, 4, 5, 6, 7, 8, 13, 16, 17, 31, 32, 33, 64, 100, 257, 531, 2500]

// The start of each method's name. Random chains have to reach them all.
const methods = [
  "nothing to move",
  "nothing is kept",
  "copy blocks",
  "reverse blocks",
  "transpose tiles of 16",
  "transpose tiles of 8",
  "transpose tiles of 4",
  "join 2",
  "join 3",
  "join 4",
  "join 5",
  "join 6",
  "join 7",
  "split 3",
  "split 13",
  "mirror and split",
  "mirror pixels of 2",
  "mirror pixels of 3",
  "mirror pixels of 4",
  "reverse the 2",
  "reverse the 3",
  "reverse the 4",
  "keep every second pixel",
  "transpose pixels",
  "gather runs",
  "move single elements",
]

pub fn check_all<T: Plain + Equal>(element: fn(Int) -> T) {
  var rng = random.new(1), unreached = methods.list()
  for round in 0..10_000 {
    shape = chains.any_shape(edit rng, lengths, if round % 20 == 0 { 1_000_000 } else { 30_000 })
    printed = check(shape, chains.any_chain(edit rng, shape), element)
    unreached.retain(method => not printed.contains(": {method}"))
  }

  if not unreached.is_empty() { panic("no chain reached {unreached}") }

  for channels in 2..=16 {
    _ = check([channels, 2501], [:swap(0, 1)], element)
    _ = check([2501, channels], [:swap(0, 1)], element)
    _ = check([2501, channels], [:reverse(0), :swap(0, 1)], element)
  }

  for channels in 2..=4 {
    _ = check([131, 259, channels], [:every_nth(0, 2), :every_nth(1, 2)], element)
    _ = check([131, 259, channels], [:swap(0, 1), :reverse(0)], element)
    _ = check([131, 259, channels], [:swap(0, 1), :reverse(1)], element)
  }

  for side in 2..=4 { _ = check([60_001, side, side], [:swap(1, 2)], element) }

  for length in [5, 33, 256, 257, 1000, 70_001] {
    _ = check([560_008 / length, length], [:reverse(0)], element)
    _ = check([560_008 / length, length], [:reverse(1)], element)
  }

  _ = check([1080, 1920, 3], [:permute([2, 0, 1])], element)
  _ = check([1080, 1920, 3], [:swap(0, 1), :reverse(1)], element)
  _ = check([2049, 3001], [:reverse(1), :swap(0, 1)], element)
  _ = check(List.filled(20, 2), [:permute(chains.any_order(edit rng, 20))], element)
  check_layouts(element)
  check_ways_back(element)
}

// Random chains with layouts have to reach these.
const methods_with_layouts = [
  "nothing to move",
  "nothing is kept",
  "copy blocks",
  "reverse blocks",
  "transpose tiles of 16",
  "transpose tiles of 8",
  "transpose tiles of 4",
  "join",
  "split",
  "mirror and split",
  "mirror pixels",
  "reverse the",
  "transpose pixels",
  "gather runs",
  "move single elements",
]

fn check_layouts<T: Plain + Equal>(element: fn(Int) -> T) {
  var rng = random.new(2), unreached = methods_with_layouts.list()
  for round in 0..5000 {
    shape = chains.any_shape(edit rng, lengths, if round % 20 == 0 { 1_000_000 } else { 30_000 })
    from = chains.any_source_layout(edit rng, shape)
    steps = chains.any_chain(edit rng, shape)
    to = chains.any_target_layout(edit rng, model.shapes_along(shape, steps)[steps.size])
    printed = check_between(shape, from, steps, to, element)
    unreached.retain(method => not printed.contains(": {method}"))
  }

  if not unreached.is_empty() { panic("no layouts reached {unreached}") }

  for channels in 2..=16 {
    planes = Layout { start: 3, strides: [1, 2510] }
    pixels = Layout { start: 5, strides: [channels, 1] }
    _ = check_between([2501, channels], planes, [], pixels, element)
    _ = check_between([2501, channels], pixels, [], planes, element)
  }

  check_canvas(element)
}

// Rotates a padded frame into row 100, column 200 of a canvas, and back out into another frame. It
// looks at all of both.
fn check_canvas<T: Plain + Equal>(element: fn(Int) -> T) {
  frame = Layout { strides: [5824, 3, 1] }
  window = Layout { start: 1_152_600, strides: [11_520, 3, 1] }
  plan =
    axes.plan_with_source([1080, 1920, 3], frame, [:swap(0, 1), :reverse(1)]).with_target(window)
  var canvas = List.filled_by(2160 * 3840 * 3, i => element(i + 7))
  plan.apply_into(List.filled_by(plan.source_size, element), edit canvas)

  for i, found in canvas {
    (row, column, color) = (i / 11_520 - 100, i / 3 % 3840 - 200, i % 3)
    is_inside = 0 <= row < 1920 and 0 <= column < 1080
    expected = if is_inside { (1079 - column) * 5824 + row * 3 + color } else { i + 7 }
    if found != element(expected) { panic("element {i} of the canvas is wrong") }
  }

  var restored = List.filled_by(plan.source_size, i => element(i + 7))
  plan.way_back().apply_into(canvas, edit restored)
  for i, found in restored {
    is_padding = i % 5824 >= 5760
    if found != element(if is_padding { i + 7 } else { i }) {
      panic("element {i} of the frame is wrong")
    }
  }
}

// Ways back into axes that interleave have to reach these.
const methods_back = [
  "copy blocks",
  "reverse blocks",
  "transpose tiles",
  "join",
  "split",
  "mirror pixels",
  "reverse the",
  "transpose pixels",
  "gather runs",
  "move single elements",
]

fn check_ways_back<T: Plain + Equal>(element: fn(Int) -> T) {
  var rng = random.new(3), printed = List<Text>()
  for round in 0..1000 {
    inner = chains.any_shape(edit rng, lengths, if round % 50 == 0 { 40_000 } else { 1000 })
    (shape, from) = interleaved(3 + rng.below(15), inner, chains.any_target_layout(edit rng, inner))
    steps = chains.any_chain(edit rng, shape)
    to = chains.any_target_layout(edit rng, model.shapes_along(shape, steps)[steps.size])
    printed.push(check_way_back(shape, from, steps, to, element))
  }

  // Random chains seldom reach the methods for pixels.
  for channels in 2..=16 {
    (shape, from) = interleaved(3, [9, 70, channels], Layout { strides: [1200, channels, 1] })
    (planes, columns) = ([70, 1, 630], [channels, 9 * channels, 1])
    (mirrored, swizzled) = ([1200, -channels, 1], [1200, channels, -1])
    for inner in [planes, columns, mirrored, swizzled] {
      to = Layout { start: 1200, strides: [36_000, 12_000] + inner.list() }
      printed.push(check_way_back(shape, from, [], to, element))
    }
  }

  unreached = methods_back.filter(method => not printed.any(text => text.contains(": {method}")))
  if not unreached.is_empty() { panic("no way back reached {unreached}") }
}

// Two rows of blocks that take turns in memory. Only a way back can write to such a layout.
fn interleaved(length: Int, inner: [Int], block: Layout) -> (List<Int>, Layout) {
  size = model.size_needed(inner, block)
  ([2, length] + inner, Layout { ..block, strides: [3 * size, 2 * size] + block.strides })
}

// Each of the next three checks one kind of plan against the model, and returns it as it prints.

fn check<T: Plain + Equal>(shape: [Int], steps: [Step], element: fn(Int) -> T) -> Text {
  check_dense(axes.plan(shape, steps), steps, model.source_indexes(shape, steps), element)
}

// This checks the source's layout alone, and then with the target's.
fn check_between<T: Plain + Equal>(
  shape: [Int],
  from: Layout,
  steps: [Step],
  to: Layout,
  element: fn(Int) -> T,
) -> Text {
  dense = axes.plan_with_source(shape, from, steps)
  reads = model.read_positions(shape, from, steps)
  _ = check_dense(dense, steps, reads, element)

  plan = dense.with_target(to)
  source = List.filled_by(plan.source_size, element)
  writes = model.positions(plan.shape, to)
  check_writes("{plan}", steps, reads, writes, plan.target_size + spare, element, (edit target) => {
    plan.apply_into(source, edit target)
  })
}

fn check_way_back<T: Plain + Equal>(
  shape: [Int],
  from: Layout,
  steps: [Step],
  to: Layout,
  element: fn(Int) -> T,
) -> Text {
  back = axes.plan_with_source(shape, from, steps).with_target(to).way_back()
  source = List.filled_by(back.source_size, element)
  (reads, writes) = (model.positions(back.shape, to), model.read_positions(shape, from, steps))
  check_writes("{back}", steps, reads, writes, back.target_size + spare, element, (edit target) => {
    back.apply_into(source, edit target)
  })
}

// Tries all three ways of applying a plan whose target is dense.
fn check_dense<T: Plain + Equal>(
  plan: Plan,
  steps: [Step],
  reads: [Int],
  element: fn(Int) -> T,
) -> Text {
  writes = model.positions(plan.shape, none)
  var array = List.filled_by(plan.source_size, element)
  check_writes("{plan}", steps, reads, writes, reads.size, element, (edit target) => {
    plan.apply_into(array, edit target)
    copied = plan.apply_to_copy(array)
    plan.apply(edit array)
    if copied != target or array != target { panic("{steps} gave different results, with {plan}") }
  })
}

// A target that has a layout gets this many more elements than it needs, to show a stray write.
const spare = 20

// Checks that `apply` moves the elements from these positions to those, and changes nothing else.
fn check_writes<T: Plain + Equal>(
  printed: Text,
  steps: [Step],
  reads: [Int],
  writes: [Int],
  target_size: Size,
  element: fn(Int) -> T,
  apply: fn(edit [T]) fails SizeError,
) -> Text {
  filler = List.filled_by(target_size, i => element(3 * i + 1))
  expected = model.written(filler, reads, writes, element)

  // The target starts out wrong in nearly every place, so that an element that's skipped shows.
  var target = model.written(filler, reads, writes, i => element(i + 1))
  apply(edit target)
  if target != expected { panic("{steps} gave the wrong result, with {printed}") }
  printed
}

// Narrow elements can't all differ, but they shouldn't repeat with a period that a stride might
// have.
pub fn scramble(i: Int) -> Int { (i * 0x9e37_79b1) >> 16 }
