// Rearranges an array of more than 2^32 elements, where a 32-bit position would wrap, and compares
// a sample of each result with the model. It needs 9 GB of memory, and an optimized build.

import axes { Layout, Step }
import random
import ../test/model

const shape = [37_951, 37_957, 3]

fn element(i: Int) -> u8 { u8.wrap(i ^ (i >> 8) ^ (i >> 16) ^ (i >> 24) ^ (i >> 32)) }

fn main() {
  source = List.filled_by(model.count(shape), element)
  var target = List.filled(source.size, u8(0))
  check(shape, [:permute([2, 0, 1])], source, edit target)
  check(shape, [:permute([1, 2, 0]), :reverse(0)], source, edit target)
  check(shape, [:permute([1, 2, 0])], source, edit target)
  check(shape, [:swap(0, 1)], source, edit target)
  check(shape, [:reverse(0)], source, edit target)
  check(shape, [:reverse(1)], source, edit target)
  check(shape, [:reverse(0), :reverse(1), :reverse(2)], source, edit target)
  check(shape.reversed(), [:permute([1, 2, 0])], source, edit target)
  check_window([:swap(0, 1), :reverse(1)], source, edit target)
  check_window([:reverse(1)], source, edit target)
  check_way_back(source, edit target)
}

fn check(source_shape: [Int], steps: [Step], source: [u8], edit target: [u8]) {
  plan = axes.plan(source_shape, steps)
  start = Clock.monotonic()
  plan.apply_into(source, edit target)
  Console.print("{plan}\n  took {Clock.monotonic() - start}")

  shapes = model.shapes_along(source_shape, steps)
  check_samples(plan.count, i => target[i] == element(model.source_index(shapes, steps, i)))
}

// Looks at the first and the last elements of a result, and at as many others.
fn check_samples(count: Int, is_right: fn(Int) -> Bool) {
  var rng = random.new(1)
  for n in 0..200_000 {
    for i in [n, rng.below(count), count - 1 - n] {
      if not is_right(i) { panic("element {i} is wrong") }
    }
  }
}

// Reads a bottom-up square of the source, and writes it into a window that leaves a margin.
fn check_window(steps: [Step], source: [u8], edit target: [u8]) {
  (side, row) = (37_940, shape[1] * 3)
  square = [side, side, 3]
  from = Layout { start: (shape[0] - 1) * row, strides: [-row, 3, 1] }
  to = Layout { start: 5 * row + 9, strides: [row, 3, 1] }
  plan = axes.plan_with_source(square, from, steps).with_target(to)
  target.fill(7)
  start = Clock.monotonic()
  plan.apply_into(source, edit target)
  Console.print("{plan}\n  took {Clock.monotonic() - start}")

  shapes = model.shapes_along(square, steps)
  check_samples(plan.count, i => {
    read = Int(model.position(square, from, model.source_index(shapes, steps, i)))
    target[Int(model.position(square, to, i))] == element(read)
  })

  for y in 0..shape[0] {
    line = target.chunk(y, row)
    margins = if 5 <= y < 5 + side { line[..9] + line[9 + side * 3..] } else { line.list() }
    if margins.any(byte => byte != 7) { panic("row {y} was written outside the window") }
  }
}

// Takes the source as a rotated crop that lacks the first row, and puts that back.
fn check_way_back(source: [u8], edit target: [u8]) {
  steps: List<Step> = [:slice(0, 1, shape[0]), :swap(0, 1), :reverse(1)]
  back = axes.plan(shape, steps).way_back()
  target.fill(7)
  start = Clock.monotonic()
  back.apply_into(source[..back.source_size], edit target)
  Console.print("{back}\n  took {Clock.monotonic() - start}")

  shapes = model.shapes_along(shape, steps)
  check_samples(back.count, i => target[model.source_index(shapes, steps, i)] == element(i))
  if target[..shape[1] * 3].any(byte => byte != 7) { panic("the first row was written") }
}
